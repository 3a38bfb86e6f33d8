import test_tabs { BrowserTab, css, open_tab }
import ../rules/parishes { five_gaps, john }
import ../steps {
  chosen_page, enter, exported, is_in_sight, is_still_mid_line, load, open_by_page, open_new_parish,
  pages, place, press_with_alt, shown, start_parish, stop_mid_line,
}

with test_tabs

test "the pages are counted, and the one with most gaps gives them by surname" {
  set_time_limit(120s)
  tab = open_by_page(five_gaps)
  expect tab.is_visible("7 pages") and chosen_page(tab) == "v1 p1"
  expect pages(tab) == "v1 p1 2, v1 p2 3, v1 p3 4, v1 p4 2, v1 p5 1, v2 p1 1, v2 p2 1"

  tab.press("alt+q")
  expect chosen_page(tab) == "v1 p3" and shown(tab, ".stop[aria-current=true]") == ["v1 p3 4"]
  expect shown(tab, ".strip .current") == ["3"]
  expect shown(tab, ".who")
    == ["Hartley Wm & Mary", "Hartley Wm & Mary", "Heartlie Jos & Alice", "Holt Tho & Eliz"]
  expect shown(tab, ".what") == [
    "Baptism of a child, 1760–1766", "Baptism of a child, 1766–1772",
    "Baptism of a child, 1763–1769", "Baptism of a child, 1760–1766",
  ]
  expect place(tab) == "vol. 2, page 2, year 1773, burials"
}

test "the keys go round the pages, and the choices outlast a reload" {
  set_time_limit(120s)
  tab = open_by_page(five_gaps)
  for (key, page) in [("b", "v2 p2"), ("g", "v1 p1"), ("g", "v1 p2"), ("b b b", "v2 p1")] {
    press_with_alt(tab, key)
    expect chosen_page(tab) == page
  }

  tab.reload()
  expect shown(tab, ".what") == ["Burial of Jas, 1766–1772"] and chosen_page(tab) == "v2 p1"
  expect shown(tab, `[aria-label="Volume 2"] .current`) == ["1"]

  press_with_alt(tab, "v b")
  expect shown(tab, ".notice") == ["There's no page to choose while you recheck by gap."]
  tab.reload()
  expect tab.is_visible("5 gaps") and tab.count(css(".gap-card")) == 5
}

test "the chosen page stays as others come and go, and gives way to the next or the first" {
  set_time_limit(120s)
  tab = open_by_page("{five_gaps}\nnil v1 p1 twice")
  tab.press("alt+z")
  expect pages(tab).starts_with("v1 p1 2") and chosen_page(tab) == "v1 p2"
  enter(tab, "nil v1 p2 Holt")
  expect shown(tab, ".looks") == ["not yet searched", "not yet searched", "searched once"]
  enter(tab, "nil v1 p2-3 twice")
  tab.press("alt+z")
  expect chosen_page(tab) == "v1 p4"

  tab.click("v2 p2, 1 gap")
  enter(tab, "nil v2 p2 twice")
  expect chosen_page(tab) == "v1 p1"
}

test "another parish starts at its own first page, and with none the keys say so" {
  set_time_limit(120s)
  tab = open_by_page(five_gaps)
  start_parish(tab, "Elm")
  for key in "g b q".words() {
    press_with_alt(tab, "v v {key}")
    expect shown(tab, ".notice") == ["There are no pages to recheck."] and tab.is_visible("0 pages")
  }

  enter(tab, "v1 p4 1760 Ann d Wm Holt\np5 1766 Jas s Wm Holt")
  expect chosen_page(tab) == "v1 p4"
  tab.press("alt+p")
  tab.click("Test (sample)")
  expect chosen_page(tab) == "v1 p1"
}

const surnames: List<Text> = [
  "Akroyd", "Barraclough", "Crossley", "Dewhirst", "Earnshaw", "Fielden", "Greenwood",
  "Higginbottom", "Illingworth", "Jagger", "Kershaw", "Longbottom", "Murgatroyd", "Normanton",
]

// Each family has a gap on every page of the first volume, up to `last_page`.
fn crowd(families: Size, volumes: Int, last_page: Int) -> Text {
  var lines = ""
  for name in surnames[..families] {
    lines.add("v1 p1 1760 b Ann d Abraham + Susannah {name}\n")
    lines.add("v2 p1 1764 d Christopher s Abraham + Susannah {name}\n")
  }

  lines.add("v1 p{last_page} 1766 b Job s Tho Lee\n")
  for volume in 3..=volumes { lines.add("v{volume} p1 1760 d Job Lee\n") }
  lines
}

test "ten gaps fit on a laptop, with the chosen page in sight however many there are" {
  set_time_limit(120s)
  (volumes, last_page) = each((3, 18), (8, 200))
  tab = open_by_page(crowd(10, volumes, last_page))
  for key in ["b", "g"] {
    press_with_alt(tab, key)
    expect tab.count(css(".wanted")) == 10 and is_in_sight(tab, ".chosen-page ul", "#rechecks")
    expect is_in_sight(tab, ".stop[aria-current=true]", ".stops")
    expect is_in_sight(tab, ".strip .current", ".overview:has(.books)")
  }

  tab.resize(320, 768)
  expect not tab.overflows_horizontally(css("html"))
}

test "keys scroll to more gaps and back, and leave the line and its selection alone" {
  set_time_limit(120s)
  tab = open_by_page(crowd(14, 3, 18))
  stop_mid_line(tab)
  (first, last) = (".wanted:first-child", ".wanted:last-child")
  expect tab.is_visible("More") and not is_in_sight(tab, last, "#rechecks")
  tab.press("alt+down")
  expect is_in_sight(tab, last, "#rechecks") and not is_in_sight(tab, first, "#rechecks")
  tab.press("alt+down")
  expect shown(tab, ".notice") == ["There's no more below."]
  tab.press("alt+up")
  expect is_in_sight(tab, first, "#rechecks")

  // Another page starts at its top.
  press_with_alt(tab, "down g")
  expect is_in_sight(tab, first, "#rechecks")
  expect is_still_mid_line(tab) and tab.count(css(".signs")) == 1

  tab.focus(each("Find", "Help"))
  tab.press("alt+down")
  expect is_in_sight(tab, last, "#rechecks")
}

const thrice_named = "searched once: Wm & Mary Hartley, Jos & Alice Heartlie, Tho & Eliz Holt"

test "marking a page is one look for each family on it, and is undone as one" {
  set_time_limit(120s)
  tab = open_by_page(five_gaps)
  press_with_alt(tab, "q o")
  expect shown(tab, ".looks") == List.filled(4, "searched once")
  expect shown(tab, ".fruitless li") == ["v1 p3, {thrice_named}"]
  tab.press("alt+o")
  expect pages(tab) == "v1 p1 2, v1 p2 3, v1 p4 2, v1 p5 1, v2 p1 1, v2 p2 1"
  expect chosen_page(tab) == "v1 p4" and place(tab) == "vol. 2, page 2, year 1773, burials"

  tab.press("alt+v")
  expect shown(tab, ".gap-card h3") == ["v1 p1–2", "v1 p1–2", "v1 p2, v1 p4", "v1 p4–5", "v2 p1–2"]
  press_with_alt(tab, "v z b")
  expect chosen_page(tab) == "v1 p3" and shown(tab, ".looks") == List.filled(4, "searched once")
}

test "a page's search adds to a nil line, and is struck out and restored as one" {
  set_time_limit(120s)
  tab = open_by_page("{five_gaps}\nnil v1 p2 Holt")
  press_with_alt(tab, "g o")
  expect shown(tab, ".who") == ["Hartley Wm & Mary", "Heartlie Jos & Alice"]
  expect shown(tab, ".looks") == ["searched once", "searched once"]
  tab.press("alt+y")
  expect shown(tab, ".looks") == ["not yet searched", "not yet searched", "searched once"]

  tab.reload()
  expect exported(tab)
    .ends_with("-\nv1 p2, searched once: Holt\nv1 p2, {thrice_named}\n    struck out\n")
  tab.press("alt+y")
  expect shown(tab, ".looks") == ["searched once", "searched once"]
  expect shown(tab, ".whom")
    == ["It counts for Wm & Mary Hartley and Jos & Alice Heartlie and Tho & Eliz Holt."]
}

test "a marked page comes back for a family that's sought there later" {
  set_time_limit(120s)
  tab = open_by_page(five_gaps)
  press_with_alt(tab, "g t")
  expect not pages(tab).contains("v1 p2")
  enter(tab, "v1 p1 1760 9jun Job s Robt + Ann Ogden\np3 1766 9aug Saml s Robt + Ann Ogden")
  expect pages(tab).contains("v1 p2 1") and chosen_page(tab) == "v1 p3"
  tab.press("alt+b")
  expect shown(tab, ".who") == ["Ogden Robt & Ann"] and shown(tab, ".looks") == ["not yet searched"]
}

test "a page that's marked in two tabs has been searched twice" {
  set_time_limit(120s)
  tab = open_by_page(five_gaps)
  other = open_tab("/")
  press_with_alt(other, "q")
  press_with_alt(tab, "q o")
  press_with_alt(other, "o")
  expect chosen_page(tab) == "v1 p4" and chosen_page(other) == "v1 p4"
}

test "with just one page, the keys for the next and the one before say so" {
  set_time_limit(120s)
  tab = open_new_parish("{john}\n1766 3apr Jas s Wm + Mary Hartley")
  tab.press("alt+v")
  for key in ["g", "b"] {
    press_with_alt(tab, key)
    expect shown(tab, ".notice") == ["v1 p1 is the only page to recheck."]
    tab.press("alt+q")
    expect shown(tab, ".notice") == ["Chose v1 p1, with 1 gap."]
  }
}
