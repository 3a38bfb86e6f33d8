import test_tabs { BrowserTab, css, open_tab }
import ../steps {
  by_page, chosen_page, enter, five_gaps, load, pages, place, press_with_alt, shown, start_parish,
}

with test_tabs

test "the pages are counted, and the one with most gaps gives them by surname" {
  set_time_limit(120s)
  tab = by_page(five_gaps)
  expect tab.is_visible("7 pages") and chosen_page(tab) == "v1 p1"
  expect pages(tab) == "v1 p1 2, v1 p2 3, v1 p3 4, v1 p4 2, v1 p5 1, v2 p1 1, v2 p2 1"

  tab.press("alt+q")
  expect chosen_page(tab) == "v1 p3" and shown(tab, ".stop[aria-current=true]") == ["v1 p3 4"]
  expect shown(tab, ".strip .current") == ["3"]
  expect shown(tab, ".who")
    == ["Hartley Wm & Mary", "Hartley Wm & Mary", "Heartlie Jos & Alice", "Holt Tho & Eliz"]
  expect shown(tab, ".what") == [
    "Baptism of a child, 1760–1766", "Baptism of a child, 1766–1772",
    "Baptism of a child, 1763–1769", "Baptism of a child, 1760–1766",
  ]
  expect place(tab) == "vol. 2, page 2, year 1773, burials"
}

test "the keys go round the pages, and the choices outlast a reload" {
  set_time_limit(120s)
  tab = by_page(five_gaps)
  for (key, page) in [("b", "v2 p2"), ("g", "v1 p1"), ("g", "v1 p2"), ("b b b", "v2 p1")] {
    press_with_alt(tab, key)
    expect chosen_page(tab) == page
  }

  tab.reload()
  expect shown(tab, ".what") == ["Burial of Jas, 1766–1772"] and chosen_page(tab) == "v2 p1"
  expect shown(tab, `[aria-label="Volume 2"] .current`) == ["1"]

  press_with_alt(tab, "v b")
  expect shown(tab, ".notice") == ["There's no page to choose while you recheck by gap."]
  tab.reload()
  expect tab.is_visible("5 gaps") and tab.count(css(".errand")) == 5
}

test "the chosen page stays as others come and go, and gives way to the next or the first" {
  set_time_limit(120s)
  tab = by_page("{five_gaps}\nnil v1 p1 twice")
  tab.press("alt+z")
  expect pages(tab).starts_with("v1 p1 2") and chosen_page(tab) == "v1 p2"
  enter(tab, "nil v1 p2 Holt")
  expect shown(tab, ".looks") == ["not yet searched", "not yet searched", "searched once"]
  enter(tab, "nil v1 p2-3 twice")
  tab.press("alt+z")
  expect chosen_page(tab) == "v1 p4"

  tab.click("v2 p2, 1 gap")
  enter(tab, "nil v2 p2 twice")
  expect chosen_page(tab) == "v1 p1"
}

test "another parish starts at its own first page, and with none the keys say so" {
  set_time_limit(120s)
  tab = by_page(five_gaps)
  start_parish(tab, "Elm")
  for key in "g b q".words() {
    press_with_alt(tab, "v v {key}")
    expect shown(tab, ".notice") == ["There are no pages to recheck."] and tab.is_visible("0 pages")
  }

  enter(tab, "v1 p4 1760 Ann d Wm Holt\np5 1766 Jas s Wm Holt")
  expect chosen_page(tab) == "v1 p4"
  tab.press("alt+p")
  tab.click("Test (sample)")
  expect chosen_page(tab) == "v1 p1"
}
