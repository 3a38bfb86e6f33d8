import test_tabs { css }
import ../rules/parishes { five_gaps }
import ../steps {
  chosen_page, enter, is_still_mid_line, open_by_page, pages, place, press_with_alt, shown,
  stop_mid_line,
}

with test_tabs

const last_place = "vol. 2, page 2, year 1773, burials"

test "she turns to a page with a line half typed, enters it there, and returns after a reload" {
  set_time_limit(120s)
  tab = open_by_page(five_gaps)
  tab.press("alt+g")
  tab.type("Entry", "2aug Betty d Tho")
  tab.press("alt+enter")
  expect place(tab) == "vol. 1, page 2, year 1763, baptisms"
  expect tab.value("Entry") == "2aug Betty d Tho"
  enter(tab, "2aug Betty d Tho + Eliz Holt")
  expect shown(tab, ".notice") == ["Added no. 11 on v1 p2."] and chosen_page(tab) == "v1 p2"
  expect shown(tab, ".who") == ["Hartley Wm & Mary", "Heartlie Jos & Alice"]

  press_with_alt(tab, "g g enter")
  tab.reload()
  expect place(tab) == "vol. 1, page 4, year 1769, baptisms"
  expect shown(tab, ".away p") == ["You left off at v2 p2, 1773, burials."]
  tab.press("alt+d")
  expect place(tab) == last_place and tab.count(css(".away")) == 0
}

test "the turn takes the gaps' register, and typing to another page forgets the way back" {
  set_time_limit(120s)
  tab = open_by_page(five_gaps)
  enter(tab, "v1 p4 1769 m 9oct Hy Ogden + Ann Uttley\nv2")
  press_with_alt(tab, "g g g enter")
  expect place(tab) == "vol. 1, page 4, year 1769, baptisms"
  enter(tab, "v1 p5")
  tab.press("alt+d")
  expect shown(tab, ".notice") == ["There's nowhere to return to."]
  press_with_alt(tab, "b b b enter")
  expect place(tab) == "vol. 1, page 1, year 1760, baptisms"
  tab.press("alt+d")
  expect place(tab) == "vol. 1, page 5, year 1772, baptisms"
}

test "with no pages to recheck, marking and turning say so and change nothing" {
  set_time_limit(120s)
  tab = open_by_page(five_gaps)
  enter(tab, "nil v1 p1-5 twice\nnil v2 p1-2 twice")
  expect shown(tab, ".column:has(#rechecks) .nothing")[0].starts_with("No pages to recheck.")
  for key in ["o", "enter", "enter"] {
    press_with_alt(tab, key)
    expect shown(tab, ".notice") == ["There are no pages to recheck."]
    expect tab.count(css(".fruitless li")) == 2 and place(tab) == last_place
    expect tab.count(css(".away")) == 0 and pages(tab) == ""
    press_with_alt(tab, if key == "o" { "v v" } else { "v" })
  }
}

test "by gap, it turns to the first page that the chosen gap still lists" {
  set_time_limit(120s)
  tab = open_by_page("{five_gaps}\nnil v1 p2 twice Heartlie")
  stop_mid_line(tab)
  press_with_alt(tab, "v g g enter")
  expect place(tab) == "vol. 1, page 3, year 1766, baptisms" and is_still_mid_line(tab)
  tab.click("Return")
  expect place(tab) == last_place and is_still_mid_line(tab)
}

test "a correction that's begun stays on its own page through a turn" {
  set_time_limit(120s)
  tab = open_by_page(five_gaps)
  press_with_alt(tab, "c enter")
  expect place(tab) == last_place
  expect shown(tab, ".notice")
    == ["Turned to v1 p1, 1760, baptisms. This correction stays on its own page."]
  enter(tab, "9mar Mary w Robt Clegge")
  expect shown(tab, ".notice") == ["Saved no. 10 on v2 p2."]
  expect place(tab) == "vol. 1, page 1, year 1760, baptisms" and tab.count(css(".away")) == 1
}
