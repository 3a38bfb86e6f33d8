import test_tabs { css, open_tab }
import ../steps { enter, shown, start_parish }

with test_tabs

test "a new parish is empty, asks where it starts, and leaves the sample as it was" {
  tab = open_tab("/")
  tab.press("up")
  start_parish(tab, "Elm")
  expect tab.is_visible("0 entries") and tab.is_visible("0 families") and tab.is_visible("0 gaps")
  expect shown(tab, "#reading")[0].starts_with("Which volume") and tab.is_focused("Entry")
  for key in "a r j k z m g o t c x".words() { tab.press("alt+{key}") }
  for key in ["up", "down", "enter"] { tab.press(key) }
  enter(tab, "v1 p1 1801 Ann d Wm Holt")
  expect shown(tab, ".entry-row .page") == ["v1 p1"]

  tab.press("alt+p")
  tab.click("St Oswald, Cold Harrow (sample)")
  expect tab.is_visible("53 entries")
}

test "a half-typed line or a correction can't be carried into another parish" {
  tab = open_tab("/")
  tab.press("alt+c")
  tab.press("alt+p")
  expect tab.count(css("dialog")) == 0
  expect shown(tab, ".notice") == ["Enter or clear this line before you change parish."]
}

test "a new tab opens the last parish, but an open tab keeps to its own" {
  set_time_limit(120s)
  first = open_tab("/")
  second = open_tab("/")
  start_parish(second, "Elm")
  enter(first, "Ann d Wm Holt")
  first.reload()
  expect first.is_visible("54 entries") and open_tab("/").is_visible("0 entries")
}

test "each tab's entries, strikes and marks are saved in its own parish, and in no other" {
  set_time_limit(120s)
  (elm, oak) = (open_tab("/"), open_tab("/"))
  start_parish(elm, "Elm")
  start_parish(oak, "Oak")
  enter(elm, "v1 p1 1760 Ann d Wm Holt")
  enter(oak, "v2 p5 1800 Jas s Tho Lee")
  enter(elm, "1762 Ruth d Wm Holt")
  enter(oak, "1802 Job s Tho Lee")
  elm.press("alt+r")
  enter(oak, "nil p6 any Lee")
  elm.press("alt+z")
  oak.press("alt+x")
  for tab in [elm, oak] { tab.reload() }

  expect shown(elm, ".typed") == ["v1 p1 1760 Ann d Wm Holt", "1762 Ruth d Wm Holt"]
  expect shown(elm, ".count") == ["1 of 1"] and elm.count(css(".struck, .fruitless")) == 0
  expect shown(oak, ".typed") == ["v2 p5 1800 Jas s Tho Lee", "1802 Job s Tho Lee"]
  expect shown(oak, ".struck .typed") == ["1802 Job s Tho Lee"]
  expect shown(oak, ".fruitless li") == ["v2 p6, searched once: any Lee"]

  elm.press("alt+p")
  elm.click("St Oswald, Cold Harrow (sample)")
  expect elm.is_visible("53 entries") and shown(elm, ".count") == ["1 of 3"]
  expect elm.count(css(".struck")) == 0 and elm.count(css(".fruitless li")) == 2
}
