import test_tabs { css, open_tab }
import ../steps { enter, shown, start_parish }

with test_tabs

test "a new parish is empty, asks where it starts, and leaves the sample as it was" {
  tab = open_tab("/")
  tab.press("up")
  start_parish(tab, "Elm")
  expect tab.is_visible("0 entries") and tab.is_visible("0 families") and tab.is_visible("0 gaps")
  expect shown(tab, "#reading")[0].starts_with("Which volume") and tab.is_focused("Entry")
  for key in "a r j k z m g o t c x".words() { tab.press("alt+{key}") }
  for key in ["up", "down", "enter"] { tab.press(key) }
  enter(tab, "v1 p1 1801 Ann d Wm Holt")
  expect shown(tab, ".entry-row .page") == ["v1 p1"]

  tab.press("alt+p")
  tab.click("St Oswald, Cold Harrow (sample)")
  expect tab.is_visible("53 entries")
}

test "a half-typed line or a correction can't be carried into another parish" {
  tab = open_tab("/")
  tab.press("alt+c")
  tab.press("alt+p")
  expect tab.count(css("dialog")) == 0
  expect shown(tab, ".notice") == ["Enter or clear this line before you change parish."]
}

test "a new tab opens the last parish, but an open tab keeps to its own" {
  set_time_limit(120s)
  first = open_tab("/")
  second = open_tab("/")
  start_parish(second, "Elm")
  enter(first, "Ann d Wm Holt")
  first.reload()
  expect first.is_visible("54 entries") and open_tab("/").is_visible("0 entries")
}
