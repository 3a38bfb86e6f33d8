import test_tabs { css, open_tab }
import ../rules/parishes { john, three_gaps }
import ../steps {
  enter, exported, is_still_mid_line, load, open_new_parish, press_with_alt, shown, stop_mid_line,
}

with test_tabs

const picked = ".fruitless [aria-current=true]"

test "an old search is struck out and restored by keys, with nothing else undone" {
  set_time_limit(120s)
  tab = open_tab("/")
  load(tab, three_gaps)
  enter(tab, "nil p1-3 twice")
  press_with_alt(tab, "a a a")
  expect tab.is_visible("0 gaps")

  stop_mid_line(tab)
  press_with_alt(tab, "h y")
  expect shown(tab, ".notice") == ["Struck out v1 p1–3, searched twice. The same key restores it."]
  expect shown(tab, ".gap-card h3") == ["v1 p1–3", "v1 p1–3", "v1 p1–3"]
  expect tab.count(css(".unconfirmed")) == 0 and is_still_mid_line(tab)

  tab.reload()
  expect shown(tab, ".fruitless .flag") == ["struck out"]
  expect exported(tab).ends_with("v1 p1–3, searched twice\n    struck out\n")
  press_with_alt(tab, "h y")
  expect tab.count(css(".all-families .exhausted")) == 3 and tab.count(css(".flag")) == 0
}

test "the keys go round the searches from the newest, and bring each into sight" {
  set_time_limit(120s)
  tab = open_tab("/")
  tab.resize(1366, 768)
  load(tab, "{three_gaps}\nnil p1 twice Holt\n{"nil p9\n".repeat(30)}nil p3 Lumb")
  for (key, words) in [("h", "Lumb"), ("l", "Holt"), ("h", "Lumb"), ("h", "p9")] {
    press_with_alt(tab, key)
    box = tab.bounding_box(css(picked))
    expect tab.has_text(css(picked), words) and 0.0 < box.y and box.y + box.height < 769.0
  }

  expect shown(tab, ".whom") == ["It counts for every family."]
  tab.press("escape")
  expect tab.count(css(picked)) == 0
}

test "a click picks a search, and striking it out unshades its pages" {
  set_time_limit(120s)
  tab = open_tab("/")
  tab.click(css(".fruitless li:first-child .pick"))
  expect shown(tab, ".strip .searched_twice") == ["7", "8"]
  tab.click("Strike out search")
  enter(tab, "p7 1767 Job s Jno + Susannah Whitaker")
  expect tab.count(css(".strip .searched_twice")) == 0
  expect shown(tab, ".whom") == ["It counts for nobody."]
}

test "the key strikes out a search that's just been made, and never an entry" {
  set_time_limit(120s)
  tab = open_tab("/")
  load(tab, three_gaps)
  press_with_alt(tab, "h y")
  expect shown(tab, ".notice") == ["There's no search to strike out."]
  enter(tab, "nil p1")
  tab.press("alt+h")
  enter(tab, "nil p2")
  tab.press("alt+y")
  expect shown(tab, ".crossed") == ["v1 p2, searched once"] and tab.count(css(".struck")) == 0
}

test "a picked search is still the one struck out after another tab undoes an earlier match" {
  set_time_limit(120s)
  (tab, other) = (open_tab("/"), open_tab("/"))
  press_with_alt(tab, "h h")
  other.type("Find", "Heartley")
  for key in ["up", "alt+m"] { other.press(key) }
  tab.press("alt+y")
  expect other.has_text(css(".crossed"), "Whitaker") and shown(tab, ".count") == ["1 of 4"]
}

test "a gap in two volumes has a search for each, struck out singly and undone together" {
  set_time_limit(120s)
  tab = open_new_parish("{john}\np2 1763 3apr Ann d Tho + Eliz Holt")
  enter(tab, "v2 p1 1764 b 3apr Job s Hy Lee\np2 1766 3apr Jas s Wm + Mary Hartley")
  expect shown(tab, ".gap-card h3") == ["v1 p1–2, v2 p1–2"]
  tab.press("alt+t")
  expect shown(tab, ".notice")
    == ["Marked v1 p1–2, v2 p1–2 as searched twice for Wm & Mary Hartley."]
  expect tab.is_visible("0 gaps") and tab.count(css(".fruitless li")) == 2

  tab.press("alt+y")
  expect shown(tab, ".crossed").map(it => "{it.cut(',').0}") == ["v2 p1–2"]
  expect shown(tab, ".gap-card h3") == ["v2 p1–2"]
  tab.press("alt+z")
  expect tab.count(css(".fruitless li")) == 0 and shown(tab, ".gap-card h3") == ["v1 p1–2, v2 p1–2"]
}
