import test_tabs { css, open_tab }
import ../rules/parishes { john }
import ../steps { enter, hold_with_alt, open_new_parish, shown }

with test_tabs

const selected = ".entry-row[aria-current=true]"

test "the arrows go through the entries in book order, and the cursor stays in the line" {
  tab = open_tab("/")
  tab.press("up")
  expect shown(tab, "{selected} .serial") == ["53"]
  expect shown(tab, "#reading") == ["Mary, daughter of Jno and Eliz H_rtley?, baptized Apr 1782."]
  tab.press("down")
  expect shown(tab, "{selected} .page") == ["v2 p1"] and tab.is_focused("Entry")
  tab.press("escape")
  expect tab.count(css(selected)) == 0
}

test "a correction shows with the wording and the page that it replaced" {
  tab = open_tab("/")
  enter(tab, "Ann d Wm Hlot")
  tab.press("up")
  tab.press("enter")
  expect tab.value("Entry") == "Ann d Wm Hlot"
  tab.reload()
  enter(tab, "p14 Ann d Wm Holt")
  tab.type("Find", "Ann Wm Holt")
  expect shown(tab, ".entry-row .typed").first() == "p14 Ann d Wm Holt"
  expect shown(tab, ".earlier") == ["was, on v1 p13: Ann d Wm Hlot"]
    and tab.is_visible("54 entries")
}

test "Escape gives up a correction, but nothing replaces or clears a half-typed line" {
  tab = open_tab("/")
  tab.press("alt+c")
  expect tab.is_visible("Correcting no. 53")
  tab.type("Entry", "a slip")
  tab.press("escape")
  expect tab.value("Entry") == "" and tab.count(css(".earlier")) == 0
  tab.type("Entry", "Ann d W")
  for key in ["up", "alt+c", "escape"] { tab.press(key) }
  expect tab.value("Entry") == "Ann d W"
}

test "an entry that's struck out still shows, and can be restored" {
  tab = open_tab("/")
  enter(tab, "Ann d Wm Holt")
  hold_with_alt(tab, "x")
  expect shown(tab, ".struck .typed") == ["Ann d Wm Holt"]
  tab.press("alt+x")
  expect tab.count(css(".struck")) == 0
}

test "Find narrows what the arrows go through, until the next entry is typed" {
  tab = open_tab("/")
  tab.press("alt+s")
  expect tab.is_focused("Find")
  tab.type("Find", "Lumb")
  tab.press("up")
  tab.press("up")
  expect shown(tab, ".entry-row .serial") == ["19", "27", "7"]
  expect shown(tab, "{selected} .serial") == ["27"]
  enter(tab, "what a scrawl 12 +")
  expect tab.value("Find") == "" and shown(tab, ".flag") == ["not matched"]
}

test "a click selects an entry, and gives the cursor back" {
  tab = open_tab("/")
  tab.click("Select entry 52")
  expect shown(tab, "{selected} .typed") == ["1oct Dan s Robt + Eleanor Smythe"]
    and tab.is_focused("Entry")
}

test "only the selected entry is struck out, and correcting it doesn't restore it or move it" {
  tab = open_tab("/")
  tab.type("Find", "Lydia")
  for key in ["up", "alt+x", "alt+c"] { tab.press(key) }
  enter(tab, "8jul Lidia d Josh + Ann Lumb")
  tab.type("Find", "Lumb")
  expect shown(tab, ".struck .typed") == ["8jul Lidia d Josh + Ann Lumb"]
  expect shown(tab, ".struck .page") == ["v1 p1"]
    and shown(tab, ".position b") == ["1", "13", "1782"]
  expect shown(tab, ".count") == ["1 of 3"]
}

test "looking up a spelling doesn't lose the correction that she's in the middle of" {
  tab = open_tab("/")
  tab.press("alt+c")
  tab.type("Entry", "Mary d Jno + Eliz Hart")
  tab.press("alt+s")
  tab.type("Find", "Hartley")
  tab.press("escape")
  expect tab.value("Entry") == "Mary d Jno + Eliz Hart" and tab.is_visible("Correcting no. 53")
  tab.click("Cancel")
  expect tab.value("Entry") == "" and tab.count(css(selected)) == 0
}

test "after a reload, the entry that's being corrected is the one that's struck out" {
  tab = open_tab("/")
  for key in ["up", "up", "up", "enter"] { tab.press(key) }
  tab.reload()
  tab.press("alt+x")
  expect shown(tab, ".struck .serial") == ["51"]
}

test "a page reference is shown in full, however many figures it has" {
  set_time_limit(120s)
  tab = open_tab("/")
  for reference in ["v1 p888", "v12 p123", "v8 p8888", "v888 p888", "v888 p8888", "v8888 p8888"] {
    enter(tab, "{reference} Ann d Wm Holt")
    expect shown(tab, ".entry-row .page").has(reference)
    expect (reference, tab.overflows_horizontally(css(".entry-row .page"))) == (reference, false)
  }
}

test "the newest entry stays in sight when it's moved" {
  set_time_limit(120s)
  tab = open_tab("/")
  tab.resize(1366, 768)
  enter(tab, "move 42-53 {each("1790", "v3 p9")}")
  (row, table) = (tab.bounding_box("Select entry 53"), tab.bounding_box(css(".transcript")))
  expect table.y < row.y and row.y + row.height <= table.y + table.height
}

test "an entry that can't be matched is flagged, and selecting it says why" {
  set_time_limit(120s)
  tab = open_new_parish("{john}\n5may Wm + Mary Holt")
  tab.press("up")
  expect shown(tab, "{selected} .flag") == ["not matched"]
  expect shown(tab, "#reading.caution") == [
    "This is kept, but not matched. Put s or d before the parents, or begin with m for a marriage.",
  ]
}
