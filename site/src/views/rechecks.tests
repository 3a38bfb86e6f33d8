import test_tabs { BrowserTab, css, open_tab }
import ../rules/parishes { three_gaps }
import ../steps { enter, exported, load, press_with_alt, shown }

with test_tabs

const current = ".gap-card[aria-current=true] h3"

test "the sample's gaps are listed with their pages, less those searched twice" {
  tab = open_tab("/")
  expect shown(tab, ".gap-card h3") == ["v1 p4–6", "v1 p9–10", "v3 p2"]
  expect shown(tab, ".sought") == [
    "Baptism of a child of Wm & Mary Hartley, 1760–1765",
    "Baptism of Saml, child of Abm & Hannah Greenwood, 1772–1773",
    "Burial of Jonas, child of Tho & Eliz Pickles, 1760–1762",
  ]

  // Pages 6 to 9 were only searched for the Whitakers.
  expect shown(tab, ".strip .searched_twice") == ["7", "8"]
  enter(tab, "nil p6-9 twice Hartley or Greenwood")
  expect shown(tab, ".gap-card h3") == ["v1 p4–5", "v1 p10", "v3 p2"]
  expect shown(tab, ".why")[0]
    == "4y 7m between Wm and Tho, where 2y 1m is usual. The rest of v1 p4–6 has been searched twice."
  expect shown(tab, `[aria-label="Volume 1"] .to_recheck`) == ["4", "5", "10"]
  expect shown(tab, ".strip .searched_twice") == ["6", "7", "8", "9"]
  expect shown(tab, ".strip .current") == ["4", "5"]
  expect shown(tab, ".caption span")[4..] == ["v3 burials", "1754–1781"]
}

test "typing the missed entry closes its gap, and rejecting its match opens it again" {
  tab = open_tab("/")
  enter(tab, "v3 p2 1761 8mar Jonas s Tho Pickles")
  expect shown(tab, ".gap-card h3") == ["v1 p4–6", "v1 p9–10"]
  tab.press("alt+r")
  expect shown(tab, ".gap-card h3") == ["v1 p4–6", "v1 p9–10", "v3 p2"]
}

test "pages stay after one search, go after two, and come back on undo" {
  tab = open_tab("/")
  tab.press("alt+g")
  tab.press("alt+o")
  expect shown(tab, current) == ["v1 p9–10"] and tab.is_visible("3 gaps")
  expect shown(tab, ".why")[1].ends_with("Searched once already.")
  tab.click("Once")
  expect shown(tab, ".gap-card h3") == ["v1 p4–6", "v3 p2"] and tab.count(css(".fruitless li")) == 4
  tab.press("alt+z")
  expect tab.is_visible("3 gaps") and tab.is_focused("Entry")
}

test "one key marks pages as searched twice, until none are left" {
  tab = open_tab("/")
  for _ in 0..4 { tab.press("alt+t") }
  expect tab.is_visible("0 gaps") and shown(tab, ".notice") == ["There are no pages to recheck."]
  expect shown(tab, ".fruitless li").last()
    == "v3 p2, searched twice: Burial of Jonas, child of Tho & Eliz Pickles, 1760–1762"
}

test "a new gap takes neither the cursor nor the place of the current one" {
  tab = open_tab("/")
  enter(tab, "p3 1758 1sep Ann d Josh + Ann Lumb")
  expect shown(tab, ".gap-card h3")[0] == "v1 p1–3" and shown(tab, current) == ["v1 p4–6"]
  expect shown(tab, ".why")[0].ends_with("This rests on a match that's undecided.")
  expect tab.is_focused("Entry")
}

test "a burial that's due in years not yet transcribed is something to watch for" {
  tab = open_tab("/")
  enter(tab, "p14 1784 2may Mary d John + Betty Hartley")
  expect shown(tab, ".waiting li") == [
    "Burial of Mary, child of John & Betty Hartley, 1782–1784. Those years aren't all transcribed yet.",
  ]
  enter(tab, "v3 p8 1785 1jan Job Abbot")
  expect tab.count(css(".waiting")) == 0 and shown(tab, ".gap-card h3").last() == "v3 p6–8"
  expect shown(tab, ".why").last()?.contains("transcribed") == false
}

fn searched_once(tab: BrowserTab) -> List<Bool> {
  shown(tab, ".gap-card .why").map(it => it.contains("Searched once already"))
}

test "a gap's search counts for its own family, and not for others of that surname" {
  set_time_limit(120s)
  tab = open_tab("/")
  load(tab, three_gaps)
  tab.press("alt+o")
  expect searched_once(tab) == [true, false, false]
  press_with_alt(tab, "g o g o")
  expect shown(tab, ".gap-card h3") == ["v1 p1–3", "v1 p1–3", "v1 p1–3"]

  press_with_alt(tab, "a a a g o")
  expect shown(tab, ".gap-card h3") == ["v1 p1–3", "v1 p1–3"] and searched_once(tab) == [true, true]
  expect shown(tab, ".all-families .family:has(.exhausted) h3") == ["Wm & Mary Hartley"]
  expect shown(tab, ".strip .to_recheck") == ["1", "2", "3"]
}

test "a nil line counts for the surnames in it, or with no words for everyone" {
  set_time_limit(120s)
  tab = open_tab("/")
  load(tab, three_gaps)
  enter(tab, "nil p2 twice any Heartlie")
  expect shown(tab, ".gap-card h3") == ["v1 p1, v1 p3", "v1 p1–3", "v1 p1, v1 p3"]
  enter(tab, "nil p1 twice")
  expect shown(tab, ".gap-card h3") == ["v1 p3", "v1 p2–3", "v1 p3"]
  enter(tab, "nil p3 twice ink faded")
  expect shown(tab, ".gap-card h3") == ["v1 p3", "v1 p2–3", "v1 p3"]
  expect shown(tab, ".strip .searched_twice") == ["1"]
  expect shown(tab, ".fruitless li").last() == "v1 p3, searched twice: ink faded"
  expect exported(tab).ends_with("v1 p3, searched twice: ink faded\n")
}

test "a nil line and a gap's search add up, for the family that both count for" {
  set_time_limit(120s)
  tab = open_tab("/")
  load(tab, three_gaps)
  enter(tab, "nil p1-3 Holt")
  press_with_alt(tab, "g o")
  expect shown(tab, ".all-families .family:has(.exhausted) h3") == ["Tho & Eliz Holt"]
  expect shown(tab, ".gap-card h3") == ["v1 p1–3", "v1 p1–3"]
    and searched_once(tab) == [false, false]
}

// Each John after a family's first is a gap. A new family begins every thirty years.
fn lines_with_gaps(count: Size) -> Text {
  var lines = ""
  for at in 0..count {
    if at % 30 == 0 {
      lines.add("v2 p1 {1760 + at} d Job Lee\nv1 p1 {1760 + at} b John s Wm Holt\n")
    }

    lines.add("John s Wm Holt\n")
  }

  lines
}

fn expect_whole_heading(tab: BrowserTab, count: Size) {
  header = `[aria-label="Recheck"] > header`
  expect shown(tab, "{header} p") == [count.with_noun("gap", "gaps")]
  for part in [header, "{header} h2", "{header} p", "{header} button"] {
    expect (count, part, tab.overflows_horizontally(css(part))) == (count, part, false)
  }

  one_line = tab.bounding_box(css("h2", text: "Families")).height
  expect tab.bounding_box(css("{header} h2")).height == one_line
}

test "the heading and the count of 27 gaps are whole on a laptop" {
  set_time_limit(120s)
  tab = open_tab("/")
  tab.resize(1366, 768)
  load(tab, lines_with_gaps(27))
  expect_whole_heading(tab, 27)
}

test "they're whole with any number of figures, in any window, and in the narrowest pane" {
  set_time_limit(240s)
  tab = open_tab("/")
  for count in [8, 88, 999] {
    load(tab, lines_with_gaps(count))
    for width in [320, 1010, 1366] {
      tab.resize(width, 768)
      expect_whole_heading(tab, count)
    }
  }

  tab.press_in(css(`[role=separator][aria-label*="Families"]`), "end")
  expect tab.bounding_box(css(`section[aria-label="Recheck"]`)).width == 280.0
  expect_whole_heading(tab, 999)
}
