// Move lines, as they are typed at the desk.
import test_tabs { BrowserTab, css, open_tab }
import ../rules/parishes { john }
import ../steps { enter, exported, load, place, press_with_alt, shown, start_parish }

with test_tabs

const seven_entries = """
  v1 p1 1760 b 3apr John s Wm + Mary Hartley
  5may Ann d Tho + Eliz Holt
  p2 1762 1jun Ruth d Geo + Grace Lumb
  7jul Isaac s Jos + Alice Clegg
  3aug Jas s Wm + Mary Hartley
  17 Sarah d Tho + Eliz Holt
  17 Ellen d "
  """

const first_place = "vol. 1, page 2, year 1762, baptisms"

fn open_seven() -> BrowserTab {
  tab = open_tab("/")
  load(tab, seven_entries)
  tab
}

// Each row of the transcript, such as "4 v1 p2 1762 Bap".
fn rows(tab: BrowserTab) -> List<Text> {
  columns = ["serial", "page", "year", "register"].map(it => shown(tab, ".entry-row .{it}"))
  List.filled_by(columns[0].size, at => columns.map(it => it[at]).join(" "))
}

test "a run is read back, moves to its page and year, and is there after a reload" {
  set_time_limit(120s)
  tab = open_tab("/")
  start_parish(tab, "Elm")
  enter(tab, seven_entries)
  before = rows(tab)
  tab.type("Entry", "move 5-7 p3 1766")
  expect shown(tab, "#reading") == ["Enter moves 3 entries to p3, 1766."]
  expect rows(tab) == before and place(tab) == first_place and tab.is_visible("0 gaps")
  tab.press("enter")
  expect shown(tab, ".notice") == ["Moved 3 entries to p3, 1766."]
  expect tab.value("Entry") == "" and tab.is_focused("Entry")

  tab.reload()
  expect tab.is_visible("7 entries")
  expect rows(tab) == before[..4] + ["5 v1 p3 1766 Bap", "6 v1 p3 1766 Bap", "7 v1 p3 1766 Bap"]
  expect shown(tab, ".entry-row .typed") == seven_entries.lines().map(it => "{it}")
  expect shown(tab, ".gap-card h3") == ["v1 p1–3", "v1 p1–3"]
  expect shown(tab, ".sought") == [
    "Baptism of a child of Wm & Mary Hartley, 1760–1766",
    "Baptism of a child of Tho & Eliz Holt, 1760–1766",
  ]
  expect place(tab) == "vol. 1, page 3, year 1766, baptisms"

  ellen = "Ellen, daughter of Tho and Eliz Holt, baptized 17 Aug 1766"
  expect tab.count(css(`.spotlight .dot[aria-label="` + ellen + ` (v1 p3)"]`)) == 1
  expect exported(tab)
    .contains("[no. 7, v1 p3, 1766 baptism] 17 Ellen d \"\n    read as: {ellen}\n")
}

test "one entry moves alone, keeps its year and its number, and leaves the line where it is" {
  set_time_limit(120s)
  tab = open_seven()
  before = rows(tab)
  enter(tab, "move 4 p1")
  expect rows(tab) == before[..2] + ["4 v1 p1 1762 Bap", "3 v1 p2 1762 Bap"] + before[4..]
  expect place(tab) == first_place and shown(tab, ".notice") == ["Moved 1 entry to p1."]
  expect shown(tab, ".earlier") == ["moved from v1 p2, 1762, baptisms"]
}

test "acceptances outlast a move, and a search stays on its page" {
  set_time_limit(120s)
  tab = open_seven()
  press_with_alt(tab, "a a a")
  enter(tab, "nil v1 p2 twice\nmove 5-7 p3 1766")
  expect tab.count(css(".asking")) == 0
  expect shown(tab, ".fruitless li") == ["v1 p2, searched twice"]
  expect shown(tab, ".gap-card h3") == ["v1 p1, v1 p3", "v1 p1, v1 p3"]
}

test "an entry that's struck out moves too, and a second move puts the run and the line back" {
  set_time_limit(120s)
  tab = open_seven()
  before = rows(tab)
  tab.click("Select entry 4")
  tab.press("alt+x")
  enter(tab, "move 4-7 p3")
  expect rows(tab) == before[..3] + [4, 5, 6, 7].map(it => "{it} v1 p3 1762 Bap")
  expect shown(tab, ".struck .serial") == ["4"]
  enter(tab, "move 4-7 p2")
  expect rows(tab) == before
    and place(tab) == first_place
    and shown(tab, ".struck .serial") == ["4"]
}

test "baptisms that are moved to the burials leave gaps for their baptisms" {
  set_time_limit(120s)
  tab = open_seven()
  enter(tab, "move 5-7 v2 d")
  expect rows(tab)[4..] == [5, 6, 7].map(it => "{it} v2 p2 1762 Bur")
  expect shown(tab, ".subject") == ["Ellen, daughter of Tho and Eliz Holt, buried 17 Aug 1762"]
  expect shown(tab, ".gap-card h3") == ["v1 p1–2", "v1 p1–2", "v1 p1–2"]
  expect shown(tab, ".sought").map(it => "{it.cut(',').0}")
    == ["Baptism of Jas", "Baptism of Sarah", "Baptism of Ellen"]
  expect place(tab) == "vol. 2, page 2, year 1762, burials"
}

test "a move that's refused stays in the line, says why, and changes nothing" {
  set_time_limit(120s)
  tab = open_seven()
  (report, saved) = (exported(tab), tab.stored(:unsent, "shelf"))
  refused: List<(Text, Text)> = [
    ("move 5-8 p3", "no entry with that number"),
    ("move 7-5 p3", "run backward"),
    ("move 5-7", "Where to?"),
    ("move p3", "First comes one entry's number"),
    ("move 5-7 p0", "Pages go from 1"),
    ("move 5-7 1766 Holt", "After the numbers, put only"),
  ]
  for (text, why) in refused {
    enter(tab, text)
    expect tab.value("Entry") == text
    expect tab.has_text(css(".notice"), why) and tab.has_text(css(".caution"), why)
  }

  expect exported(tab) == report and tab.stored(:unsent, "shelf") == saved
}

test "a move to where they are says so, and changes nothing" {
  set_time_limit(120s)
  tab = open_seven()
  (report, saved) = (exported(tab), tab.stored(:unsent, "shelf"))
  enter(tab, "move 5-7 p2")
  expect shown(tab, ".notice") == ["Nothing to move. Nos. 5–7 are there already."]
  expect exported(tab) == report and tab.stored(:unsent, "shelf") == saved
}

test "a move that puts a ditto under other parents says that its acceptance has lapsed" {
  set_time_limit(120s)
  tab = open_seven()
  press_with_alt(tab, "a a a")
  enter(tab, "move 2 p9\nmove 7 p1")
  expect shown(tab, ".notice")
    == ["Moved 1 entry to p1. The acceptance of no. 7 has lapsed, and it's matched afresh."]
}

test "correcting a name doesn't take a moved entry back to the page that its words begin with" {
  set_time_limit(120s)
  tab = open_seven()
  enter(tab, "move 3-7 p15 1763")
  tab.click("Select entry 3")
  tab.press("alt+c")
  tab.type("Entry", "{tab.value("Entry")}e")
  expect tab.value("Entry") == "p2 1762 1jun Ruth d Geo + Grace Lumbe"
  expect place(tab) == "vol. 1, page 15, year 1763, baptisms"
  tab.press("enter")
  expect shown(tab, ".earlier")[..2]
    == ["moved from v1 p2, 1762, baptisms", "was, on v1 p15: p2 1762 1jun Ruth d Geo + Grace Lumb"]
  expect shown(tab, ".notice") == ["Saved no. 3 on v1 p15."] and rows(tab)[2] == "3 v1 p15 1763 Bap"
}

test "a move doesn't take along an entry that another tab adds while it's being typed" {
  set_time_limit(120s)
  (tab, other) = (open_seven(), open_tab("/"))
  tab.type("Entry", "move 5-7 p3")
  enter(other, "2sep Job s Hy Ogden")
  tab.press("enter")
  expect rows(other)[4..6] == ["8 v1 p2 1762 Bap", "5 v1 p3 1762 Bap"] and rows(tab) == rows(other)
  expect place(tab) == first_place
}

// Ruth's parents are a ditto of Ann's, and her match with Ann is accepted.
fn open_with_ruth(page: Str) -> BrowserTab {
  tab = open_tab("/")
  load(tab, "{john}\n{page} 5may Ann d Tho + Eliz Holt\n7 Ruth d \"")
  tab.press("alt+a")
  tab
}

test "a ditto that's taken away and put back under the same parents is still accepted" {
  set_time_limit(120s)
  tab = open_with_ruth("p1")
  (away, back) = each(
    ("move 3 v2", "move 3 v1"),
    ("move 3 v2", "move 1-2 v2"),
    (`v2 7 Ruth d "`, `v1 7 Ruth d "`),
  )
  for text in [away, back] {
    if not text.starts_with("move") { tab.press("alt+c") }
    enter(tab, text)
    expect not tab.has_text(css(".notice"), "lapsed")
    tab.reload()
  }

  expect shown(tab, ".subject") == ["Ruth, daughter of Tho and Eliz Holt, baptized 7 May 1760"]
  expect shown(tab, ".reasons") == ["Accepted no. 3 with no. 2."]
}

test "if it comes back under other parents, its acceptance lapses then" {
  set_time_limit(120s)
  tab = open_with_ruth("p2")
  enter(tab, "move 3 v2\nmove 3 v1 p1")
  expect shown(tab, ".notice")
    == ["Moved 1 entry to v1 p1. The acceptance of no. 3 has lapsed, and it's matched afresh."]
  expect shown(tab, ".asking .subject")
    == ["Ruth, daughter of Wm and Mary Hartley, baptized 7 Apr 1760"]
  expect shown(tab, ".asking .family h3") == ["Wm & Mary Hartley"]
}
