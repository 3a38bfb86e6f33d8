import test_tabs { css, open_tab, wait }
import ./rules/helpers { lines_under }
import ./state/commands { Command }
import ./steps { enter, exported, is_still_mid_line, open_new_parish, shown, stop_mid_line }

with test_tabs

test "the page fits a phone, a tablet and a small laptop, and keeps the line" {
  set_time_limit(120s)
  tab = open_tab("/")
  tab.type("Entry", "Ann d W")
  for width in [360, 800, 1024] {
    tab.resize(width, 760)
    expect not tab.overflows_horizontally(css("html"))
    expect 0.0 < tab.bounding_box("Entry").y < 720.0
    expect tab.is_focused("Entry") and tab.value("Entry") == "Ann d W"
  }
}

test "no key for matches or gaps moves the cursor or changes the transcript" {
  set_time_limit(120s)
  tab = open_tab("/")
  enter(tab, "p14 1785 2may Mary  d Jno + Betty Hartly?")
  typed = shown(tab, ".entry-row")
  tab.type("Entry", "Ann d W")
  for key in "r j a k r m g o t z z z z z z z z".words() {
    tab.press("alt+{key}")
    expect tab.is_focused("Entry")
  }

  expect tab.value("Entry") == "Ann d W" and shown(tab, ".entry-row") == typed and typed.size == 54
}

// A command that's added later has to be listed here, or else leave the caret alone.
const leaving: List<Command> = [:find, :surnames, :export_text, :closing_time, :palette, :help]

test "no command moves the caret from the middle of a line, unless it's to go elsewhere" {
  set_time_limit(120s)
  tab = open_tab("/")
  tab.resize(each(800, 1280), 760)

  // The commands switch the list part of the way through, so they're tried from each side.
  if each(false, true) { tab.press("alt+v") }
  stop_mid_line(tab)
  for command in Command.all.filter(it => not leaving.has(it)) {
    tab.press(command.keys)
    expect (command, is_still_mid_line(tab)) == (command, true)
  }

  tab.press("end")
  expect not is_still_mid_line(tab)
}

test "Escape comes back from Find or a dialog to the same place in the line" {
  set_time_limit(120s)
  tab = open_tab("/")
  stop_mid_line(tab)
  for key in ["alt+s", "alt+f", "alt+w", "ctrl+k", "f1"] {
    tab.press(key)
    expect not tab.is_focused("Entry")
    tab.press("escape")
    expect (key, is_still_mid_line(tab)) == (key, true)
  }
}

test "no command that leaves the line, and Escape after it, disturbs a correction" {
  set_time_limit(120s)
  tab = open_tab("/")
  for key in ["up", "up", "up", "enter"] { tab.press(key) }
  if each(false, true) { tab.reload() }
  stop_mid_line(tab)
  for command in leaving {
    keys = command.keys.replace("mod", "ctrl")
    if keys.is_empty() { tab.focus("Archive closes") } else { tab.press(keys) }
    tab.press("escape")
    expect (command, is_still_mid_line(tab)) == (command, true)

    // The line, the table and the match are all about the same entry.
    expect tab.is_visible("Correcting no. 51") and tab.is_visible("Likely match · no. 51 · v1 p13")
    expect shown(tab, ".entry-row[aria-current=true] .serial") == ["51"]
  }
}

test "no click on a match, a gap or an entry moves the caret" {
  set_time_limit(120s)
  tab = open_tab("/")
  stop_mid_line(tab)
  buttons =
    "Next,Accept,Reject,Next gap,v3 p2,Once,Twice,Undo decision,Select entry 52,Undo this match"
  for label in buttons.split(',') {
    tab.click(label)
    expect (label, is_still_mid_line(tab)) == (label, true)
  }
}

test "a match and a gap that arrive from another tab don't move the caret, nor does the clock" {
  set_time_limit(120s)
  (tab, other) = (open_tab("/"), open_tab("/"))
  tab.type("Archive closes", "23:59")
  stop_mid_line(tab)
  enter(other, "p3 1758 1sep Ann d Josh + Ann Lumb")
  expect shown(tab, ".count") == ["1 of 4"] and tab.is_visible("4 gaps")
  expect is_still_mid_line(tab)

  time_left = shown(tab, "[role=timer]")
  wait(2m)
  expect shown(tab, "[role=timer]") != time_left and is_still_mid_line(tab)
}

test "a correction keeps its caret and its selection while matches and gaps run out" {
  set_time_limit(120s)
  tab = open_tab("/")
  tab.press("alt+c")
  stop_mid_line(tab)
  for _ in 0..2 { tab.press("shift+left") }
  for key in "a m r t t t".words() { tab.press("alt+{key}") }
  expect tab.is_visible("0 gaps") and tab.count(css(".asking")) == 0
  tab.press("*")
  expect tab.value("Entry") == "Ann d * Holt" and tab.is_visible("Correcting no. 53")
}

test "random use doesn't break the page" {
  set_time_limit(180s)
  open_tab("/").run_random_steps(40)
}

test "saved work that can't be read is reported, and set aside" {
  tab = open_tab("/")
  tab.store(:unsent, "shelf", "junk")
  expect tab.has_text(css(".alert"), "can't be read")
  enter(tab, "Ann d Wm Holt")
  expect tab.stored(:unsent, "shelf.unread") == "junk"
}

test "the example in README.md runs as shown" {
  set_time_limit(120s)
  lines = """
    v1 p1 1760 b
    3apr John s Wm + Mary Hartley, weaver
    p2 1763 5may Ann d Tho + Eliz Holt
    p3 1766 3jun Jas s Wm + Mary Hartley
    """
  tab = open_new_parish(lines)
  expect shown(tab, ".spotlight .eyebrow") == ["Likely match · no. 3 · v1 p3"]
  expect shown(tab, ".spotlight h3") == ["Wm & Mary Hartley"]
  tab.press("alt+a")
  expect shown(tab, ".gap-card h3") == ["v1 p1–3"]
  enter(tab, "nil p1 twice any Hartley")
  expect shown(tab, ".gap-card h3") == ["v1 p2–3"]
  tab.press("alt+t")
  expect tab.is_visible("0 gaps")

  report = exported(tab)
  gap = "Baptism of a child of Wm & Mary Hartley, 1760–1766"
  expect tab.downloads().map(it => it.name) == ["elm-transcript.txt"]
  expect lines_under("FAMILIES", report)[0] == "Wm & Mary Hartley"
  expect lines_under("GAPS", report)[0] == gap
  expect lines_under("FRUITLESS SEARCHES", report)
    == ["v1 p1, searched twice: any Hartley", "v1 p2–3, searched twice: {gap}"]

  more = """
    17 Ruth d "
    1_jul Joan? d Tho Gr*wood
    m 20aug Wm Holt + Mary Sugden
    d 2sep Mary w Wm Holt 64y
    move 6-7 p4 1767
    """
  enter(tab, more)
  expect shown(tab, ".notice") == ["Moved 2 entries to p4, 1767."]
  expect exported(tab).lines().filter_map(it => some("{try it.strip_prefix("    read as: ")}"))[3..]
    == [
      "Ruth, daughter of Wm and Mary Hartley, baptized 17 Jun 1766",
      "Joan?, daughter of Tho Gr*wood, baptized Jul 1766",
      "Wm Holt and Mary Sugden, married 20 Aug 1767",
      "Mary, wife of Wm Holt, aged 64, buried 2 Sep 1767",
    ]
}
