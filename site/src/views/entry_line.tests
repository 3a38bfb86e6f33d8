import test_tabs { css, open_tab }
import ../rules/parishes { john, three_gaps }
import ../steps { enter, load, place, shown }

with test_tabs

test "the line is read back as it's typed, and Enter files it under the page that carries forward" {
  tab = open_tab("/")
  expect tab.is_focused("Entry")
  expect shown(tab, ".position li") == ["vol. 1", "page 13", "year 1782", "baptisms"]
  enter(tab, "p14 1783 9feb Ellen d Robt + Ellen Smith")
  tab.type("Entry", `16 Robt s "`)
  expect shown(tab, "#reading") == ["Robt, son of Robt and Ellen Smith, baptized 16 Feb 1783."]
  tab.press("enter")
  expect tab.value("Entry") == "" and shown(tab, ".notice") == ["Added no. 55 on v1 p14."]
  tab.type("Find", "1783")
  expect shown(tab, ".entry-row .typed")
    == ["p14 1783 9feb Ellen d Robt + Ellen Smith", `16 Robt s "`]
  expect shown(tab, ".entry-row .page") == ["v1 p14", "v1 p14"]
}

test "a line with no page isn't entered, and isn't lost" {
  tab = open_tab("/")
  enter(tab, "v9 Ann d Wm Holt")
  expect tab.value("Entry") == "v9 Ann d Wm Holt" and tab.is_visible("53 entries")
  expect shown(tab, ".notice") == ["Not entered. Which page is this? Begin with its number: p1."]
}

test "an entry that's already there is pointed out" {
  tab = open_tab("/")
  tab.type("Entry", "p2 1756 4.4 John s Wm & Mary Hartley")
  expect tab.has_text(css("#reading"), "That's the same as no. 21.")
}

test "entries and a half-typed line outlast a reload" {
  tab = open_tab("/")
  enter(tab, "Ann d Wm Holt")
  tab.type("Entry", "Jas s W")
  tab.reload()
  expect tab.value("Entry") == "Jas s W" and tab.is_visible("54 entries")
}

test "when the browser's storage is full, typing goes on and the page says so" {
  tab = open_tab("/")
  tab.set_storage_full(true)
  enter(tab, "Ann d Wm Holt\nJas s Wm Holt")
  expect tab.is_visible("55 entries") and tab.has_text(css(".alert"), "hasn't saved")
  tab.set_storage_full(false)
  enter(tab, "Tho s Wm Holt")
  expect tab.count(css(".alert")) == 0
  tab.reload()
  expect tab.is_visible("56 entries")
}

test "the browser asks before she leaves, but only while some work isn't saved" {
  tab = open_tab("/")
  enter(tab, "Ann d Wm Holt")
  tab.reload()
  expect tab.browser_messages().is_empty()
  tab.set_storage_full(true)
  enter(tab, "Jas s Wm Holt")
  tab.reload()
  expect tab.browser_messages() == ["Leave site?"]
}

test "two tabs keep each other's entries" {
  set_time_limit(120s)
  (first, second) = (open_tab("/"), open_tab("/"))
  first.type("Entry", "Ann d Wm Holt")
  second.type("Entry", "Jas s Wm Holt")
  first.press("enter")
  second.press("enter")
  expect first.is_visible("55 entries") and second.is_visible("55 entries")
}

test "where a line will turn to shows before Enter, and stays after it" {
  tab = open_tab("/")
  tab.type("Entry", "v3")
  expect shown(tab, ".position li") == ["vol. 3", "page 6", "year 1781", "burials"]
  tab.press("enter")
  expect shown(tab, ".position b") == ["3", "6", "1781"] and tab.is_visible("53 entries")
}

test "a line that's wrong is a caution, but not one that's only unfinished" {
  tab = open_tab("/")
  tab.type("Entry", "3apr Ann d Wm")
  expect tab.count(css(".caution")) == 0
  tab.type("Entry", "Ann d Wm Holt 3apr")
  expect tab.count(css(".caution")) == 1
}

test "a nil line is read back with whom it counts for" {
  set_time_limit(120s)
  tab = open_tab("/")
  load(tab, three_gaps)
  readings: List<(Text, Text)> = [
    ("any Heartlie", "Wm & Mary Hartley and Jos & Alice Hartley"),
    ("Lumb", "Geo & Grace Lumb"),
    ("Lumb, Holt, Hartly", "4 families named Hartley or Holt or Lumb"),
    ("anyone", "every family"),
    ("ink faded", "nobody yet"),
  ]
  for (words, whom) in readings {
    tab.type("Entry", "nil p3 twice {words}")
    expect shown(tab, "#reading")
      == ["Nothing found on v1 p3, searched twice: {words}. It counts for {whom}."]
  }

  tab.type("Entry", "nil p3")
  expect shown(tab, "#reading")
    == ["Nothing found on v1 p3, searched once. It counts for every family."]
}

test "turning to an early page of the burials buries a child, and makes no gap" {
  set_time_limit(120s)
  tab = open_tab("/")
  load(tab, three_gaps)
  enter(tab, "v2 p10 1770 d 3apr Grace w Geo Lumb\nv1 p3\nv2 p4 1764 5may Ruth d Geo Lumb")
  expect shown(tab, ".subject") == ["Ruth, daughter of Geo Lumb, buried 5 May 1764"]
  expect tab.is_visible("3 gaps") and not tab.has_text(css("#rechecks"), "Lumb")
}

test "a heading with its register spelled out, or in a capital, turns to the burials" {
  set_time_limit(120s)
  tab = open_tab("/")
  load(tab, "{john}\np2 1766 3apr Jas s Wm + Mary Hartley")
  enter(tab, "v2 p1 1763 {each("burials", "Burial", "D")}\n5may Peter s Wm + Mary Hartley")
  expect tab.is_visible("3 entries")
  expect shown(tab, ".subject") == ["Peter, son of Wm and Mary Hartley, buried 5 May 1763"]
  expect shown(tab, ".gap-card h3") == ["v1 p1–2", "v1 p1–2"]
  expect shown(tab, ".sought") == [
    "Baptism of a child of Wm & Mary Hartley, 1760–1766",
    "Baptism of Peter, child of Wm & Mary Hartley, 1760–1763",
  ]
}

test "a heading with one word too many is refused, but not a remark or an initial" {
  set_time_limit(120s)
  tab = open_tab("/")
  load(tab, john)
  for text in ["p3 176", "v2 p1 1763 bur"] {
    enter(tab, text)
    expect tab.value("Entry") == text and tab.is_visible("1 entry")
    expect place(tab) == "vol. 1, page 1, year 1760, baptisms"
    expect tab.has_text(css(".notice"), "last word") and tab.has_text(css(".caution"), "last word")
  }

  enter(tab, "p3, foot of page torn\np4 D Hartley 64y")
  expect tab.is_visible("3 entries") and place(tab) == "vol. 1, page 4, year 1760, baptisms"
  expect shown(tab, ".subject") == ["D Hartley, aged 64, baptized 1760"]
}

test "a blotted month isn't the child's forename, so a name that's given twice is noticed" {
  set_time_limit(120s)
  tab = open_tab("/")
  load(tab, "{john}\np2 1762 5may Ann d Tho + Eliz Holt")
  enter(tab, "{each("3 J_n", "3 Ju_", "3j_n")} John s Wm + Mary Hartley")
  expect shown(tab, ".subject") == ["John, son of Wm and Mary Hartley, baptized 1762"]
  expect shown(tab, ".waiting li") == [
    "Burial of John, child of Wm & Mary Hartley, 1760–1762. Those years aren't all transcribed yet.",
  ]
}
