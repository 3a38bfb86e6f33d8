import test_tabs { BrowserTab, css, open_tab }
import ../rules/parishes { john, three_gaps }
import ../steps { enter, hold_with_alt, load, open_new_parish, press_with_alt, shown }

with test_tabs

const ellen = "p14 1783 9feb Ellen d Robert + Nelly Smyth"

test "a new entry's match comes first, with its reasons and its family" {
  tab = open_tab("/")
  tab.press("alt+j")
  enter(tab, ellen)
  expect shown(tab, ".spotlight .eyebrow") == ["Likely match · no. 54 · v1 p14"]
  expect shown(tab, ".reasons")
    == ["Smyth sounds like Smith · Robert is a form of Robt · Nelly is a form of Ellen"]
  expect shown(tab, ".spotlight h3") == ["Robt & Ellen Smith"]
    and shown(tab, ".count") == ["1 of 4"]
  expect shown(tab, ".spotlight .dot:has(.halo)") == ["Ellen"]
}

test "matches are decided in the middle of a line, which keeps its text and the cursor" {
  tab = open_tab("/")
  tab.type("Entry", "Ann d W")
  tab.press("alt+a")
  expect shown(tab, ".notice") == ["Accepted no. 53 with no. 6."]
  tab.click("Reject")
  expect shown(tab, `.all-families [aria-label="Robt & Ellen Smith"] .kind-baptism`)
    == ["Henry", "Nancy", "Jas", "Esther"]
  expect shown(tab, ".all-families .unconfirmed") == ["Benj"]
  expect tab.is_focused("Entry") and tab.value("Entry") == "Ann d W"
}

test "a key that's held down decides only one match" {
  tab = open_tab("/")
  hold_with_alt(tab, "a")
  expect shown(tab, ".count") == ["1 of 2"]
}

test "undoing a match asks it again, and leaves the transcript as it was" {
  tab = open_tab("/")
  tab.press("alt+k")
  tab.press("alt+r")
  enter(tab, ellen)
  typed = shown(tab, ".entry-row")
  tab.press("alt+z")
  expect shown(tab, ".notice") == ["Undone: Rejected no. 51 with no. 4."]
  expect shown(tab, ".spotlight .eyebrow") == ["Likely match · no. 51 · v1 p13"]
  expect shown(tab, ".entry-row") == typed and tab.is_visible("54 entries")
}

test "an old match is undone by selecting its entry" {
  tab = open_tab("/")
  tab.type("Find", "Heartley")
  tab.press("up")
  tab.press("alt+r")
  expect shown(tab, ".notice") == ["There's no match to decide here."]
  expect shown(tab, ".reasons") == ["Accepted no. 32 with no. 1."]
  tab.press("alt+m")
  expect shown(tab, ".spotlight .unconfirmed") == ["Tho"] and shown(tab, ".count") == ["4 of 4"]
}

test "striking out an entry takes it out of its family" {
  tab = open_tab("/")
  tab.press("alt+x")
  expect shown(tab, `.all-families [aria-label="John & Betty Hartley"] .kind-baptism`) == ["Wm"]
  expect shown(tab, ".count") == ["1 of 2"]
}

test "a match that isn't about the last line says so" {
  tab = open_tab("/")
  expect not tab.is_visible("an earlier entry")
  enter(tab, "Ann d Job Abbot")
  expect tab.is_visible("an earlier entry")
}

test "a match on the father alone is only possible" {
  tab = open_tab("/")
  enter(tab, "1dec Ruth d Robt Smith")
  expect shown(tab, ".spotlight .eyebrow") == ["Possible match · no. 54 · v1 p13"]
}

test "each undo takes back one mark, however much was typed or corrected in between" {
  set_time_limit(120s)
  tab = open_tab("/")
  for key in ["alt+a", "alt+t", "alt+r"] { tab.press(key) }
  enter(tab, "Ann d Job Abbot")
  tab.press("alt+c")
  enter(tab, "Ann d Job Abbott")

  // The sample starts with three matches to decide, and two searches.
  for (matches, searches) in [(1, 3), (2, 3), (2, 2), (3, 2), (3, 1)] {
    expect shown(tab, ".count") == ["1 of {matches}"]
    expect tab.count(css(".fruitless li")) == searches and tab.is_visible("54 entries")
    tab.press("alt+z")
  }
}

fn with_betty_accepted() -> BrowserTab {
  tab = open_tab("/")
  load(tab, "{three_gaps}\np2 1763 2jun Betty d Wm + Mary Hartley")
  press_with_alt(tab, "a a a a")
  tab
}

fn correct(tab: BrowserTab, entry: Int, text: Str) {
  tab.click("Select entry {entry}")
  tab.press("enter")
  enter(tab, text)
}

test "an accepted Hartley who's corrected to a Holt is matched afresh" {
  set_time_limit(120s)
  tab = with_betty_accepted()
  expect not tab.has_text(css("#rechecks"), "Wm & Mary")
  correct(tab, 8, "p2 1763 2jun Betty d Willm + Mary Heartlie, weaver")
  expect tab.count(css(".asking")) == 0 and shown(tab, ".notice") == ["Saved no. 8 on v1 p2."]

  correct(tab, 8, "p2 1763 2jun Betty d Tho + Eliz Holt")
  expect shown(tab, ".count") == ["1 of 1"] and shown(tab, ".spotlight h3") == ["Tho & Eliz Holt"]
  expect shown(tab, ".spotlight .unconfirmed") == ["Betty"]
  expect shown(tab, ".notice")
    == ["Saved no. 8 on v1 p2. The acceptance of no. 8 has lapsed, and it's matched afresh."]
  expect shown(tab, ".gap-card h3") == ["v1 p1–3", "v1 p1–3"]
  expect shown(tab, ".sought") == [
    "Baptism of a child of Wm & Mary Hartley, 1760–1766",
    "Baptism of a child of Jos & Alice Hartley, 1760–1766",
  ]
  expect shown(tab, ".earlier") == [
    "was, on v1 p2: p2 1763 2jun Betty d Wm + Mary Hartley",
    "was, on v1 p2: p2 1763 2jun Betty d Willm + Mary Heartlie, weaver",
  ]
}

test "a family stays together and accepted when its first entry is corrected away" {
  set_time_limit(120s)
  tab = with_betty_accepted()
  correct(tab, 1, "v1 p1 1760 b 3apr John s Robt + Ann Clegg")
  for _ in 0..2 {
    expect shown(tab, `.all-families [aria-label="Wm & Mary Hartley"] .dot`) == ["Betty", "Jas"]
    expect tab.count(css(".asking")) == 0
    tab.reload()
  }
}

test "a ditto's acceptance lapses too, even one that another tab made during the correction" {
  set_time_limit(120s)
  (tab, other) = (with_betty_accepted(), open_tab("/"))
  tab.press("alt+c")
  enter(other, `2 Job s "`)
  other.press("alt+a")
  enter(tab, "2jun Betty d Tho + Eliz Holt")
  expect shown(tab, ".notice") == [
    "Saved no. 8 on v1 p2. The acceptances of no. 8, no. 9 have lapsed, and they're matched afresh.",
  ]
  expect shown(other, ".spotlight .unconfirmed") == ["Betty", "Job"]
}

test "a first entry starts a family, and leaves nothing to undo and no search to pick" {
  set_time_limit(120s)
  tab = open_new_parish(john)
  expect shown(tab, ".reasons") == ["It starts a family of its own."]
  tab.press("alt+z")
  expect shown(tab, ".notice") == ["There's nothing to undo."]
  tab.press("alt+h")
  expect shown(tab, ".notice") == ["There's no search to pick."]
  tab.press("alt+x")
  expect shown(tab, ".reasons") == ["It's struck out, so it's in no family."]
}

test "a baptism that's too soon or too late is only possible, and the reasons say why" {
  set_time_limit(120s)
  tab = open_new_parish("{john}\n3aug Ann d Wm + Mary Hartley")
  names = "Hartley agrees · Wm agrees · Mary agrees"
  expect shown(tab, ".spotlight .eyebrow") == ["Possible match · no. 2 · v1 p1"]
  expect shown(tab, ".reasons") == ["{names} · but under 8 months from another baptism"]
  enter(tab, "p2 1773 3apr Jas s Wm + Mary Hartley")
  expect shown(tab, ".spotlight .eyebrow") == ["Possible match · no. 3 · v1 p2"]
  expect shown(tab, ".reasons") == ["{names} · but nothing of theirs since 1760"]
}

test "a burial that names no parents is likely if a child's name and age fit" {
  set_time_limit(120s)
  tab = open_new_parish("{john}\nv2 p1 1765 d 9jun John Hartley 5y")
  expect shown(tab, ".spotlight .eyebrow") == ["Likely match · no. 2 · v2 p1"]
  expect shown(tab, ".reasons")
    == ["Hartley agrees · their John was baptized in 1760 · the age fits"]
}

test "a marriage that's found later is offered the accepted children together" {
  set_time_limit(120s)
  tab = open_new_parish("{john}\np2 1762 5may Ann d Wm + Mary Hartley")
  tab.press("alt+a")
  enter(tab, "v2 p1 1758 m 20jun Wm Hartley + Mary Sugden")
  expect shown(tab, ".spotlight .eyebrow") == ["Likely match · no. 1 · v1 p1"]
  expect shown(tab, ".reasons")[0].ends_with(" · takes 1 accepted entry with it")
  tab.press("alt+r")
  expect shown(tab, ".notice") == ["Rejected no. 1 with no. 3."]
  expect shown(tab, ".all-families h3") == ["Wm & Mary Hartley"]
  expect shown(tab, ".all-families .title small") == ["2 children"]
}
