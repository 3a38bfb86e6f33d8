import test_tabs { BrowserTab, css, open_tab }
import ../steps { enter, shown }

with test_tabs

const hartleys = `.all-families [aria-label="Wm & Mary Hartley"]`

fn coordinate(tab: BrowserTab, selector: Str, name: Str, card: Str = hartleys) -> Text {
  text = tab.attribute(css("{card} {selector}"), name) else panic("it has no {name}")
  (text.trim_suffix("%").to_float() else panic("it isn't a number")).to_fixed(1)
}

test "a timeline has each event at its date, and the gap between the right two" {
  tab = open_tab("/")
  expect shown(tab, "{hartleys} .dot text")
    == ["", "John", "Ann", "Wm", "Tho", "Sarah", "Jos", "Mary 1779"]
  expect shown(tab, "{hartleys} .year") == ["1755", "1760", "1765", "1770"]
  expect shown(tab, "{hartleys} small") == ["6 children"]

  // The 19 years from 1755 run from 6% to 94%. Wm is 5.38 years along, and Tho 10.03.
  expect coordinate(tab, `[aria-label^="Wm, son"]`, "x") == "30.9"
  expect coordinate(tab, `[aria-label^="Tho, son"]`, "x") == "52.5"
  expect coordinate(tab, ".band rect", "x") == "30.9"
    and coordinate(tab, ".band rect", "width") == "21.6"
  expect shown(tab, "{hartleys} .band") == ["4y 7m"]
}

test "a family appears with its second entry, which is hollow until it's accepted" {
  tab = open_tab("/")
  enter(tab, "3may Ann d Job + Kezia Abbot")
  expect tab.is_visible("7 families")
  enter(tab, `3 Ruth d "`)
  abbots = `.all-families [aria-label="Job & Kezia Abbot"]`
  expect tab.is_visible("8 families") and shown(tab, "{abbots} .unconfirmed") == ["Ruth"]

  // The twins share a date, and their labels mustn't cover each other.
  [ann, ruth] = tab.bounding_boxes(css("{abbots} .dot text")) else panic("there aren't two")
  expect ann.y - ruth.y == 12.0
}

test "a missing burial is drawn below the line, and a buried child is joined to its cross" {
  tab = open_tab("/")
  card = `.all-families [aria-label="Tho & Eliz Pickles"]`

  // Of the 15 years from 1757, the first Jonas is 3.47 along, and Tho lives from 10.24 to 10.97.
  expect coordinate(tab, ".band rect", "x", card) == "26.4"
  expect coordinate(tab, ".life", "x1", card) == "66.1"
    and coordinate(tab, ".life", "x2", card) == "70.4"
  expect coordinate(tab, ".axis", "y1", card) == "24.0"
    and coordinate(tab, ".band rect", "y", card) == "36.0"
  expect shown(tab, ".band.exhausted") == ["6y 3m"]
}
