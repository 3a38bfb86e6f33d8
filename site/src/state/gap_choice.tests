// Which gap is chosen, and so whom a search is recorded for.
import json
import random
import test_tabs { BrowserTab, css, open_tab }
import ../rules/helpers { lines_under }
import ../rules/shelf { Shelf }
import ../rules/survey { Survey }
import ../steps {
  enter, exported, is_in_sight, is_still_mid_line, load, press_with_alt, shown, stop_mid_line,
}

with test_tabs

const nine: List<Text> = [
  "Ackroyd", "Binns", "Clegg", "Dyson", "Eastwood", "Fielden", "Gledhill", "Holt", "Ogden",
]

const chosen_card = ".gap-card[aria-current=true]"

// Each of the nine has a gap of v1 p1–3, and the Holts' is chosen.
fn open_at_holts(last_year: Int = 1766) -> BrowserTab {
  tab = open_tab("/")
  tab.resize(1366, 768)
  elder = nine.map(it => "v1 p1 1760 b 3apr John s Wm + Mary {it}")
  younger = nine.map(it => "p3 {last_year} 3apr Jas s Wm + Mary {it}")
  load(tab, (elder + younger).join("\n"))
  press_with_alt(tab, "g g g g g g g")
  tab
}

// Such as "Holt, 1760–1766", if the chosen gap is in sight.
fn chosen_in_sight(tab: BrowserTab) -> Text? {
  sought = try shown(tab, "{chosen_card} .sought").first()
  if not is_in_sight(tab, chosen_card, "#rechecks") { return none }
  "{try sought.cut_text("Wm & Mary ").1}"
}

test "a gap that's narrowed stays chosen, and is the one that's marked" {
  set_time_limit(120s)
  tab = open_at_holts()
  tab.press("alt+enter")
  enter(tab, "p2 1761 3jan Ann d Wm + Mary Holt")
  expect chosen_in_sight(tab) == "Holt, 1761–1766" and shown(tab, "{chosen_card} h3") == ["v1 p2–3"]

  tab.press("alt+t")
  expect shown(tab, ".notice") == ["Marked v1 p2–3 as searched twice for Wm & Mary Holt."]
  expect lines_under("FRUITLESS SEARCHES", exported(tab))
    == ["v1 p2–3, searched twice: Baptism of a child of Wm & Mary Holt, 1761–1766"]
  expect exported(tab).lines().count(it => it.ends_with("Recheck v1 p1–3.")) == 8
  expect chosen_in_sight(tab) == "Ackroyd, 1760–1766"
}

test "after a gap ends the next is chosen, and undoing its search chooses it again" {
  set_time_limit(120s)
  tab = open_at_holts()
  stop_mid_line(tab)
  tab.press("alt+t")
  expect chosen_in_sight(tab) == "Ogden, 1760–1766"
  tab.press("alt+z")
  expect chosen_in_sight(tab) == "Holt, 1760–1766"
  tab.press("alt+o")
  expect is_still_mid_line(tab)
  expect lines_under("FRUITLESS SEARCHES", exported(tab))
    == ["v1 p1–3, searched once: Baptism of a child of Wm & Mary Holt, 1760–1766"]
}

data Listed { surname: Text, from: Int, to: Int }

fn Listed.label(self) -> Text { "{@surname}, {@from}–{@to}" }

fn saved_survey(tab: BrowserTab) -> Survey {
  Survey(json.decode<Shelf>(tab.stored(:unsent, "shelf") else "").notebooks[0])
}

fn listed(tab: BrowserTab) -> List<Listed> {
  saved_survey(tab).rechecks.filter(it => it.status() == :open).map(it => {
    Listed { surname: it.gap.parents.surname, from: it.gap.from.year, to: it.gap.to.year }
  })
}

// The earliest that's left of the chosen gap, or else of the next, or else the first in the list.
fn successor(choice: Listed, before: [Listed], now: [Listed]) -> Listed {
  for was in before[(before.find(choice) else panic("it was listed"))..] {
    left = now.filter(it => it.surname == was.surname and was.from <= it.from and it.to <= was.to)
    if left.min_by(it => it.from) is some(earliest) { return earliest }
  }

  now[0]
}

test "whatever she does, the right gap is chosen and in sight, and only it is marked" {
  set_time_limit(240s)
  var chance = random.new(each(1, 2, 3))
  tab = open_at_holts(last_year: 1772)
  var choice = listed(tab)[7]
  for step in 0..20 {
    before = listed(tab)
    surname = if chance.below(3) > 0 { copy choice.surname } else { nine[chance.below(nine.size)] }
    keys = ["g", "o", "t", "z", "z", "v v", "child", "child", "child", "nil"][chance.below(10)]
    match keys {
      "child" => {
        year = [1761, 1766, 1771][chance.below(3)]
        enter(tab, "p2 {year} 3apr {"Ann".repeat(step + 1)} d Wm + Mary {surname}")
      }
      "nil" => enter(tab, "nil p1-3 twice {surname} {nine[chance.below(nine.size)]}")
      else => press_with_alt(tab, keys)
    }

    if keys is "o" | "t" {
      expect saved_survey(tab).searches.last()?.sought.ends_with(choice.label()) == true
      expect shown(tab, ".notice")[0].ends_with(" for Wm & Mary {choice.surname}.")
    }

    now = listed(tab)
    choice = match (keys, now.first_where(it => not before.has(it))) {
      ("g", _) => now[((now.find(choice) else panic("it's listed")) + 1) % now.size]
      ("z", some(returned)) => returned
      else => successor(choice, before, now)
    }

    expect (step, keys, chosen_in_sight(tab)) == (step, keys, choice.label())
  }
}

// Sixty gaps for the Holts' burials, and then the Ogdens', which has been searched twice.
const long_list = "v1 p1 1760 d Job Lee\nv2 p1 b {"John s Wm Holt\n".repeat(61)}"
  + "John s Wm + Mary Ogden\np3 1766 Jas s Wm + Mary Ogden\nnil p1-3 twice Ogden"

test "a gap far down the list is shown, and in a narrow window the entry line stays where it is" {
  set_time_limit(120s)
  tab = open_tab("/")
  tab.resize(each(800, 1366), 768)
  load(tab, long_list)
  stop_mid_line(tab)
  line = tab.bounding_box("Entry")
  for (key, surname) in [("z", "Ogden"), ("t", "Holt"), ("z", "Ogden")] {
    press_with_alt(tab, key)
    (card, list) = (tab.bounding_box(css(chosen_card)), tab.bounding_box(css("#rechecks")))
    expect list.y - 1.0 <= card.y and card.y + card.height <= list.y + list.height
    expect tab.has_text(css(chosen_card), surname) and tab.bounding_box("Entry") == line
  }

  expect is_still_mid_line(tab)
}

test "the choice moves on when her surnames or another tab take the gap away" {
  set_time_limit(120s)
  (tab, other) = (open_at_holts(), open_tab("/"))
  enter(other, "nil p1-3 twice Holt")
  expect chosen_in_sight(tab) == "Ogden, 1760–1766"
  tab.press("alt+f")
  tab.type(css("dialog input"), "Binns Clegg")
  tab.press("enter")
  expect chosen_in_sight(tab) == "Binns, 1760–1766"
}

test "marking a gap that she has scrolled away from brings it back into sight" {
  set_time_limit(120s)
  tab = open_at_holts()
  press_with_alt(tab, "up up")
  expect chosen_in_sight(tab) is none
  tab.press("alt+o")
  expect chosen_in_sight(tab) == "Holt, 1760–1766"
  expect shown(tab, ".notice") == ["Marked v1 p1–3 as searched once for Wm & Mary Holt."]
}

test "striking out a search keeps it in sight, and doesn't change the choice" {
  set_time_limit(120s)
  tab = open_at_holts()
  enter(tab, "nil p1-3 twice Binns")
  press_with_alt(tab, "h y")
  expect tab.is_visible("9 gaps")
    and is_in_sight(tab, ".fruitless [aria-current=true]", "#rechecks")
  tab.press("alt+t")
  expect shown(tab, ".notice") == ["Marked v1 p1–3 as searched twice for Wm & Mary Holt."]
}

test "if restoring a search ends the chosen gap, the next one comes into sight in its place" {
  set_time_limit(120s)
  tab = open_at_holts()
  enter(tab, "nil p1-3 twice Ackroyd")
  press_with_alt(tab, "y g g")
  expect chosen_in_sight(tab) == "Ackroyd, 1760–1766"
  tab.press("alt+y")
  expect chosen_in_sight(tab) == "Binns, 1760–1766"
}
