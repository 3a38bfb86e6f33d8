// The match that's being asked about, and making and undoing marks.
import ../rules/marks { Mark, Verdict }
import ./browsing
import ./desk
import ./gap_choice
import ./store

live matches = store.survey.matches

// How far she has stepped through the matches. A new entry takes her back to the newest.
var stepped_to = 0

pub live index: Size? = match browsing.selected {
  some(id) => @matches.find_where(it => it.members.has(id))
  none => Size.of(min(@stepped_to, @matches.size - 1))
}

pub live asked = @matches.get(@index else -1)

// A decision about the current entry itself comes before one that names it as a family's first.
pub live last_decision = {
  decisions = store.open.decisions()
  decisions.last_where(it => browsing.current == it.entry)
    else decisions.last_where(it => browsing.current == it.anchor)
}

pub fn show_newest() { @stepped_to = 0 }

pub fn step(direction: Int) {
  if @matches.is_empty() or desk.correcting is not none { return }
  @stepped_to = if @index is some(at) { (at + direction).floor_mod(@matches.size) } else { 0 }
  browsing.reset()
}

pub fn decide(verdict: Verdict) {
  it = @asked else return desk.say("There's no match to decide here.")
  mark = it.decided(verdict)
  store.apply(:mark(mark))
  desk.say("{mark.summary()}.")
}

pub fn undo_last() { undo(store.open.marks.last()) }

pub fn undo_for_entry() { undo(@last_decision.map(it => Mark.decided(it))) }

fn undo(take found: Mark?) {
  mark = found else return desk.say("There's nothing to undo.")
  if mark is :searched(_) { gap_choice.undo_search(mark) } else { store.apply(:unmark(mark)) }
  desk.say("Undone: {mark.summary()}.")
  if mark is :decided(decision) {
    @stepped_to = @matches.find_where(it => it.entry == decision.entry) else @stepped_to
  }
}
