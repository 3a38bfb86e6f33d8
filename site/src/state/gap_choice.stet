// Rechecking by gap: the gap that's chosen, and marking its pages as searched.
import ../rules/by_gap
import ../rules/gaps { Gap }
import ../rules/marks { Mark, Times }
import ./desk
import ./lists
import ./store

// The chosen gap and those after it. Typing can move it up or down the list, or end it.
var onward: List<Gap> = []

pub live index = by_gap.chosen_index(lists.open, @onward)
pub live current = lists.open.get(@index)

pub fn choose(at: Size) { @onward = lists.open[at..].map(it => it.gap) }

pub fn reset() { @onward = [] }

// A new gap mustn't take the place of the one whose pages she's turning.
task hold_current {
  restart on lists.open

  choose(@index)
}

// In a narrow window, this takes the entry line out of sight, so only a key or a click does it.
pub fn choose_next() {
  if lists.open.is_empty() { return lists.say_none_left() }
  choose((@index + 1) % lists.open.size)
  Window.reveal_row("rechecks", "{@index}")
}

pub fn mark_searched(times: Times) {
  recheck = copy (@current else return lists.say_none_left())
  mark = recheck.searched(times)
  store.apply(:mark(mark))
  desk.say("{mark.summary()} for {recheck.gap.parents.title()}.")
}

pub fn undo_search(mark: Mark) {
  before = lists.open.map(it => it.gap)
  store.apply(:unmark(mark))
  if by_gap.first_returned(lists.open, before) is some(at) { choose(at) }
}
