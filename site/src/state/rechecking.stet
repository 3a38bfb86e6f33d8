// The gap that's being looked into, and marking its pages as searched.
import browser
import ../rules/by_gap
import ../rules/gaps { Gap }
import ../rules/marks { Mark, Times }
import ../rules/scope
import ../rules/shortlist { Shortlist }
import ./desk
import ./store

pub live shown = Shortlist(store.survey, store.open.surnames)
pub live open = @shown.open

// The chosen gap and those after it. Typing can move it up or down the list, or end it.
var onward: List<Gap> = []

pub live position = by_gap.position(@open, @onward)
pub live current = @open.get(@position)

pub fn choose(at: Size) { @onward = @open[at..].map(it => it.gap) }

pub fn reset() { @onward = [] }

// A new gap mustn't take the place of the one whose pages she's turning.
task hold_current {
  restart on @open

  choose(@position)
}

// In a narrow window, this takes the entry line out of sight, so only a key or a click does it.
pub fn choose_next() {
  if @open.is_empty() { return say_none_left() }
  choose((@position + 1) % @open.size)
  Window.reveal_row("errands", "{@position}")
}

// It goes by most of the box's height, so that no gap is passed over unread.
pub fn scroll(direction: Int) {
  box = document.get_element_by_id("errands") else panic("the column is always drawn")
  before = box.scroll_top
  box.scroll_by(top: direction * box.client_height * 3 / 4)
  Window.scroll_into_view("errands")
  side = if direction > 0 { "below" } else { "above" }
  desk.say(if box.scroll_top == before { "There's no more {side}." } else { "" })
}

pub fn narrow(text: Str) {
  surnames = scope.surnames_in(text)
  store.apply(:narrow(surnames))
  desk.say(if surnames.is_empty() { "Showing every gap." } else { "Showing only your surnames." })
}

pub fn say_none_left() { desk.say("There are no pages to recheck.") }

pub fn mark_searched(times: Times) {
  recheck = copy (@current else return say_none_left())
  mark = recheck.searched(times)
  store.apply(:mark(mark))
  desk.say("{mark.summary()} for {recheck.gap.parents.title()}.")
}

pub fn undo_search(mark: Mark) {
  before = @open.map(it => it.gap)
  store.apply(:unmark(mark))
  if by_gap.first_returned(@open, before) is some(at) { choose(at) }
}
