// Rechecking by page: the page that's chosen, and marking it as searched. Choosing one never
// changes where entries go.
import storage
import ../rules/by_page
import ../rules/marks { Times }
import ../rules/place { PageId }
import ./desk
import ./lists
import ./store

pub live stops = by_page.stops(lists.open)

// It's still the page that's open on her desk after a reload.
live chosen = storage.slot<PageId?>("page", none, area: :tab, shows_notice: false)

live index = by_page.chosen_index(@stops, @chosen.value)
pub live current = @stops.get(@index)?.at
pub live gaps = if @current is some(at) { by_page.gaps_on(at, lists.open) } else { [] }

pub fn reset() { @chosen.set(none) }

// A page that comes into the list mustn't take the place of the one that she's reading.
task hold_current {
  run while lists.showing == :by_page
  restart on @current, @chosen.value

  if @chosen.value != @current { @chosen.set(@current) }
}

// In a narrow window, this takes the entry line out of sight, so only a key or a click does it.
pub fn choose(at: Size) {
  stop = copy @stops[at]
  @chosen.set(stop.at)
  desk.say("Chose {stop.at.reference()}, with {stop.gaps.with_noun("gap", "gaps")}.")
  Window.scroll("rechecks", 0, 0)
  Window.scroll_into_view("rechecks")
}

pub fn step(direction: Int) {
  if @stops.is_empty() { return lists.say_none_left() }
  if @stops is [only] {
    return desk.say("{only.at.reference()} is the only page to recheck.")
  }

  choose((@index + direction).floor_mod(@stops.size))
}

pub fn choose_busiest() {
  choose(by_page.busiest(@stops) else return lists.say_none_left())
}

pub fn mark_searched(times: Times) {
  at = @current else return lists.say_none_left()
  mark = by_page.searched(at, @gaps, times)
  store.apply(:mark(mark))
  desk.say("{mark.summary()}.")
}
