// The fruitless search that's picked, and striking it out. Picking never moves the cursor.
import ./desk
import ./store

live searches = store.survey.searches

var chosen: Size? = none

pub live picked = if @chosen is some(at) and at < @searches.size { @chosen } else { none }

// The search that the key strikes out: the picked one, or else the newest.
live current = @picked else Size.of(@searches.size - 1)

pub fn reset() { @chosen = none }

task follow_newest {
  restart on @searches.size

  reset()
}

pub fn pick(at: Size) {
  @chosen = at
  search = @searches[at]
  desk.say("Picked {search.brief()}{if search.is_struck { ", struck out" } else { "" }}.")
  Window.scroll_into_view("search-{at}")
}

// The first press picks the newest.
pub fn step(direction: Int) {
  at = @current else return desk.say("There's no search to pick.")
  pick(if @picked is none { at } else { (at + direction).floor_mod(@searches.size) })
}

pub fn toggle_struck() {
  at = @current else return desk.say("There's no search to strike out.")
  pick(at)
  (brief, is_struck) = (@searches[at].brief(), not @searches[at].is_struck)
  store.apply(:strike_search(store.open.search_ids()[at], is_struck))
  desk.say(
    if is_struck { "Struck out {brief}. The same key restores it." } else { "Restored {brief}." }
  )
}
