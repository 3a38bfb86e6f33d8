// Turning the entry line to the page that's being rechecked, and back to where she left off.
import ../rules/by_page
import ../rules/place { PageId }
import ./desk
import ./paging
import ./rechecking
import ./store

live target = if paging.is_by_page {
  paging.current
} else {
  rechecking.current?.open.first().map(it => PageId { volume: it.volume, page: it.first })
}

pub fn turn_there() {
  at = @target else return rechecking.say_none_left()
  store.apply(:visit(by_page.heading_at(at, rechecking.open, store.open)))
  arrive("Turned to")
}

pub fn go_back() {
  if store.open.left_off is none { return desk.say("There's nowhere to return to.") }
  store.apply(:go_back)
  arrive("Returned to")
}

fn arrive(how: Str) {
  aside = if desk.correcting is none { "" } else { " This correction stays on its own page." }
  desk.say("{how} {store.open.position.summary()}.{aside}")
  desk.focus()
}
