// Turning the entry line to the page that's being rechecked, and back to where she left off.
import ../rules/by_page
import ./desk
import ./lists
import ./rechecking
import ./store

pub fn turn_there() {
  at = rechecking.page_to_open else return lists.say_none_left()
  store.apply(:visit(by_page.heading_at(at, lists.open, store.open)))
  arrive("Turned to")
}

pub fn go_back() {
  if store.open.left_off is none { return desk.say("There's nowhere to return to.") }
  store.apply(:go_back)
  arrive("Returned to")
}

fn arrive(how: Str) {
  aside = if desk.correcting is none { "" } else { " This correction stays on its own page." }
  desk.say("{how} {store.open.position.summary()}.{aside}")
  desk.focus()
}
