// What the two lists in "Recheck now" share: which of them is showing, the gaps that they're made
// from, and the box that they scroll in.
import browser
import storage
import ../rules/scope
import ../rules/shortlist { Shortlist }
import ./desk
import ./store

pub table Listing | notice: Str           | switch_label: Str {
  by_gap          | "Rechecking by gap."  | "By page"
  by_page         | "Rechecking by page." | "By gap"
}

live is_by_page = storage.slot("by-page", false, shows_notice: false)

pub live showing: Listing = if @is_by_page.value { :by_page } else { :by_gap }

pub live shown = Shortlist(store.survey, store.open.surnames)
pub live open = @shown.open

pub fn switch() {
  @is_by_page.set(not @is_by_page.value)
  desk.say(@showing.notice)
  Window.scroll("rechecks", 0, 0)
}

// It goes by most of the box's height, so that no gap is passed over unread.
pub fn scroll(direction: Int) {
  box = document.get_element_by_id("rechecks") else panic("the column is always drawn")
  before = box.scroll_top
  box.scroll_by(top: direction * box.client_height * 3 / 4)
  Window.scroll_into_view("rechecks")
  side = if direction > 0 { "below" } else { "above" }
  desk.say(if box.scroll_top == before { "There's no more {side}." } else { "" })
}

pub fn narrow(text: Str) {
  surnames = scope.surnames_in(text)
  store.apply(:narrow(surnames))
  desk.say(if surnames.is_empty() { "Showing every gap." } else { "Showing only your surnames." })
}

pub fn say_none_left() { desk.say("There are no pages to recheck.") }
