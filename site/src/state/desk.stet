// The line that's being typed.
import storage
import ../rules/preview
import ../rules/records
import ../rules/typing
import ./store

pub const line_id = "line"

// A half-typed line outlasts a reload.
live draft = storage.slot("line", "", area: :tab, shows_notice: false)

pub live text = @draft.value
pub live reading = preview.of(store.open, store.all_records, @text, none)

// What the last key did.
pub var notice = ""

pub fn say(message: Str) { @notice = message }

pub fn set_text(typed: Str) { @draft.set(typed) }

pub fn enter() {
  change = typing.interpret(store.open, @text) catch refusal {
    if refusal != :blank { say("Not entered. {refusal.advice}") }
    return
  }

  store.apply(change)
  set_text("")
  match change {
    :add(_, place) => say("Added {records.number(store.entries.size - 1)} on {place.reference()}.")
    :mark(_) => say("Noted a fruitless search.")
    else => say("")
  }
}
