// The line that's being typed, which is a new entry or a correction.
import json { Json }
import storage
import ../rules/lapses
import ../rules/preview
import ../rules/records { number }
import ../rules/typing
import ./browsing
import ./deciding
import ./rechecking
import ./searching
import ./store

data Draft { text: Text = "", correcting: Size? = none }
Draft is Json

// A half-typed line outlasts a reload.
live draft = storage.slot("line", Draft {}, area: :tab, shows_notice: false)

pub live text = @draft.value.text

pub live correcting = store.existing(@draft.value.correcting)

pub live reading = if @text.is_blank() and @correcting is none and browsing.selected is some(id) {
  preview.of_selected(store.open, store.survey.records[id])
} else {
  preview.of(store.open, store.survey, @text, @correcting)
}

// What the last key did.
pub var notice = ""

pub fn say(message: Str) { @notice = message }

pub fn focus() { Window.focus("line") }

pub fn set_text(typed: Str) { @draft.set(Draft { text: typed, correcting: @correcting }) }

pub fn enter() {
  if @text.is_blank() and @correcting is none and browsing.selected is not none {
    return begin_correction()
  }

  change = typing.interpret(store.open, @text, @correcting) catch refusal {
    if refusal != :blank { say("Not entered. {refusal.advice}") }
    return
  }

  // A move's entries are counted first, since afterward they're all there already.
  moving = if change is :move(it) { store.open.transcript.count_moving(it) } else { 0 }
  lapsed = store.apply(change)
  @draft.set(Draft {})
  browsing.reset()
  deciding.show_newest()
  match change {
    :add(_, place) => say("Added {number(store.entries.size - 1)} on {place.reference()}.")
    :correct(id, _, place) => say("Saved {number(id)} on {place.reference()}.")
    :move(it) => say(it.sentence("Moved", moving))
    :mark(mark) => say("{mark.summary()}.")
    else => say("")
  }

  if lapses.notice(lapsed) is some(sentence) { say("{@notice} {sentence}") }
}

pub fn begin_correction() {
  id = browsing.current else return
  if not @text.is_blank() {
    return say("Enter or clear this line before you correct another.")
  }

  @draft.set(Draft { text: store.entries[id].wording.text, correcting: id })
  say("")
  focus()
}

pub fn point_at(id: Size) {
  browsing.select(id)
  focus()
}

pub fn toggle_struck() {
  id = browsing.current else return
  is_struck = not store.entries[id].is_struck
  store.apply(:strike(id, is_struck))
  say(
    if is_struck {
      "Struck out {number(id)}. The same key restores it."
    } else {
      "Restored {number(id)}."
    }
  )
}

pub fn return_to_line() {
  browsing.reset()
  searching.reset()
  focus()
}

// A new line that's half typed is never given up.
pub fn give_up_correction() {
  if @correcting is not none { @draft.set(Draft {}) }
  return_to_line()
}

pub fn open_parish(at: Size) {
  give_up_correction()
  deciding.show_newest()
  rechecking.reset()
  store.open_parish(at)
  say("")
}
