// Everything that a key can do. The buttons run the same commands, so none of them needs a mouse.
import widgets/shortcuts
import ./browsing
import ./deciding
import ./desk
import ./lists
import ./rechecking
import ./searching
import ./turning

pub table Command | keys: Str   | label: Str {
  accept          | "alt+a"     | "Accept the match"
  reject          | "alt+r"     | "Reject the match"
  next_match      | "alt+j"     | "Show the next match"
  previous_match  | "alt+k"     | "Show the match before"
  undo            | "alt+z"     | "Undo the last match or search"
  undo_match      | "alt+m"     | "Undo the entry's match"
  switch_list     | "alt+v"     | "Recheck by page, or by gap"
  next_recheck    | "alt+g"     | "Go to the next gap, or the next page"
  previous_page   | "alt+b"     | "Choose the page before"
  busiest_page    | "alt+q"     | "Choose the page with most gaps"
  scroll_down     | "alt+down"  | "Scroll the rechecks down"
  scroll_up       | "alt+up"    | "Scroll the rechecks up"
  searched_once   | "alt+o"     | "Mark the gap or the page as searched once"
  searched_twice  | "alt+t"     | "Mark the gap or the page as searched twice"
  turn_there      | "alt+enter" | "Turn the entry line to the chosen page"
  go_back         | "alt+d"     | "Return to where I left off"
  surnames        | "alt+f"     | "Give my surnames, to see only their gaps"
  search_above    | "alt+h"     | "Pick the search above"
  search_below    | "alt+l"     | "Pick the search below"
  strike_search   | "alt+y"     | "Strike out the search, or restore it"
  entry_above     | "up"        | "Select the entry above"
  entry_below     | "down"      | "Select the entry below"
  correct         | "alt+c"     | "Correct the entry"
  strike          | "alt+x"     | "Strike out the entry, or restore it"
  find            | "alt+s"     | "Find in the transcript"
  export_text     | "alt+w"     | "Export as text"
  parishes        | "alt+p"     | "Open or start a parish"
  closing_time    | ""          | "Set the closing time"
  palette         | "mod+k"     | "Run a command by its name"
  help            | "f1"        | "Show the shorthand and the keys"
  back            | "escape"    | "Go back to typing"
  // The earlier command gets the key, so Escape only runs this from the entry line's own handler.
  give_up         | "escape"    | "Give up the correction"
}

pub live listed =
  Command.all.map(it => shortcuts.Command { id: it, label: it.label, keys: it.keys })

pub type Sheet = export_text | parishes | surnames | palette | help

// The dialog that's open. Only a command opens one, so none can interrupt her typing.
pub var sheet: Sheet? = none

pub fn close_sheet() {
  @sheet = none
  desk.focus()
}

var listener = shortcuts.Listener(alt_in_fields: true)

pub fn press(key: KeyEvent) {
  // The arrows belong to the entry line and Find, which listen for them. Elsewhere they scroll,
  // and only need to be heard with Alt.
  if key.key is "ArrowUp" | "ArrowDown" and not key.alt { return }

  // A key that's held down mustn't go on to act on something that hasn't been read.
  if @listener.press(key, @listed) is some(command) and not key.repeat { run(command) }
}

pub fn run(command: Command) {
  match command {
    :accept => deciding.decide(:accepted)
    :reject => deciding.decide(:rejected)
    :next_match => deciding.step(1)
    :previous_match => deciding.step(-1)
    :undo => deciding.undo_last()
    :undo_match => deciding.undo_for_entry()
    :switch_list => lists.switch()
    :next_recheck => rechecking.choose_next()
    :previous_page => rechecking.choose_previous_page()
    :busiest_page => rechecking.choose_busiest_page()
    :scroll_down => lists.scroll(1)
    :scroll_up => lists.scroll(-1)
    :searched_once => rechecking.mark_searched(:once)
    :searched_twice => rechecking.mark_searched(:twice)
    :turn_there => turning.turn_there()
    :go_back => turning.go_back()
    :surnames => @sheet = :surnames
    :search_above => searching.step(-1)
    :search_below => searching.step(1)
    :strike_search => searching.toggle_struck()
    :entry_above => browsing.step(-1)
    :entry_below => browsing.step(1)
    :correct => desk.begin_correction()
    :strike => desk.toggle_struck()
    :find => Window.focus_match(".find input", 0)
    :export_text => @sheet = :export_text
    :parishes if desk.text.is_blank() => @sheet = :parishes
    :parishes => desk.say("Enter or clear this line before you change parish.")
    :closing_time => Window.focus("closing")
    :palette => @sheet = :palette
    :help => @sheet = :help
    :back => desk.return_to_line()
    :give_up => desk.give_up_correction()
  }
}
