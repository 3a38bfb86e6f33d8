// Passes each command on to the list that's showing.
import ../rules/marks { Times }
import ./desk
import ./gap_choice
import ./lists
import ./page_choice

// The chosen page, or the first that the chosen gap still lists.
pub live page_to_open = match lists.showing {
  :by_gap => gap_choice.current?.open.first().map(it => it.first_page())
  :by_page => page_choice.current
}

pub fn choose_next() {
  match lists.showing {
    :by_gap => gap_choice.choose_next()
    :by_page => page_choice.step(1)
  }
}

pub fn choose_previous_page() {
  match lists.showing {
    :by_gap => say_no_pages()
    :by_page => page_choice.step(-1)
  }
}

pub fn choose_busiest_page() {
  match lists.showing {
    :by_gap => say_no_pages()
    :by_page => page_choice.choose_busiest()
  }
}

fn say_no_pages() {
  desk.say("There's no page to choose while you recheck by gap.")
}

pub fn mark_searched(times: Times) {
  match lists.showing {
    :by_gap => gap_choice.mark_searched(times)
    :by_page => page_choice.mark_searched(times)
  }
}

pub fn reset() {
  page_choice.reset()
  gap_choice.reset()
}
