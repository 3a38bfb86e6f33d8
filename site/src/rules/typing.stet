// Works out what pressing Enter on a line would do.
import unicode
import ./line { Heading }
import ./marks { Pages, Search, Times }
import ./notebook { Change, Notebook, heading_of }
import ./place { PageNumber, Place, Volume, max_number }

// A line is never refused for its names, only for want of a page reference.
pub table Refusal  | advice: Str {
  blank            | "Type an entry, and press Enter."
  no_volume        | "Which volume is this? Begin with its number, the page and the year: v1 p1 1753."
  no_page          | "Which page is this? Begin with its number: p1."
  no_year          | "Which year is this? Begin with it: 1753."
  stray_reference  | "A volume or a page goes before the names, once, as a number from 1 to 9999."
  bad_search       | "Note a fruitless search as: nil p12-15 what you looked for."
  empty_correction | "A correction needs some words. To be rid of an entry, strike it out."
}

// `correcting` is the entry that the line is a new wording for.
pub fn interpret(notebook: Notebook, text: Str, correcting: Size? = none) -> Change fails Refusal {
  // What's kept is the very text that was typed.
  claim if succeeds and result is :add(kept, _) { kept == text and correcting is none }
  claim if succeeds and result is :correct(id, kept, _) { kept == text and correcting == id }

  (first_word, rest) = text.trim_start().cut(' ')
  if correcting is none and first_word.lower_ascii() == "nil" {
    search = read_search(rest else "", notebook.position.volume) else fail Refusal.bad_search
    return :mark(:searched([search]))
  }

  parts = line.split(text)
  if parts.stray_reference() is not none { fail Refusal.stray_reference }
  if correcting is some(id) {
    if parts.is_only_heading() { fail Refusal.empty_correction }
    was = heading_of(notebook.transcript.entries[id].wording.place)
    return :correct(id, text, complete(overlay(parts.heading, was)))
  }

  position = carry_forward(notebook, parts.heading)
  if not parts.is_only_heading() { return :add(text, complete(position)) }
  if parts.heading == Heading {} { fail Refusal.blank }
  :turn_to(position)
}

// Whatever a heading leaves out stays as it was, unless it turns to a part of the registers that
// has been transcribed. Then it picks up from the last entry there.
pub fn carry_forward(notebook: Notebook, typed: Heading) -> Heading {
  now = notebook.position
  if typed.volume is none and typed.page is none { return overlay(typed, now) }

  volume = typed.volume else now.volume else return overlay(typed, now)
  page = typed.page else max_number
  page_now = if (now.volume else volume) == volume { now.page } else { none }
  nearest =
    last_place(notebook, volume, page) else return overlay(typed, Heading { ..now, page: page_now })

  is_reading_on = page_now is some(open) and nearest.page <= open <= page
  overlay(typed, if is_reading_on { now } else { heading_of(nearest) })
}

fn last_place(notebook: Notebook, volume: Volume, up_to: PageNumber) -> Place? {
  var last: Place? = none
  for entry in notebook.transcript.entries {
    place = entry.wording.place
    if not entry.is_struck
        and place.volume == volume
        and (last?.page else 1) <= place.page <= up_to {
      last = place
    }
  }

  last
}

fn overlay(typed: Heading, was: Heading) -> Heading {
  Heading {
    volume: typed.volume else was.volume,
    page: typed.page else was.page,
    year: typed.year else was.year,
    kind: typed.kind else was.kind,
  }
}

fn complete(heading: Heading) -> Place {
  Place {
    volume: heading.volume else fail Refusal.no_volume,
    page: heading.page else fail Refusal.no_page,
    year: heading.year else fail Refusal.no_year,
    kind: heading.kind else :baptism,
  }
}

// Reads "v2 p12-15 twice any Hartley", in which the volume and the "twice" may be left out.
fn read_search(text: Str, open_volume: Volume?) -> Search? {
  (first, after_first) = next_word(text)
  named_volume = line.numbered(first, "v")
  (range, after_range) = if named_volume is none {
    (first, after_first)
  } else {
    next_word(after_first)
  }

  pages = try read_pages(range, try (named_volume else open_volume))

  (word, after_word) = next_word(after_range)
  match Times.from_name(word.lower_ascii().trim_end_chars(ascii_set(",;:"))) {
    some(times) => Search { pages, times, sought: after_word }
    none => Search { pages, times: :once, sought: after_range }
  }
}

fn next_word(text: Str) -> (Str, Str) {
  (word, rest) = unicode.trim(text).cut(' ')
  (word, unicode.trim(rest else ""))
}

fn read_pages(word: Str, volume: Volume) -> Pages? {
  plain = word.replace("–", "-")
  (from, to) = plain.cut('-')
  first = try line.numbered(from, "p")
  last = if to is some(number) { try line.numbered(number.trim_prefix("p"), "") } else { first }
  if first <= last { Pages { volume, first, last } } else { none }
}

// A notebook in which each of these lines has been entered.
pub fn notebook_of(parish: Str, lines: Str) -> Notebook {
  var notebook = Notebook(parish)
  for text in lines.lines() {
    if not text.is_blank() { notebook.apply(interpret(notebook, text)) }
  }

  notebook
}
