// Works out what pressing Enter on a line would do.
import unicode
import ./heading { Heading, heading_of, is_at }
import ./line { Line }
import ./marks { Pages, Search, Times }
import ./mistyped
import ./moves { Move }
import ./notebook { Change, Notebook }
import ./place { PageNumber, Place, Volume, max_number }
import ./transcript { Entry }

// A line is never refused for its names, only for a heading that's wanting or might be misread.
pub table Refusal    | advice: Str {
  blank              | "Type an entry, and press Enter."
  no_volume          | "Which volume is this? Begin with its number, the page and the year: v1 p1 1753."
  no_page            | "Which page is this? Begin with its number: p1."
  no_year            | "Which year is this? Begin with it: 1753."
  stray_reference    | "Put v1 p14 1762 b first, each once and with no commas. Pages go from 1 to 9999."
  odd_word           | "That last word isn't a year or a register, such as 1762 or burials. For an entry, add the names, or a comma and a remark."
  bad_search         | "A fruitless search goes: nil v1 p12-15 twice any Holt. v1 and twice are optional."
  empty_correction   | "A correction needs some words. To be rid of an entry, strike it out."
  bad_move           | "A move goes: move 12-23 p15 1763. First comes one entry's number, or the first and the last."
  no_such_entry      | "There's no entry with that number. The transcript has them under “No.”"
  backward_move      | "Those numbers run backward. Put the lower one first."
  aimless_move       | "Where to? Add a volume, a page, a year or a register: v1 p15 1763 b."
  cluttered_move     | "After the numbers, put only where they go, such as v1 p15 1763 b, with no commas. Pages go from 1 to 9999."
  move_in_correction | "Cancel this correction before you move entries."
}

// `correcting` is the entry that the line is a new wording for.
pub fn interpret(notebook: Notebook, text: Str, correcting: Size? = none) -> Change fails Refusal {
  spec typed = line.split(text)
  spec is_search = correcting is none and text.trim_start().cut(' ').0.lower_ascii() == "nil"
  spec is_move = not is_search and is_move_line(typed)
  spec has_words = typed.date is not none or not typed.words.is_empty() or not typed.note.is_empty()
  spec has_stray = mistyped.unread_heading_part(typed) is not none
    or mistyped.is_heading_and_one_word(typed)
    or (correcting is none and has_stray_nil(typed))

  // What's kept is the very text that was typed.
  claim if succeeds and result is :add(kept, _) { kept == text and correcting is none }
  claim if succeeds and result is :correct(id, kept, _) { kept == text and correcting == id }

  // A line with words in it becomes an entry or a correction, unless it's a search or a move. No
  // line strikes, decides or undoes.
  claim if succeeds {
    match result {
      :add(_, _) | :correct(_, _, _) =>
        has_words and not is_search and not is_move and not has_stray
      :turn_to(_) => correcting is none and not has_words and not is_search
      :mark(:searched([_])) => is_search
      :move(it) => is_move
        and correcting is none
        and it.last < notebook.transcript.entries.size
        and it.to != Heading {}
      else => false
    }
  }

  // It's only refused for a misplaced reference or nil, for a heading with one other word, or for
  // want of a volume, a page or a year.
  claim if has_words and not is_search and not is_move {
    found = carry_forward(notebook, typed.heading)
    is_placed = found.volume is not none and found.page is not none and found.year is not none
    succeeds == (not has_stray and (is_placed or correcting is not none))
  }

  // An entry is filed where she said, or else at the place that carries forward.
  claim if succeeds and result is :add(_, place) {
    found = carry_forward(notebook, typed.heading)
    is_at(Heading { ..found, kind: found.kind else :baptism }, place)
  }

  claim if succeeds and result is :turn_to(to) { to == carry_forward(notebook, typed.heading) }

  // A correction stays where its entry was, apart from what it names and its entry's words didn't.
  claim if succeeds and result is :correct(id, _, place) {
    filed = notebook.transcript.entries[id].wording.place
    earlier = line.split(notebook.transcript.entries[id].wording.text)
    (had, has) = (earlier.heading, typed.heading)
    place.volume
        == (if has.volume == had.volume { filed.volume } else { has.volume else filed.volume })
      and place.page == (if has.page == had.page { filed.page } else { has.page else filed.page })
      and place.year == (if has.year == had.year { filed.year } else { has.year else filed.year })
      and place.kind
        == (if typed.kind_word == earlier.kind_word {
          filed.kind
        } else {
          has.kind else filed.kind
        })
  }

  (first_word, rest) = text.trim_start().cut(' ')
  if correcting is none and first_word.lower_ascii() == "nil" {
    search = read_search(rest else "", notebook.position.volume) else fail Refusal.bad_search
    return :mark(:searched([search]))
  }

  parts = line.split(text)
  if is_move_line(parts) {
    if correcting is not none { fail Refusal.move_in_correction }
    return :move(read_move(text, notebook.transcript.entries.size))
  }

  if correcting is none and has_stray_nil(parts) { fail Refusal.bad_search }
  if mistyped.unread_heading_part(parts) is not none { fail Refusal.stray_reference }
  if mistyped.is_heading_and_one_word(parts) { fail Refusal.odd_word }
  if correcting is some(id) {
    if parts.is_only_heading() { fail Refusal.empty_correction }

    // A moved entry's words may still begin with its old heading, which mustn't take it back.
    was = notebook.transcript.entries[id].wording
    named = parts.changes_from(line.split(was.text))
    return :correct(id, text, complete(named.over(heading_of(was.place))))
  }

  position = carry_forward(notebook, parts.heading)
  if not parts.is_only_heading() { return :add(text, complete(position)) }
  if parts.heading == Heading {} { fail Refusal.blank }
  :turn_to(position)
}

// Whatever a heading leaves out stays as it was, unless it turns to a part of the registers that
// has been transcribed. Then it picks up from the last entry there.
pub fn carry_forward(notebook: Notebook, typed: Heading) -> Heading {
  spec was = notebook.position
  spec is_turning = typed.volume is not none or typed.page is not none

  // What she types always wins.
  claim result.volume == (typed.volume else was.volume)
  claim if typed.page is not none { result.page == typed.page }
  claim if typed.year is not none { result.year == typed.year }
  claim if typed.kind is not none { result.kind == typed.kind }

  // Until she names a volume or a page, the rest stays as it was.
  claim if not is_turning { result.page == was.page and has_dating(result, typed, was) }

  // A volume alone goes to its last transcribed page, unless it's already open at a later one.
  claim if typed.volume is some(named) and typed.page is none {
    open_page = if (was.volume else named) == named { was.page } else { none }
    last_page = last_place(notebook, named, max_number)?.page
    (result.page else 0) == max(open_page else 0, last_page else 0)
  }

  // The year and the register come from whichever is nearer before the new page: the page that's
  // open, or one with an entry. If another volume has neither, its first entry gives the register.
  claim if is_turning and result.volume is some(named) {
    turned_to = typed.page else max_number
    is_open_before = (was.volume else named) == named and (was.page else 0) <= turned_to
    open_page = if is_open_before { was.page else 0 } else { 0 }
    match last_place(notebook, named, turned_to) {
      some(last) if last.page > open_page => has_dating(result, typed, heading_of(last))
      none if (was.volume else named) != named and first_place(notebook, named) is some(first) =>
        has_dating(result, typed, Heading { ..was, kind: first.kind })
      else => has_dating(result, typed, was)
    }
  }

  now = notebook.position
  if not typed.has_reference() { return typed.over(now) }

  volume = typed.volume else now.volume else return typed.over(now)
  page = typed.page else max_number
  is_open = (now.volume else volume) == volume
  nearest = last_place(notebook, volume, page) else {
    if is_open { return typed.over(now) }
    kind = first_place(notebook, volume)?.kind else now.kind
    return typed.over(Heading { ..now, page: none, kind })
  }

  is_reading_on = is_open and now.page is some(open) and nearest.page <= open <= page
  typed.over(if is_reading_on { now } else { heading_of(nearest) })
}

spec fn has_dating(heading: Heading, typed: Heading, source: Heading) -> Bool {
  heading.year == (typed.year else source.year) and heading.kind == (typed.kind else source.kind)
}

// The entry's page, or 0 if it's struck out or isn't in this part of the volume.
spec fn page_within(entry: Entry, volume: Volume, up_to: PageNumber) -> Int {
  place = entry.wording.place
  if not entry.is_struck and place.volume == volume and place.page <= up_to {
    place.page
  } else {
    0
  }
}

// The place of the newest entry on the last transcribed page.
fn last_place(notebook: Notebook, volume: Volume, up_to: PageNumber) -> Place? {
  spec entries = notebook.transcript.entries
  claim every it in entries { page_within(it, volume, up_to) <= (result?.page else 0) }
  claim if result is some(found) {
    entries.last_where(it => page_within(it, volume, up_to) == found.page)?.wording.place == found
  }

  var last: Place? = none
  for entry in notebook.transcript.entries {
    place = entry.wording.place
    if not entry.is_struck
        and place.volume == volume
        and (last?.page else 1) <= place.page <= up_to {
      last = place
    }
  }

  last
}

// The place of the oldest entry on the first transcribed page.
fn first_place(notebook: Notebook, volume: Volume) -> Place? {
  spec entries = notebook.transcript.entries
  claim every it in entries {
    page = page_within(it, volume, max_number)
    page == 0 or (result is some(found) and found.page <= page)
  }

  claim if result is some(found) {
    entries.first_where(it => page_within(it, volume, max_number) == found.page)?.wording.place
      == found
  }

  var first: Place? = none
  for entry in notebook.transcript.entries {
    place = entry.wording.place
    if entry.is_struck or place.volume != volume { continue }
    if place.page < (first?.page else max_number + 1) { first = place }
  }

  first
}

fn complete(heading: Heading) -> Place {
  Place {
    volume: heading.volume else fail Refusal.no_volume,
    page: heading.page else fail Refusal.no_page,
    year: heading.year else fail Refusal.no_year,
    kind: heading.kind else :baptism,
  }
}

// Reads "v2 p12-15 twice any Hartley", in which the volume and the "twice" may be left out.
fn read_search(text: Str, open_volume: Volume?) -> Search? {
  (first, after_first) = next_word(text)
  named_volume = line.numbered(first, "v")
  (range, after_range) = if named_volume is none {
    (first, after_first)
  } else {
    next_word(after_first)
  }

  pages = try read_pages(range, try (named_volume else open_volume))

  (word, after_word) = next_word(after_range)
  search = match read_times(word) {
    some(times) => Search { pages, times, sought: after_word }
    none => Search { pages, times: :once, sought: after_range }
  }

  if has_unread_part(search.sought) { none } else { search }
}

fn read_times(word: Str) -> Times? {
  Times.from_name(word.lower_ascii().trim_end_chars(ascii_set(",;:.")))
}

// Whether what she sought has the end of a range, another page or volume, or a "twice".
fn has_unread_part(sought: Str) -> Bool {
  parts = line.split(sought)
  squeezed = sought.replace("–", "-").replace(" ", "")
  squeezed.bytes is ['-', '0'..='9', ..] | ['t', 'o', '0'..='9', ..]
    or parts.heading.has_reference()
    or mistyped.unread_heading_part(parts) == :volume_or_page
    or parts.words.any(word => read_times(word) == :twice)
}

// Whether it's a search such as "p4 nil", which would otherwise be taken for an entry.
fn has_stray_nil(parts: Line) -> Bool {
  at = parts.words.find_where(word => word.lower_ascii() == "nil") else return false
  has_day = parts.date is some(date) and not date.is_month_alone
  not has_day and (at == 0 or parts.heading.has_reference())
}

fn next_word(text: Str) -> (Str, Str) {
  (word, rest) = unicode.trim(text).cut(' ')
  (word, unicode.trim(rest else ""))
}

fn read_pages(word: Str, volume: Volume) -> Pages? {
  plain = word.replace("–", "-")
  (from, to) = plain.cut('-')
  first = try line.numbered(from, "p")
  last = if to is some(number) { try line.numbered(number.trim_prefix("p"), "") } else { first }
  if first <= last { Pages { volume, first, last } } else { none }
}

// This includes a mistyped one, such as "move5-7 1766" or "p3 move 5-7", which would otherwise be
// taken for an entry.
fn is_move_line(parts: Line) -> Bool {
  words = parts.words.join(" ").lower_ascii()
  rest = words.strip_prefix("move") else return false
  has_number = rest.trim_start().bytes is ['0'..='9', ..]
  opens_line = parts.heading == Heading {} and rest.bytes is [] | [' ' | ':' | '.' | '-', ..]
  parts.date is none and (has_number or opens_line)
}

// Reads "move 12-23 p15 1763", in a transcript of `count` entries.
fn read_move(text: Str, count: Size) -> Move {
  words = unicode.words(text).map(word => word.replace("–", "-"))
  [verb, numbers, ..] = words else fail Refusal.bad_move
  if verb.lower_ascii() != "move" { fail Refusal.bad_move }

  (from, to) = numbers.cut('-')
  (first, last) = (read_id(from, count), read_id(to else from, count))
  if last < first { fail Refusal.backward_move }

  target = line.split(words[2..].join(" "))
  if not target.is_only_heading() or text.has(',') or text.has(';') { fail Refusal.cluttered_move }
  if target.heading == Heading {} { fail Refusal.aimless_move }
  Move { first, last, to: target.heading }
}

fn read_id(number: Str, count: Size) -> Size {
  n = number.parse_digits(10) else fail Refusal.bad_move
  if 1 <= n <= count { n - 1 } else { fail Refusal.no_such_entry }
}
