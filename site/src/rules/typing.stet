// Works out what pressing Enter on a line would do.
import ./carry { carry_forward }
import ./heading { Heading, heading_of, is_at }
import ./line
import ./mistyped
import ./move_line
import ./nil_line
import ./notebook { Change, Notebook }
import ./place { Place }
import ./refusal { Refusal }

// `correcting` is the entry that the line is a new wording for.
pub fn interpret(notebook: Notebook, text: Str, correcting: Size? = none) -> Change fails Refusal {
  spec typed = line.split(text)
  spec is_search = correcting is none and text.trim_start().cut(' ').0.lower_ascii() == "nil"
  spec is_move = not is_search and move_line.is_one(typed)
  spec has_words = typed.date is not none or not typed.words.is_empty() or not typed.note.is_empty()
  spec has_stray = mistyped.unread_heading_part(typed) is not none
    or mistyped.is_heading_and_one_word(typed)
    or (correcting is none and nil_line.is_out_of_order(typed))

  // What's kept is the very text that was typed.
  claim if succeeds and result is :add(kept, _) { kept == text and correcting is none }
  claim if succeeds and result is :correct(id, kept, _) { kept == text and correcting == id }

  // A line with words in it becomes an entry or a correction, unless it's a search or a move. No
  // line strikes, decides or undoes.
  claim if succeeds {
    match result {
      :add(_, _) | :correct(_, _, _) =>
        has_words and not is_search and not is_move and not has_stray
      :turn_to(_) => correcting is none and not has_words and not is_search
      :mark(:searched([_])) => is_search
      :move(it) => is_move
        and correcting is none
        and it.last < notebook.transcript.entries.size
        and it.to != Heading {}
      else => false
    }
  }

  // It's only refused for a misplaced reference or nil, for a heading with one other word, or for
  // want of a volume, a page or a year.
  claim if has_words and not is_search and not is_move {
    found = carry_forward(notebook, typed.heading)
    is_placed = found.volume is not none and found.page is not none and found.year is not none
    succeeds == (not has_stray and (is_placed or correcting is not none))
  }

  // An entry is filed where she said, or else at the place that carries forward.
  claim if succeeds and result is :add(_, place) {
    found = carry_forward(notebook, typed.heading)
    is_at(Heading { ..found, kind: found.kind else :baptism }, place)
  }

  claim if succeeds and result is :turn_to(to) { to == carry_forward(notebook, typed.heading) }

  // A correction stays where its entry was, apart from what it names and its entry's words didn't.
  claim if succeeds and result is :correct(id, _, place) {
    filed = notebook.transcript.entries[id].wording.place
    earlier = line.split(notebook.transcript.entries[id].wording.text)
    (had, has) = (earlier.heading, typed.heading)
    place.volume
        == (if has.volume == had.volume { filed.volume } else { has.volume else filed.volume })
      and place.page == (if has.page == had.page { filed.page } else { has.page else filed.page })
      and place.year == (if has.year == had.year { filed.year } else { has.year else filed.year })
      and place.kind
        == (if typed.kind_word == earlier.kind_word {
          filed.kind
        } else {
          has.kind else filed.kind
        })
  }

  if correcting is none and nil_line.is_one(text) {
    search = nil_line.read(text, notebook.position.volume) else fail Refusal.bad_search
    return :mark(:searched([search]))
  }

  parts = line.split(text)
  if move_line.is_one(parts) {
    if correcting is not none { fail Refusal.move_in_correction }
    return :move(move_line.read(text, notebook.transcript.entries.size))
  }

  if correcting is none and nil_line.is_out_of_order(parts) { fail Refusal.bad_search }
  if mistyped.unread_heading_part(parts) is not none { fail Refusal.unread_heading }
  if mistyped.is_heading_and_one_word(parts) { fail Refusal.one_other_word }
  if correcting is some(id) {
    if parts.is_only_heading() { fail Refusal.empty_correction }

    // A moved entry's words may still begin with its old heading, which mustn't take it back.
    was = notebook.transcript.entries[id].wording
    named = parts.changes_from(line.split(was.text))
    return :correct(id, text, complete(named.over(heading_of(was.place))))
  }

  position = carry_forward(notebook, parts.heading)
  if not parts.is_only_heading() { return :add(text, complete(position)) }
  if parts.heading == Heading {} { fail Refusal.blank }
  :turn_to(position)
}

fn complete(heading: Heading) -> Place {
  Place {
    volume: heading.volume else fail Refusal.no_volume,
    page: heading.page else fail Refusal.no_page,
    year: heading.year else fail Refusal.no_year,
    kind: heading.kind else :baptism,
  }
}
