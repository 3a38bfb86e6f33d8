// All that's saved about one parish, and every change that can be made to it.
import json { Json }
import ./couple { Couple }
import ./heading { Heading, heading_of, is_at }
import ./lapses { Lapse }
import ./marks { Decision, Mark, Search }
import ./moves { Move }
import ./place { Place }
import ./records
import ./transcript { Transcript, Wording, keeps }

pub type Change =
  | add(text: Text, place: Place)
  | correct(id: Size, text: Text, place: Place)
  | move(Move)
  | strike(id: Size, is_struck: Bool)
  | turn_to(Heading)
  | visit(Heading)
  | go_back
  | mark(Mark)
  | unmark(Mark)
  | strike_search(id: SearchId, is_struck: Bool)
  | narrow(surnames: List<Text>)

// Which mark a search is in, and which of that mark's searches it is.
pub data SearchId { mark: Size, part: Size }

// `position` is what carries forward to the next entry. While she visits pages to recheck,
// `left_off` is where it was before. If there are `surnames`, only their gaps are shown.
// `hidden_names` has the former names of each entry that a correction or a move has left
// unreadable.
pub type Notebook {
  pub readonly parish: Text,
  pub readonly transcript: Transcript = Transcript(),
  pub readonly position: Heading = Heading {},
  pub readonly marks: List<Mark> = [],
  pub readonly surnames: List<Text> = [],
  pub readonly left_off: Heading? = none,
  pub readonly hidden_names: Map<Size, Couple> = Map(),
}
  claim every method {
    @parish == old @parish and keeps(old @transcript, @transcript)
  }

pub Notebook is Json

pub fn Notebook.new(parish: Str) -> Notebook {
  claim result.parish == parish and result.position == Heading {}
  claim result.transcript.entries.is_empty() and result.marks.is_empty()
  claim result.surnames.is_empty() and result.left_off is none and result.hidden_names.is_empty()

  Notebook { parish }
}

// Returns the acceptances that the change has ended.
pub fn Notebook.apply(edit self, change: Change) -> ignorable List<Lapse> {
  spec was = old @transcript.entries

  // Making or undoing a match or a search, or striking out a search, doesn't touch the transcript.
  // Nor does turning to a page, or giving surnames.
  claim if change is not :add(_, _) | :correct(_, _, _) | :move(_) | :strike(_, _) {
    identical(@transcript, old @transcript)
  }

  // Only adding makes an entry.
  claim @transcript.entries.size == was.size + (if change is :add(_, _) { 1 } else { 0 })
  claim if change is :add(text, place) {
    @transcript.entries.last() is some(entry)
      and entry.wording.text == text
      and entry.wording.place == place
      and not entry.is_struck
  }

  // Only a correction of an entry changes the wording that it shows. Only that, or a move that
  // names it, changes its place.
  claim every id, entry in was {
    @transcript.entries[id].wording == match change {
      :correct(corrected, text, place) if corrected == id => Wording { text, place }
      :move(it) if it.first <= id <= it.last => Wording {
        ..entry.wording,
        place: it.destination(entry.wording.place),
      }
      else => entry.wording
    }
  }

  // Only the entry that's named is struck out or restored, and never by a correction or a move.
  claim every id, entry in was {
    @transcript.entries[id].is_struck == match change {
      :strike(struck, is_struck) if struck == id => is_struck
      else => entry.is_struck
    }
  }

  // A new mark goes last, an undo takes away just that mark, and striking out changes one search.
  // A correction or a move only ends the acceptances of the entries that it renames.
  claim match change {
    :mark(mark) => @marks == old @marks + [mark]
    :unmark(mark) => is_undone(mark, old @marks, @marks)
    :strike_search(id, is_struck) => is_struck_alone(id, is_struck, old @marks, @marks)
    :correct(_, _, _) | :move(_) => {
      before = records.read_all(old @transcript)
      now = records.reread(old @transcript, before, @transcript)
      lapsed = lapses.find(before, now, old @hidden_names, old @decisions())
      result == lapsed and lapses.are_released(lapsed, old @marks, @marks)
    }
    else => @marks == old @marks
  }

  claim if change is not :correct(_, _, _) | :move(_) { result.is_empty() }

  // Only a correction or a move can hide an entry's names, and then they're kept.
  claim @hidden_names
    == if change is :correct(_, _, _) | :move(_) {
      before = records.read_all(old @transcript)
      now = records.reread(old @transcript, before, @transcript)
      lapses.hidden_names(before, now, old @hidden_names)
    } else {
      old @hidden_names
    }

  // What carries forward is the newest entry's place, until she turns to another.
  claim match change {
    :add(_, place) => is_at(@position, place)
    :correct(id, _, place)
        if id == was.size - 1 and is_at(old @position, was[id].wording.place) => {
      is_at(@position, place)
    }
    :move(it) if it.last == was.size - 1 and is_at(old @position, was[it.last].wording.place) => {
      is_at(@position, @transcript.entries[it.last].wording.place)
    }
    :turn_to(position) | :visit(position) => @position == position
    :go_back => @position == (old @left_off else old @position)
    else => @position == old @position
  }

  // Where she left off is kept through any number of visits, until she returns or types her way to
  // another page.
  claim match change {
    :visit(_) => @left_off == (old @left_off else old @position)
    :go_back => @left_off is none
    _ if @position.volume == old @position.volume and @position.page == old @position.page =>
      @left_off == old @left_off
    else => @left_off is none
  }

  claim @surnames == (if change is :narrow(surnames) { surnames } else { old @surnames })

  match change {
    :add(text, place) => {
      @transcript.add(text, place)
      @turn_to(heading_of(place))
    }
    :correct(id, text, place) => return @revise(moves.of_one(id, place), text)
    :move(it) => return @revise(it)
    :strike(id, is_struck) => @transcript.set_struck(id, is_struck)
    :turn_to(position) => @turn_to(position)
    :visit(position) => {
      if @left_off is none { @left_off = @position }
      @position = position
    }
    :go_back => if @left_off.take() is some(position) { @position = position }
    :mark(mark) => @marks.push(mark)
    :unmark(mark) => if @marks.find_last_where(it => it == mark) is some(at) {
      _ = @marks.remove(at)
    }
    :strike_search(id, is_struck) => match edit @marks[id.mark] {
      :searched(searches) => searches[id.part].is_struck = is_struck
      :decided(_) => panic("that mark isn't a search")
    }
    :narrow(surnames) => @surnames = surnames
  }

  []
}

// Makes a move or a correction, and brings the entry line and the acceptances up to date with it.
fn Notebook.revise(edit self, move: Move, text: Text? = none) -> List<Lapse> {
  before = copy @transcript
  @transcript.revise(move, text)

  // A page or a year that was wrong on the newest entry shouldn't carry on to the next.
  is_newest = move.last == before.entries.size - 1
  if is_newest and @position == heading_of(before.entries[move.last].wording.place) {
    @turn_to(heading_of(@transcript.entries[move.last].wording.place))
  }

  was = records.read_all(before)
  now = records.reread(before, was, @transcript)
  lapsed = lapses.find(was, now, @hidden_names, @decisions())
  @marks = lapses.release(lapsed, @marks)
  @hidden_names = lapses.hidden_names(was, now, @hidden_names)
  lapsed
}

// Turns the entry line, as typing does.
fn Notebook.turn_to(edit self, position: Heading) {
  if position.volume != @position.volume or position.page != @position.page { @left_off = none }
  @position = position
}

// Whether `now` is `was` without the latest mark that equals this one, if there is one.
spec fn is_undone(mark: Mark, was: [Mark], now: [Mark]) -> Bool {
  if not was.has(mark) { return now == was }
  any at in 0..was.size {
    was[at] == mark and not was[at + 1..].has(mark) and now == was[..at] + was[at + 1..]
  }
}

// Whether this search is struck out or restored, and it and every other mark are otherwise the
// same.
spec fn is_struck_alone(id: SearchId, is_struck: Bool, was: [Mark], now: [Mark]) -> Bool {
  (some(:searched(before)), some(:searched(after))) =
    (was.get(id.mark), now.get(id.mark)) else return false
  now.size == was.size
    and after.size == before.size
    and (every at, mark in was { at == id.mark or now[at] == mark })
    and every at, it in before {
      after[at] == (if at == id.part { Search { ..it, is_struck } } else { it })
    }
}

pub fn Notebook.decisions(self) -> List<Decision> {
  claim every it: Decision { result.has(it) == @marks.has(:decided(it)) }

  @marks.filter_map(mark => if mark is :decided(decision) { some(decision) } else { none })
}

pub fn Notebook.searches(self) -> List<Search> {
  // None is dropped or repeated, since either would change which pages are searched twice.
  claim result == @marks.flat_map(mark => if mark is :searched(searches) { searches } else { [] })

  var all = List<Search>()
  for mark in @marks {
    if mark is :searched(searches) { all.extend(searches) }
  }

  all
}

// These are in the same order as the searches.
pub fn Notebook.search_ids(self) -> List<SearchId> {
  var ids = List<SearchId>()
  for mark, it in @marks {
    :searched(searches) = it else continue
    for part in 0..searches.size { ids.push(SearchId { mark, part }) }
  }

  ids
}
