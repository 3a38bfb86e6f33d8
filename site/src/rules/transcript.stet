// What has been typed. A transcript only grows, and knows nothing of names, matches or families.
import json { Json }
import ./moves { Move }
import ./place { Place }

pub data Wording { text: Text, place: Place }

// An entry's id is its index in the transcript. `above` is the entry that its ditto marks copy.
// That's only set as entries are typed or moved, so that slipping in a missed entry can't change
// what they mean.
pub data Entry {
  wording: Wording,
  earlier: List<Wording> = [],
  above: Size? = none,
  is_struck: Bool = false,
}

// A line for each earlier wording. Only a move leaves the words as they were, and it may have
// changed just the year or the register, so its line gives the whole place.
pub fn Entry.past(self) -> List<Text> {
  List.filled_by(@earlier.size, at => {
    (text, place) = (@earlier[at].text, @earlier[at].place)
    if text == (@earlier.get(at + 1) else @wording).text {
      "moved from {place.reference()}, {place.year}, {place.kind.plural}"
    } else {
      "was, on {place.reference()}: {text}"
    }
  })
}

// Every wording that an entry has had, oldest first.
spec fn history(entry: Entry) -> [Wording] { entry.earlier + [entry.wording] }

// Whether every wording in `was`, with its page reference, is still in the same entry of `now`.
pub spec fn keeps(was: Transcript, now: Transcript) -> Bool {
  was.entries.size <= now.entries.size and every id in 0..was.entries.size {
    was.entries[id].earlier.size <= now.entries[id].earlier.size
      and every n in 0..=was.entries[id].earlier.size {
        history(now.entries[id])[n] == history(was.entries[id])[n]
      }
  }
}

pub type Transcript { pub readonly entries: List<Entry> = [] }
  claim every method { keeps(old self, self) }

pub Transcript is Json

pub fn Transcript.new() -> Transcript { Transcript {} }

pub fn Transcript.add(edit self, text: Str, place: Place) {
  claim @entries.size == old @entries.size + 1
  claim @entries[..old @entries.size] == old @entries
  claim @entries[old @entries.size].wording.text == text
  claim @entries[old @entries.size].wording.place == place
  claim not @entries[old @entries.size].is_struck and @entries[old @entries.size].earlier.is_empty()

  above = @entry_above(@entries.size, place)
  @entries.push(Entry { wording: Wording { text, place }, above })
}

// Makes a move, or a correction, which is a move of one entry that also gives it a new `text`. Each
// entry that changes has its old wording filed under it.
//
// Lines that were typed under a wrong heading can be put right in any order. If a ditto goes first,
// it copies whatever is above it at its new place, until its old neighbor follows. So this notes
// the entries that have gone ahead of those that are leaving, and afterward ties them to those
// again.
pub fn Transcript.revise(edit self, move: Move, text: Text? = none) {
  require move.last < @entries.size
  spec before = old @entries
  claim @entries.size == before.size

  // Every entry that it names is revised, and no other. None is struck out or restored, and only a
  // correction rewords one.
  claim every id, was in before { is_revised(move, text, id, was, @entries[id]) }

  // Within the run, each entry has the same one above it.
  claim every id in move.first..=move.last {
    if before[id].above is some(above) and move.first <= above <= move.last {
      @entries[id].above == above
    }
  }

  // One entry's dittos mean what they did, unless it goes to another page or register.
  claim if move.first == move.last {
    (was, now) = (before[move.first], @entries[move.first])
    if now.wording.place.is_with(was.wording.place) { now.above == was.above }
  }

  // An entry outside the run isn't touched at all, unless it was moved or corrected before. Then it
  // may come to copy one in the run.
  claim every id, was in before {
    move.first <= id <= move.last or is_same_or_under(move, was, @entries[id])
  }

  // If they're all there already, a move changes nothing.
  claim if text is none and old @count_moving(move) == 0 { @entries == before }

  leaving = move.ids().filter(id => {
    place = @entries[id].wording.place
    not place.is_with(move.destination(place))
  })

  gone_ahead = @gone_ahead_of(leaving).filter(it => not @copies_within(move, it.entry))

  // In this order, each entry finds those before it already at their new places.
  for id in move.first..=move.last {
    invariant @entries.size == before.size
    invariant every at, was in before {
      if move.first <= at < id {
        is_revised(move, text, at, was, @entries[at])
      } else {
        @entries[at] == was
      }
    }

    invariant every at in move.first..id {
      if before[at].above is some(above) and move.has(above) { @entries[at].above == above }
    }

    invariant if text is none and old @count_moving(move) == 0 { @entries == before }

    was = copy @entries[id].wording
    now = Wording { text: text else was.text, place: move.destination(was.place) }
    if now == was { continue }

    if not @copies_within(move, id) { @entries[id].above = @entry_above(id, now.place) }
    @entries[id].earlier.push(was)
    @entries[id].wording = now
  }

  @rejoin(gone_ahead)
}

spec fn is_revised(move: Move, text: Text?, id: Size, was: Entry, now: Entry) -> Bool {
  wording = if move.first <= id <= move.last {
    Wording { text: text else was.wording.text, place: move.destination(was.wording.place) }
  } else {
    was.wording
  }

  now.wording == wording
    and now.is_struck == was.is_struck
    and now.earlier
      == (if wording == was.wording { was.earlier } else { was.earlier + [was.wording] })
}

spec fn is_same_or_under(move: Move, was: Entry, now: Entry) -> Bool {
  now == was
    or (was.earlier.size > 0
      and now.above is some(above)
      and move.first <= above <= move.last
      and now == Entry { ..was, above })
}

// How many entries of the run aren't there already.
pub fn Transcript.count_moving(self, move: Move) -> Size {
  claim (result == 0) == every id in move.first..=move.last {
    move.destination(@entries[id].wording.place) == @entries[id].wording.place
  }

  @entries[move.first..=move.last].count(
    it => move.destination(it.wording.place) != it.wording.place
  )
}

// Whether both this entry and the one that it copies are in the run.
fn Transcript.copies_within(self, move: Move, id: Size) -> Bool {
  move.has(id) and @entries[id].above is some(above) and move.has(above)
}

data Link { entry: Size, above: Size }

// The entries that would be right under one of these, if they hadn't been moved.
fn Transcript.gone_ahead_of(self, ids: [Size]) -> List<Link> {
  claim every it in result {
    ids.has(it.above)
      and it.above < it.entry < @entries.size
      and @entries[it.entry].earlier.size > 0
  }

  var moved = List<Link>()
  for entry in (ids.min() else return []) + 1..@entries.size {
    typed_at = @entries[entry].earlier.first()?.place else continue
    if typed_at.is_with(@entries[entry].wording.place) { continue }
    above = @nearest_above(entry, typed_at) else continue
    if ids.has(above) { moved.push(Link { entry, above }) }
  }

  moved
}

// An entry that went ahead copies its old neighbor again, if it's now right under it.
fn Transcript.rejoin(edit self, gone_ahead: [Link]) {
  claim @entries.size == old @entries.size
  claim every id, was in old @entries {
    @entries[id] == was or any it in gone_ahead {
      it.entry == id and @entries[id] == Entry { ..was, above: it.above }
    }
  }

  for it in gone_ahead {
    if @nearest_above(it.entry, @entries[it.entry].wording.place) == it.above {
      @entries[it.entry].above = it.above
    }
  }
}

// An entry that's struck out stays in the transcript, but takes no part in any family.
pub fn Transcript.set_struck(edit self, id: Size, is_struck: Bool) {
  require id < @entries.size
  claim @entries.size == old @entries.size
  claim @entries[id] == Entry { ..old @entries[id], is_struck }
  claim every other in 0..@entries.size { other == id or @entries[other] == old @entries[other] }

  @entries[id].is_struck = is_struck
}

// The ids by volume and page, and within a page in the order that they were typed.
pub fn Transcript.book_order(self) -> List<Size> {
  claim result.size == @entries.size
  claim every id in 0..@entries.size { result.has(id) }

  var ids = List<Size>.filled_by(@entries.size, id => id)
  ids.sort_by(id => (@entries[id].wording.place.volume, @entries[id].wording.place.page))
  ids
}

// What entry `own_id` would have above it at this place.
pub fn Transcript.entry_above(self, own_id: Size, place: Place) -> Size? {
  if @entries.get(own_id) is some(entry) and place.is_with(entry.wording.place) {
    entry.above
  } else {
    @nearest_above(own_id, place)
  }
}

// Of those typed before `own_id`, the nearest of the same kind on this page or an earlier one.
fn Transcript.nearest_above(self, own_id: Size, place: Place) -> Size? {
  var nearest: Size? = none, nearest_page = 0
  for id, entry in @entries[..own_id] {
    other = entry.wording.place
    if entry.is_struck or other.volume != place.volume or other.kind != place.kind { continue }
    if nearest_page <= other.page <= place.page { (nearest, nearest_page) = (id, other.page) }
  }

  nearest
}
