// Refiling a run of entries that were typed under the wrong heading.
import ./heading { Heading, heading_of, is_at }
import ./place { Place }

// `first` and `last` are the ids at the run's ends.
pub data Move { first: Size, last: Size, to: Heading } where first <= last

// The move that a correction makes, though it's usually to where the entry is.
pub fn of_one(id: Size, place: Place) -> Move {
  Move { first: id, last: id, to: heading_of(place) }
}

pub fn Move.has(self, id: Size) -> Bool { @first <= id <= @last }

pub fn Move.ids(self) -> List<Size> { List<Size>.filled_by(@last - @first + 1, n => @first + n) }

// Where an entry of the run goes from this place.
pub fn Move.destination(self, from: Place) -> Place {
  // The claims about moves call this, and so would share a slip in it.
  claim is_at(@to.over(heading_of(from)), result)

  Place {
    volume: @to.volume else from.volume,
    page: @to.page else from.page,
    year: @to.year else from.year,
    kind: @to.kind else from.kind,
  }
}

// Such as "Moved 3 entries to p3, 1766." `moving` is how many aren't there already.
pub fn Move.sentence(self, verb: Str, moving: Size) -> Text {
  staying = @last - @first + 1 - moving
  there = if staying == 1 { "is there already" } else { "are there already" }
  if moving == 0 { return "Nothing to move. {@numbers()} {there}." }

  aside = if staying == 0 { "" } else { " The other {staying} {there}." }
  "{verb} {moving.with_noun("entry", "entries")} to {@to.given_parts()}.{aside}"
}

fn Move.numbers(self) -> Text {
  if @first == @last { "No. {@first + 1}" } else { "Nos. {@first + 1}–{@last + 1}" }
}
