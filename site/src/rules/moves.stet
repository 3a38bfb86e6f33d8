// Refiling a run of entries that were typed under the wrong heading.
import ./line { Heading }
import ./place { Place }

// `first` and `last` are the ids at the run's ends.
pub data Move { first: Size, last: Size, to: Heading } where first <= last

pub fn Move.has(self, id: Size) -> Bool { @first <= id <= @last }

pub fn Move.ids(self) -> List<Size> { List<Size>.filled_by(@last - @first + 1, n => @first + n) }

// Where an entry of the run goes from this place.
pub fn Move.destination(self, from: Place) -> Place {
  Place {
    volume: @to.volume else from.volume,
    page: @to.page else from.page,
    year: @to.year else from.year,
    kind: @to.kind else from.kind,
  }
}
