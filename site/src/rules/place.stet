// Where in the registers an entry was found.
import json { Json }

pub const max_number = 9999

pub type Volume = Int where 1 <= it <= max_number
pub type PageNumber = Int where 1 <= it <= max_number
pub type Year = Int where 1000 <= it <= 2999

// The letters are the genealogist's usual B, M and D.
pub table Kind | letter: Str | label: Str | plural: Str | verb: Str {
  baptism      | "b"         | "Baptism"  | "baptisms"  | "baptized"
  marriage     | "m"         | "Marriage" | "marriages" | "married"
  burial       | "d"         | "Burial"   | "burials"   | "buried"
}

// No part is optional, so an entry without a page reference can't be made.
pub data Place { volume: Volume, page: PageNumber, year: Year, kind: Kind }

pub fn Place.page_id(self) -> PageId { PageId { volume: @volume, page: @page } }

pub fn Place.reference(self) -> Text { "v{@volume} p{@page}" }

// Whether both are on one page of one register, whatever their years.
pub fn Place.is_with(self, other: Place) -> Bool {
  @volume == other.volume and @page == other.page and @kind == other.kind
}

// One page of one volume. They sort in the order of the books.
pub data PageId { volume: Volume, page: PageNumber }
pub PageId is Ordered
pub PageId is Json

pub fn PageId.reference(self) -> Text { "v{@volume} p{@page}" }

// A run of pages in one volume.
pub data Pages { volume: Volume, first: PageNumber, last: PageNumber } where first <= last

pub fn Pages.of_one(at: PageId) -> Pages {
  Pages { volume: at.volume, first: at.page, last: at.page }
}

pub fn Pages.first_page(self) -> PageId { PageId { volume: @volume, page: @first } }

pub fn Pages.has(self, at: PageId) -> Bool {
  // The claims about pages searched twice call this, and so would share a slip in it.
  claim result == (at.volume == @volume and any it in @first..=@last { it == at.page })

  @volume == at.volume and @first <= at.page <= @last
}

pub spec fn lists(ranges: [Pages], at: PageId) -> Bool {
  any it in ranges { it.volume == at.volume and it.first <= at.page <= it.last }
}

pub fn Pages.reference(self) -> Text {
  if @first == @last { "v{@volume} p{@first}" } else { "v{@volume} p{@first}–{@last}" }
}

pub fn references(ranges: [Pages]) -> Text { ranges.map(it => it.reference()).join(", ") }
