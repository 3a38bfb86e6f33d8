// Where in the registers an entry was found.
import json { Json }

pub const max_number = 9999

pub type Volume = Int where 1 <= it <= max_number
pub type PageNumber = Int where 1 <= it <= max_number
pub type Year = Int where 1000 <= it <= 2999

// The letters are the genealogist's usual B, M and D.
pub table Kind | letter: Str | label: Str | plural: Str | verb: Str {
  baptism      | "b"         | "Baptism"  | "baptisms"  | "baptized"
  marriage     | "m"         | "Marriage" | "marriages" | "married"
  burial       | "d"         | "Burial"   | "burials"   | "buried"
}

// No part is optional, so an entry without a page reference can't be made.
pub data Place { volume: Volume, page: PageNumber, year: Year, kind: Kind }

pub fn Place.reference(self) -> Text { "v{@volume} p{@page}" }

// Whether both are on one page of one register, whatever their years.
pub fn Place.is_with(self, other: Place) -> Bool {
  @volume == other.volume and @page == other.page and @kind == other.kind
}

// One page of one volume. They sort in the order of the books.
pub data PageId { volume: Volume, page: PageNumber }
pub PageId is Ordered
pub PageId is Json

pub fn PageId.reference(self) -> Text { "v{@volume} p{@page}" }
