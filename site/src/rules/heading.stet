// A volume, a page, a year and a register, as far as they've been typed or carried forward.
import ./place { Kind, PageNumber, Place, Volume, Year }

pub data Heading {
  volume: Volume? = none,
  page: PageNumber? = none,
  year: Year? = none,
  kind: Kind? = none,
}

pub fn heading_of(place: Place) -> Heading {
  Heading { volume: place.volume, page: place.page, year: place.year, kind: place.kind }
}

pub spec fn is_at(position: Heading, place: Place) -> Bool {
  position.volume == place.volume
    and position.page == place.page
    and position.year == place.year
    and position.kind == place.kind
}

pub fn Heading.has_reference(self) -> Bool { @volume is not none or @page is not none }

// Such as "v2 p2, 1773, burials", less any part that isn't known yet.
pub fn Heading.summary(self) -> Text {
  year = if @year is some(known) { ", {known}" } else { "" }
  "{@reference()}{year}, {(@kind else :baptism).plural}"
}

// Such as "p3, 1766" or "burials", with nothing that was left out.
pub fn Heading.given_parts(self) -> Text {
  parts: List<Text> = [@reference(), @year.map(it => "{it}") else "", @kind?.plural else ""]
  parts.filter(it => not it.is_empty()).join(", ")
}

fn Heading.reference(self) -> Text {
  [@volume.map(it => "v{it}"), @page.map(it => "p{it}")].filter_map(it => it).join(" ")
}

// This heading, with whatever it leaves out taken from the other.
pub fn Heading.over(self, other: Heading) -> Heading {
  Heading {
    volume: @volume else other.volume,
    page: @page else other.page,
    year: @year else other.year,
    kind: @kind else other.kind,
  }
}
