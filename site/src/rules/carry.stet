// Where the entry line goes when she types a heading, or a part of one.
import ./heading { Heading, heading_of }
import ./notebook { Notebook }
import ./place { PageNumber, Place, Volume, max_number }
import ./transcript { Entry }

// Whatever a heading leaves out stays as it was, unless it turns to a part of the registers that
// has been transcribed. Then it picks up from the last entry there.
pub fn carry_forward(notebook: Notebook, typed: Heading) -> Heading {
  spec was = notebook.position
  spec is_turning = typed.volume is not none or typed.page is not none

  // What she types always wins.
  claim result.volume == (typed.volume else was.volume)
  claim if typed.page is not none { result.page == typed.page }
  claim if typed.year is not none { result.year == typed.year }
  claim if typed.kind is not none { result.kind == typed.kind }

  // Until she names a volume or a page, the rest stays as it was.
  claim if not is_turning { result.page == was.page and has_dating(result, typed, was) }

  // A volume alone goes to its last transcribed page, unless it's already open at a later one.
  claim if typed.volume is some(named) and typed.page is none {
    open_page = if (was.volume else named) == named { was.page } else { none }
    last_page = last_place(notebook, named, max_number)?.page
    (result.page else 0) == max(open_page else 0, last_page else 0)
  }

  // The year and the register come from whichever is nearer before the new page: the page that's
  // open, or one with an entry. If another volume has neither, its first entry gives the register.
  claim if is_turning and result.volume is some(named) {
    turned_to = typed.page else max_number
    is_open_before = (was.volume else named) == named and (was.page else 0) <= turned_to
    open_page = if is_open_before { was.page else 0 } else { 0 }
    match last_place(notebook, named, turned_to) {
      some(last) if last.page > open_page => has_dating(result, typed, heading_of(last))
      none if (was.volume else named) != named and first_place(notebook, named) is some(first) =>
        has_dating(result, typed, Heading { ..was, kind: first.kind })
      else => has_dating(result, typed, was)
    }
  }

  now = notebook.position
  if not typed.has_reference() { return typed.over(now) }

  volume = typed.volume else now.volume else return typed.over(now)
  page = typed.page else max_number
  is_open = (now.volume else volume) == volume
  nearest = last_place(notebook, volume, page) else {
    if is_open { return typed.over(now) }
    kind = first_place(notebook, volume)?.kind else now.kind
    return typed.over(Heading { ..now, page: none, kind })
  }

  is_reading_on = is_open and now.page is some(open) and nearest.page <= open <= page
  typed.over(if is_reading_on { now } else { heading_of(nearest) })
}

spec fn has_dating(heading: Heading, typed: Heading, source: Heading) -> Bool {
  heading.year == (typed.year else source.year) and heading.kind == (typed.kind else source.kind)
}

// The entry's page, or 0 if it's struck out or isn't in this part of the volume.
spec fn page_within(entry: Entry, volume: Volume, up_to: PageNumber) -> Int {
  place = entry.wording.place
  if not entry.is_struck and place.volume == volume and place.page <= up_to {
    place.page
  } else {
    0
  }
}

// The place of the newest entry on the last transcribed page.
fn last_place(notebook: Notebook, volume: Volume, up_to: PageNumber) -> Place? {
  spec entries = notebook.transcript.entries
  claim every it in entries { page_within(it, volume, up_to) <= (result?.page else 0) }
  claim if result is some(found) {
    entries.last_where(it => page_within(it, volume, up_to) == found.page)?.wording.place == found
  }

  var last: Place? = none
  for entry in notebook.transcript.entries {
    place = entry.wording.place
    if not entry.is_struck
        and place.volume == volume
        and (last?.page else 1) <= place.page <= up_to {
      last = place
    }
  }

  last
}

// The place of the oldest entry on the first transcribed page.
fn first_place(notebook: Notebook, volume: Volume) -> Place? {
  spec entries = notebook.transcript.entries
  claim every it in entries {
    page = page_within(it, volume, max_number)
    page == 0 or (result is some(found) and found.page <= page)
  }

  claim if result is some(found) {
    entries.first_where(it => page_within(it, volume, max_number) == found.page)?.wording.place
      == found
  }

  var first: Place? = none
  for entry in notebook.transcript.entries {
    place = entry.wording.place
    if entry.is_struck or place.volume != volume { continue }
    if place.page < (first?.page else max_number + 1) { first = place }
  }

  first
}
