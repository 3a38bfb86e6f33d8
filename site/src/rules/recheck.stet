// Turns a gap into the pages to look through again.
import ./gaps { Gap }
import ./marks { Pages, Search }
import ./place { Kind, PageNumber, Volume }
import ./records { Record }

// `pages` are where the missing entry should be, and `open` is what's left of them to search.
// `is_covered` is false if the transcript doesn't reach both ends of the gap's years.
pub data Recheck { gap: Gap, pages: List<Pages>, open: List<Pages>, is_covered: Bool }

pub type Status = open | not_transcribed | exhausted

pub fn Recheck.status(self) -> Status {
  if not @open.is_empty() {
    :open
  } else if @pages.is_empty() or not @is_covered {
    :not_transcribed
  } else {
    :exhausted
  }
}

// Whether the page is in a search that's marked twice, or in two searches.
spec fn is_searched_twice(searches: [Search], volume: Int, page: Int) -> Bool {
  searches.count(it => it.pages.has(volume, page))
      + searches.count(it => it.pages.has(volume, page) and it.times == :twice)
    >= 2
}

spec fn lists(ranges: [Pages], volume: Int, page: Int) -> Bool {
  any it in ranges { it.volume == volume and it.first <= page <= it.last }
}

pub fn plan(gap: Gap, all_signposts: [Signpost], searches: [Search]) -> Recheck {
  // The pages that are left out are exactly those that have been searched twice.
  claim every volume: Int {
    every page: Int {
      lists(result.open, volume, page)
        == (lists(result.pages, volume, page) and not is_searched_twice(searches, volume, page))
    }
  }

  // No page is overlooked that has an entry of the missing kind from the time of the gap.
  claim every it in all_signposts {
    is_in_gap = it.latest >= gap.from.earliest() and it.earliest <= gap.to.latest()
    if is_in_gap and it.kind == gap.missing_kind() { lists(result.pages, it.volume, it.page) }
  }

  kind = gap.missing_kind()
  signposts = all_signposts.filter(it => it.kind == kind)
  (from, to) = (gap.from.earliest(), gap.to.latest())
  pages = pages_between(signposts, from, to)
  is_covered = signposts.any(it => it.earliest <= from) and signposts.any(it => it.latest >= to)
  Recheck { gap, pages, open: still_open(pages, searches), is_covered }
}

// An entry shows roughly what date its page had reached.
pub data Signpost { kind: Kind, volume: Volume, page: PageNumber, earliest: Int, latest: Int }

fn Signpost.is_within(self, from: Int, to: Int) -> Bool { @latest >= from and @earliest <= to }

pub fn signpost_of(record: Record) -> Signpost? {
  if record.is_struck { return none }
  (place, date) = (record.place, record.date)
  Signpost {
    kind: place.kind,
    volume: place.volume,
    page: place.page,
    earliest: date.earliest(),
    latest: date.latest(),
  }
}

fn pages_between(signposts: [Signpost], from: Int, to: Int) -> List<Pages> {
  claim every it in signposts {
    if it.is_within(from, to) { lists(result, it.volume, it.page) }
  }

  volumes = volumes_of(signposts)
  var ranges = List<Pages>()
  for done, volume in volumes {
    invariant every it in signposts {
      if volumes[..done].has(it.volume) and it.is_within(from, to) {
        lists(ranges, it.volume, it.page)
      }
    }

    if range_between(signposts, volume, from, to) is some(range) { ranges.push(range) }
  }

  ranges
}

fn volumes_of(signposts: [Signpost]) -> List<Volume> {
  claim every it in signposts { result.has(it.volume) }

  var volumes = List<Volume>()
  for it in signposts {
    if not volumes.has(it.volume) { volumes.push(it.volume) }
  }

  volumes.sorted()
}

// The range runs out to the nearest entry on each side, since the missing one could be anywhere
// up to those, even on a page that was skipped.
fn range_between(all: [Signpost], volume: Volume, from: Int, to: Int) -> Pages? {
  claim every it in all {
    if it.volume == volume and it.is_within(from, to) {
      result is some(range) and range.has(volume, it.page)
    }
  }

  signposts = all.filter(it => it.volume == volume)
  inside = signposts.filter(it => it.is_within(from, to))
  before = signposts.filter(it => it.latest <= from).max_by(it => (it.latest, it.page))
  after = signposts.filter(it => it.earliest >= to).min_by(it => (it.earliest, it.page))
  if inside.is_empty() and (before is none or after is none) { return none }

  pages = inside.map(it => it.page) + [before, after].filter_map(it => it?.page)
  Pages { volume, first: try pages.min(), last: try pages.max() }
}

pub fn times_searched(searches: [Search], volume: Int, page: Int) -> Int {
  claim (result >= 2) == is_searched_twice(searches, volume, page)

  searches.sum(it => if it.pages.has(volume, page) { it.times.count } else { 0 })
}

pub fn is_all_searched(range: Pages, searches: [Search]) -> Bool {
  every page in range.first..=range.last { times_searched(searches, range.volume, page) > 0 }
}

fn still_open(ranges: [Pages], searches: [Search]) -> List<Pages> {
  claim every volume: Int {
    every page: Int {
      lists(result, volume, page)
        == (lists(ranges, volume, page) and not is_searched_twice(searches, volume, page))
    }
  }

  var open = List<Pages>()
  for range in ranges { add_open_pages(edit open, range, searches) }

  open
}

fn add_open_pages(edit open: List<Pages>, range: Pages, searches: [Search]) {
  claim every v: Int {
    every p: Int {
      lists(open, v, p)
        == (lists(old open, v, p) or (range.has(v, p) and not is_searched_twice(searches, v, p)))
    }
  }

  for page in range.first..=range.last {
    invariant every v: Int {
      every p: Int {
        is_added = range.has(v, p) and p < page and not is_searched_twice(searches, v, p)
        lists(open, v, p) == (lists(old open, v, p) or is_added)
      }
    }

    if times_searched(searches, range.volume, page) < 2 { add_page(edit open, range.volume, page) }
  }
}

fn add_page(edit ranges: List<Pages>, volume: Volume, page: PageNumber) {
  claim every v: Int {
    every p: Int {
      lists(ranges, v, p) == (lists(old ranges, v, p) or (v == volume and p == page))
    }
  }

  if ranges.last() is some(run) and run.volume == volume and run.last == page - 1 {
    ranges[ranges.size - 1] = Pages { volume, first: run.first, last: page }
  } else {
    ranges.push(Pages { volume, first: page, last: page })
  }
}
