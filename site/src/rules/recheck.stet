// Turns a gap into the pages to look through again.
import ./gaps { Gap }
import ./marks { Mark, Pages, Search, Times }
import ./place { Kind, PageId, PageNumber, Volume }
import ./records { Record }

// `pages` are where the missing entry should be, and `open` is what's left of them to search.
// `searched_pages` has the pages of each search that counts for its family.
// `is_covered` is false if the transcript doesn't reach both ends of the gap's years, and
// `is_split` is true if it has pages in several volumes, none of which reaches both.
pub data Recheck {
  gap: Gap,
  pages: List<Pages>,
  open: List<Pages>,
  searched_pages: List<Pages>,
  is_covered: Bool,
  is_split: Bool,
  is_searched_once: Bool,
}

pub type Status = open | not_transcribed | exhausted

pub fn Recheck.status(self) -> Status {
  // The page and the export offer a gap's pages only if it's :open.
  claim (result == :open) == (@open.size > 0)

  // She's only told that all has been searched if it has pages, and its years are transcribed.
  claim if result == :exhausted { @pages.size > 0 and @is_covered }

  if not @open.is_empty() {
    :open
  } else if @pages.is_empty() or not @is_covered {
    :not_transcribed
  } else {
    :exhausted
  }
}

pub fn Recheck.wants(self, at: PageId) -> Bool {
  claim result == lists(@open, at.volume, at.page)

  @open.any(it => it.has(at.volume, at.page))
}

// For a page that it still wants, this means just once.
pub fn Recheck.was_searched(self, at: PageId) -> Bool {
  claim result == lists(@searched_pages, at.volume, at.page)

  @searched_pages.any(it => it.has(at.volume, at.page))
}

// Says that she has looked through the open pages for this family, and found nothing.
pub fn Recheck.searched(self, times: Times) -> Mark {
  family = @gap.sought_family()
  :searched(@open.map(pages => Search { pages, times, sought: @gap.sought(), family }))
}

// Whether the page is in a search that's marked twice, or in two searches.
pub spec fn is_searched_twice(searches: [Search], volume: Int, page: Int) -> Bool {
  searches.count(it => it.pages.has(volume, page))
      + searches.count(it => it.pages.has(volume, page) and it.times == :twice)
    >= 2
}

pub spec fn lists(ranges: [Pages], volume: Int, page: Int) -> Bool {
  any it in ranges { it.volume == volume and it.first <= page <= it.last }
}

// Whether `it` is from the time of the gap, or is the nearest of these entries on one side. If
// they're all on one side, they don't reach the gap, and none is a landmark.
spec fn is_landmark(it: Signpost, among: [Signpost], from: Int, to: Int) -> Bool {
  opaque

  is_in_gap = it.latest >= from and it.earliest <= to
  (is_in_gap or is_last_before(it, among, from) or is_first_after(it, among, to))
    and (any other in among { other.latest >= from })
    and (any other in among { other.earliest <= to })
}

// Entries of one date are taken in the order of the books.
spec fn is_last_before(it: Signpost, among: [Signpost], day: Int) -> Bool {
  it.latest <= day and every other in among {
    if other.latest <= day {
      (other.latest, other.volume, other.page) <= (it.latest, it.volume, it.page)
    }
  }
}

spec fn is_first_after(it: Signpost, among: [Signpost], day: Int) -> Bool {
  it.earliest >= day and every other in among {
    if other.earliest >= day {
      (other.earliest, other.volume, other.page) >= (it.earliest, it.volume, it.page)
    }
  }
}

// Whether `it` is in this volume, and is a landmark of the volume or of the whole parish.
spec fn bounds(it: Signpost, all: [Signpost], volume: Int, from: Int, to: Int) -> Bool {
  own = all.filter(other => other.volume == volume)
  it.volume == volume and (is_landmark(it, own, from, to) or is_landmark(it, all, from, to))
}

// Whether the page is between two of its volume's landmarks, or has one.
spec fn is_in_range(all: [Signpost], volume: Int, page: Int, from: Int, to: Int) -> Bool {
  (any it in all { bounds(it, all, volume, from, to) and it.page <= page })
    and (any it in all { bounds(it, all, volume, from, to) and it.page >= page })
}

// In each volume, the range runs from the first landmark of the missing kind to the last.
pub spec fn has_range(it: Recheck, signposts: [Signpost]) -> Bool {
  of_kind = signposts.filter(signpost => signpost.kind == it.gap.missing_kind())
  every volume: Int {
    every page: Int {
      lists(it.pages, volume, page)
        == is_in_range(of_kind, volume, page, it.gap.from.earliest(), it.gap.to.latest())
    }
  }
}

// The pages that are left out are exactly those that have been searched twice.
pub spec fn leaves_out_searched(it: Recheck, searches: [Search]) -> Bool {
  every volume: Int {
    every page: Int {
      lists(it.open, volume, page)
        == (lists(it.pages, volume, page) and not is_searched_twice(searches, volume, page))
    }
  }
}

// `searches` are those that count for the gap's family.
pub fn plan(gap: Gap, all_signposts: [Signpost], searches: [Search]) -> Recheck {
  spec of_kind = all_signposts.filter(it => it.kind == gap.missing_kind())
  spec start = gap.from.earliest()
  spec end = gap.to.latest()
  claim result.gap == gap
  claim has_range(result, all_signposts)
  claim leaves_out_searched(result, searches)
  claim result.searched_pages == searches.map(it => it.pages)

  // Its years only count as transcribed if entries of the missing kind reach both ends of them.
  claim result.is_covered
    == ((any it in of_kind { it.earliest <= start }) and (any it in of_kind { it.latest >= end }))

  // No page is overlooked that has an entry of the missing kind from the time of the gap.
  claim every it in all_signposts {
    is_in_gap = it.latest >= start and it.earliest <= end
    if is_in_gap and it.kind == gap.missing_kind() { lists(result.pages, it.volume, it.page) }
  }

  // Nor is the page of the entry on either side, whichever volumes those two are in.
  claim every before in of_kind {
    every after in of_kind {
      are_sides = is_last_before(before, of_kind, start) and is_first_after(after, of_kind, end)
      if are_sides and start <= end {
        lists(result.pages, before.volume, before.page)
          and lists(result.pages, after.volume, after.page)
      }
    }
  }

  kind = gap.missing_kind()
  signposts = all_signposts.filter(it => it.kind == kind)
  (from, to) = (gap.from.earliest(), gap.to.latest())
  pages = pages_between(signposts, from, to)
  prove every it in of_kind {
    if is_landmark(it, of_kind, from, to) { lists(pages, it.volume, it.page) }
  }

  is_covered = spans(signposts, from, to)
  is_split = pages.size > 1
    and not pages.any(range => spans(signposts.filter(it => it.volume == range.volume), from, to))
  open = still_open(pages, searches)
  is_searched_once = open.all(range => is_all_searched(range, searches))
  searched_pages = searches.map(it => it.pages)
  Recheck { gap, pages, open, searched_pages, is_covered, is_split, is_searched_once }
}

fn spans(signposts: [Signpost], from: Int, to: Int) -> Bool {
  signposts.any(it => it.earliest <= from) and signposts.any(it => it.latest >= to)
}

// An entry shows roughly what date its page had reached.
pub data Signpost { kind: Kind, volume: Volume, page: PageNumber, earliest: Int, latest: Int }
  where earliest <= latest

fn Signpost.is_within(self, from: Int, to: Int) -> Bool { @latest >= from and @earliest <= to }

fn Signpost.starts_like(self, other: read Signpost?) -> Bool {
  other is some(it) and it.earliest == @earliest and it.volume == @volume and it.page == @page
}

fn Signpost.ends_like(self, other: read Signpost?) -> Bool {
  other is some(it) and it.latest == @latest and it.volume == @volume and it.page == @page
}

pub fn signpost_of(record: Record) -> Signpost? {
  claim (result is none) == record.is_struck
  claim if result is some(it) {
    (it.kind, it.volume, it.page) == (record.place.kind, record.place.volume, record.place.page)
      and (it.earliest, it.latest) == (record.date.earliest(), record.date.latest())
  }

  claim never panics

  if record.is_struck { return none }
  (place, date) = (record.place, record.date)
  Signpost {
    kind: place.kind,
    volume: place.volume,
    page: place.page,
    earliest: date.earliest(),
    latest: date.latest(),
  }
}

// The range runs out to the nearest entry on each side, since the missing one could be anywhere
// up to those, even on a page that was skipped. Either of them may be in another volume.
fn pages_between(signposts: [Signpost], from: Int, to: Int) -> List<Pages> {
  claim every v: Int {
    every p: Int {
      lists(result, v, p) == is_in_range(signposts, v, p, from, to)
    }
  }

  overall = landmarks(signposts, from, to)
  volumes = volumes_of(signposts)
  var ranges = List<Pages>()
  for done, volume in volumes {
    invariant every v: Int {
      every p: Int {
        lists(ranges, v, p)
          == ((any it in volumes[..done] { it == v }) and is_in_range(signposts, v, p, from, to))
      }
    }

    if range_in(volume, signposts, overall, from, to) is some(range) { ranges.push(range) }
  }

  ranges
}

fn volumes_of(signposts: [Signpost]) -> List<Volume> {
  claim every it in signposts { result.has(it.volume) }

  var volumes = List<Volume>()
  for it in signposts {
    if not volumes.has(it.volume) { volumes.push(it.volume) }
  }

  volumes.sorted()
}

fn range_in(volume: Volume, all: [Signpost], overall: [Signpost], from: Int, to: Int) -> Pages? {
  proved require overall == all.filter(it => is_landmark(it, all, from, to))
  claim if result is some(range) { range.volume == volume }
  claim every page: Int {
    (result is some(range) and range.first <= page <= range.last)
      == is_in_range(all, volume, page, from, to)
  }

  own = landmarks(all.filter(it => it.volume == volume), from, to)
  ends = own + overall.filter(it => it.volume == volume)
  prove every it in ends { all.has(it) and bounds(it, all, volume, from, to) }
  prove every it in all {
    if bounds(it, all, volume, from, to) { ends.has(it) }
  }

  pages = ends.map(it => it.page)

  prove every it in all {
    if bounds(it, all, volume, from, to) { pages.has(it.page) }
  }

  Pages { volume, first: try pages.min(), last: try pages.max() }
}

fn landmarks(signposts: [Signpost], from: Int, to: Int) -> List<Signpost> {
  claim result == signposts.filter(it => is_landmark(it, signposts, from, to))

  if signposts.all(it => it.latest < from) or signposts.all(it => it.earliest > to) { return [] }
  before = signposts.filter(it => it.latest <= from).max_by(it => (it.latest, it.volume, it.page))
  after = signposts.filter(it => it.earliest >= to).min_by(it => (it.earliest, it.volume, it.page))

  // These are the nearest entries on each side.
  prove every it in signposts { it.ends_like(before) == is_last_before(it, signposts, from) }
  prove every it in signposts { it.starts_like(after) == is_first_after(it, signposts, to) }
  prove every it in signposts {
    (it.is_within(from, to) or it.ends_like(before) or it.starts_like(after))
      == is_landmark(it, signposts, from, to)
  }

  signposts.filter(it => it.is_within(from, to) or it.ends_like(before) or it.starts_like(after))
}

pub fn times_searched(searches: [Search], volume: Int, page: Int) -> Int {
  claim (result >= 2) == is_searched_twice(searches, volume, page)

  searches.sum(it => if it.pages.has(volume, page) { it.times.count } else { 0 })
}

fn is_all_searched(range: Pages, searches: [Search]) -> Bool {
  every page in range.first..=range.last { times_searched(searches, range.volume, page) > 0 }
}

fn still_open(ranges: [Pages], searches: [Search]) -> List<Pages> {
  claim every volume: Int {
    every page: Int {
      lists(result, volume, page)
        == (lists(ranges, volume, page) and not is_searched_twice(searches, volume, page))
    }
  }

  var open = List<Pages>()
  for range in ranges { add_open_pages(edit open, range, searches) }

  open
}

fn add_open_pages(edit open: List<Pages>, range: Pages, searches: [Search]) {
  claim every v: Int {
    every p: Int {
      lists(open, v, p)
        == (lists(old open, v, p) or (range.has(v, p) and not is_searched_twice(searches, v, p)))
    }
  }

  for page in range.first..=range.last {
    invariant every v: Int {
      every p: Int {
        is_added = range.has(v, p) and p < page and not is_searched_twice(searches, v, p)
        lists(open, v, p) == (lists(old open, v, p) or is_added)
      }
    }

    if times_searched(searches, range.volume, page) < 2 { add_page(edit open, range.volume, page) }
  }
}

fn add_page(edit ranges: List<Pages>, volume: Volume, page: PageNumber) {
  claim every v: Int {
    every p: Int {
      lists(ranges, v, p) == (lists(old ranges, v, p) or (v == volume and p == page))
    }
  }

  if ranges.last() is some(run) and run.volume == volume and run.last == page - 1 {
    ranges[ranges.size - 1] = Pages { volume, first: run.first, last: page }
  } else {
    ranges.push(Pages { volume, first: page, last: page })
  }
}
