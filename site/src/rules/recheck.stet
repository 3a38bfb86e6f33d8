// Turns a gap into the pages to look through again.
import ./gaps { Gap }
import ./marks { Mark, Search, Times }
import ./place { Kind, PageId, Pages, Volume, lists }
import ./records { Record }

// `pages` are where the missing entry should be, and `open` is what's left of them to search.
// `searched_pages` has the pages of each search that counts for its family.
// `is_covered` is false if the transcript doesn't reach both ends of the gap's years, and
// `is_split` is true if it has pages in several volumes, none of which reaches both.
pub data Recheck {
  gap: Gap,
  pages: List<Pages>,
  open: List<Pages>,
  searched_pages: List<Pages>,
  is_covered: Bool,
  is_split: Bool,
  is_searched_once: Bool,
}

pub type Status = open | not_transcribed | exhausted

pub fn Recheck.status(self) -> Status {
  // The page and the export offer a gap's pages only if it's :open.
  claim (result == :open) == (@open.size > 0)

  // She's only told that all has been searched if it has pages, and its years are transcribed.
  claim if result == :exhausted { @pages.size > 0 and @is_covered }

  if not @open.is_empty() {
    :open
  } else if @pages.is_empty() or not @is_covered {
    :not_transcribed
  } else {
    :exhausted
  }
}

pub fn Recheck.wants(self, at: PageId) -> Bool {
  claim result == lists(@open, at)

  @open.any(it => it.has(at))
}

// For a page that it still wants, this means just once.
pub fn Recheck.was_searched(self, at: PageId) -> Bool {
  claim result == lists(@searched_pages, at)

  @searched_pages.any(it => it.has(at))
}

// Says that she has looked through the open pages for this family, and found nothing.
pub fn Recheck.searched(self, times: Times) -> Mark {
  family = @gap.sought_family()
  :searched(@open.map(pages => Search { pages, times, sought: @gap.sought(), family }))
}

// Whether the page is in a search that's marked twice, or in two searches.
pub spec fn is_searched_twice(searches: [Search], at: PageId) -> Bool {
  searches.count(it => it.pages.has(at))
      + searches.count(it => it.pages.has(at) and it.times == :twice)
    >= 2
}

// Whether `it` is from the time of the gap, or is the nearest of these entries on one side. If
// they're all on one side, they don't reach the gap, and none is a landmark.
spec fn is_landmark(it: Signpost, among: [Signpost], from: Int, to: Int) -> Bool {
  opaque

  is_in_gap = it.latest >= from and it.earliest <= to
  (is_in_gap or is_last_before(it, among, from) or is_first_after(it, among, to))
    and (any other in among { other.latest >= from })
    and (any other in among { other.earliest <= to })
}

// Entries of one date are taken in the order of the books.
spec fn is_last_before(it: Signpost, among: [Signpost], day: Int) -> Bool {
  it.latest <= day and every other in among {
    if other.latest <= day { (other.latest, other.at) <= (it.latest, it.at) }
  }
}

spec fn is_first_after(it: Signpost, among: [Signpost], day: Int) -> Bool {
  it.earliest >= day and every other in among {
    if other.earliest >= day { (other.earliest, other.at) >= (it.earliest, it.at) }
  }
}

// Whether `it` is in this volume, and is a landmark of the volume or of the whole parish.
spec fn bounds(it: Signpost, all: [Signpost], volume: Int, from: Int, to: Int) -> Bool {
  own = all.filter(other => other.at.volume == volume)
  it.at.volume == volume and (is_landmark(it, own, from, to) or is_landmark(it, all, from, to))
}

// Whether the page is between two of its volume's landmarks, or has one.
spec fn is_in_range(all: [Signpost], at: PageId, from: Int, to: Int) -> Bool {
  (any it in all {
    bounds(it, all, at.volume, from, to) and it.at.page <= at.page
  })
    and (any it in all {
      bounds(it, all, at.volume, from, to) and it.at.page >= at.page
    })
}

// In each volume, the range runs from the first landmark of the missing kind to the last.
pub spec fn has_range(it: Recheck, signposts: [Signpost]) -> Bool {
  of_kind = signposts.filter(signpost => signpost.kind == it.gap.missing_kind())
  every at: PageId {
    lists(it.pages, at) == is_in_range(of_kind, at, it.gap.from.earliest(), it.gap.to.latest())
  }
}

// The pages that are left out are exactly those that have been searched twice.
pub spec fn leaves_out_searched(it: Recheck, searches: [Search]) -> Bool {
  every at: PageId {
    lists(it.open, at) == (lists(it.pages, at) and not is_searched_twice(searches, at))
  }
}

// `searches` are those that count for the gap's family.
pub fn plan(gap: Gap, all_signposts: [Signpost], searches: [Search]) -> Recheck {
  spec of_kind = all_signposts.filter(it => it.kind == gap.missing_kind())
  spec start = gap.from.earliest()
  spec end = gap.to.latest()
  claim result.gap == gap
  claim has_range(result, all_signposts)
  claim leaves_out_searched(result, searches)
  claim result.searched_pages == searches.map(it => it.pages)

  // Its years only count as transcribed if entries of the missing kind reach both ends of them.
  claim result.is_covered
    == ((any it in of_kind { it.earliest <= start }) and (any it in of_kind { it.latest >= end }))

  // No page is overlooked that has an entry of the missing kind from the time of the gap.
  claim every it in all_signposts {
    is_in_gap = it.latest >= start and it.earliest <= end
    if is_in_gap and it.kind == gap.missing_kind() { lists(result.pages, it.at) }
  }

  // Nor is the page of the entry on either side, whichever volumes those two are in.
  claim every before in of_kind {
    every after in of_kind {
      are_sides = is_last_before(before, of_kind, start) and is_first_after(after, of_kind, end)
      if are_sides and start <= end {
        lists(result.pages, before.at) and lists(result.pages, after.at)
      }
    }
  }

  kind = gap.missing_kind()
  signposts = all_signposts.filter(it => it.kind == kind)
  (from, to) = (gap.from.earliest(), gap.to.latest())
  pages = pages_between(signposts, from, to)
  prove every it in of_kind {
    if is_landmark(it, of_kind, from, to) { lists(pages, it.at) }
  }

  is_covered = spans(signposts, from, to)
  is_split = pages.size > 1
    and not pages.any(
      range => spans(signposts.filter(it => it.at.volume == range.volume), from, to)
    )
  open = still_open(pages, searches)
  is_searched_once = open.all(range => is_all_searched(range, searches))
  searched_pages = searches.map(it => it.pages)
  Recheck { gap, pages, open, searched_pages, is_covered, is_split, is_searched_once }
}

fn spans(signposts: [Signpost], from: Int, to: Int) -> Bool {
  signposts.any(it => it.earliest <= from) and signposts.any(it => it.latest >= to)
}

// An entry shows roughly what date its page had reached.
pub data Signpost { kind: Kind, at: PageId, earliest: Int, latest: Int } where earliest <= latest

fn Signpost.is_within(self, from: Int, to: Int) -> Bool { @latest >= from and @earliest <= to }

fn Signpost.starts_like(self, other: read Signpost?) -> Bool {
  other is some(it) and it.earliest == @earliest and it.at == @at
}

fn Signpost.ends_like(self, other: read Signpost?) -> Bool {
  other is some(it) and it.latest == @latest and it.at == @at
}

pub fn signpost_of(record: Record) -> Signpost? {
  claim (result is none) == record.is_struck
  claim if result is some(it) {
    it.kind == record.place.kind
      and (it.at.volume, it.at.page) == (record.place.volume, record.place.page)
      and (it.earliest, it.latest) == (record.date.earliest(), record.date.latest())
  }

  claim never panics

  if record.is_struck { return none }
  (place, date) = (record.place, record.date)
  Signpost {
    kind: place.kind,
    at: place.page_id(),
    earliest: date.earliest(),
    latest: date.latest(),
  }
}

// The range runs out to the nearest entry on each side, since the missing one could be anywhere
// up to those, even on a page that was skipped. Either of them may be in another volume.
fn pages_between(signposts: [Signpost], from: Int, to: Int) -> List<Pages> {
  claim every at: PageId { lists(result, at) == is_in_range(signposts, at, from, to) }

  overall = landmarks(signposts, from, to)
  volumes = volumes_of(signposts)
  var ranges = List<Pages>()
  for done, volume in volumes {
    invariant every at: PageId {
      lists(ranges, at)
        == ((any it in volumes[..done] { it == at.volume })
          and is_in_range(signposts, at, from, to))
    }

    if range_in(volume, signposts, overall, from, to) is some(range) { ranges.push(range) }
  }

  ranges
}

fn volumes_of(signposts: [Signpost]) -> List<Volume> {
  claim every it in signposts { result.has(it.at.volume) }

  var volumes = List<Volume>()
  for it in signposts {
    if not volumes.has(it.at.volume) { volumes.push(it.at.volume) }
  }

  volumes.sorted()
}

fn range_in(volume: Volume, all: [Signpost], overall: [Signpost], from: Int, to: Int) -> Pages? {
  proved require overall == all.filter(it => is_landmark(it, all, from, to))
  claim if result is some(range) { range.volume == volume }
  claim every at: PageId {
    if at.volume == volume {
      (result is some(range) and range.first <= at.page <= range.last)
        == is_in_range(all, at, from, to)
    }
  }

  own = landmarks(all.filter(it => it.at.volume == volume), from, to)
  ends = own + overall.filter(it => it.at.volume == volume)
  prove every it in ends { all.has(it) and bounds(it, all, volume, from, to) }
  prove every it in all {
    if bounds(it, all, volume, from, to) { ends.has(it) }
  }

  pages = ends.map(it => it.at.page)

  prove every it in all {
    if bounds(it, all, volume, from, to) { pages.has(it.at.page) }
  }

  Pages { volume, first: try pages.min(), last: try pages.max() }
}

fn landmarks(signposts: [Signpost], from: Int, to: Int) -> List<Signpost> {
  claim result == signposts.filter(it => is_landmark(it, signposts, from, to))

  if signposts.all(it => it.latest < from) or signposts.all(it => it.earliest > to) { return [] }
  before = signposts.filter(it => it.latest <= from).max_by(it => (it.latest, it.at))
  after = signposts.filter(it => it.earliest >= to).min_by(it => (it.earliest, it.at))

  // These are the nearest entries on each side.
  prove every it in signposts { it.ends_like(before) == is_last_before(it, signposts, from) }
  prove every it in signposts { it.starts_like(after) == is_first_after(it, signposts, to) }
  prove every it in signposts {
    (it.is_within(from, to) or it.ends_like(before) or it.starts_like(after))
      == is_landmark(it, signposts, from, to)
  }

  signposts.filter(it => it.is_within(from, to) or it.ends_like(before) or it.starts_like(after))
}

pub fn times_searched(searches: [Search], at: PageId) -> Int {
  claim (result >= 2) == is_searched_twice(searches, at)

  searches.sum(it => if it.pages.has(at) { it.times.count } else { 0 })
}

fn is_all_searched(range: Pages, searches: [Search]) -> Bool {
  every page in range.first..=range.last {
    times_searched(searches, PageId { volume: range.volume, page }) > 0
  }
}

fn still_open(ranges: [Pages], searches: [Search]) -> List<Pages> {
  claim every at: PageId {
    lists(result, at) == (lists(ranges, at) and not is_searched_twice(searches, at))
  }

  var open = List<Pages>()
  for range in ranges { add_open_pages(edit open, range, searches) }

  open
}

fn add_open_pages(edit open: List<Pages>, range: Pages, searches: [Search]) {
  claim every at: PageId {
    lists(open, at)
      == (lists(old open, at) or (range.has(at) and not is_searched_twice(searches, at)))
  }

  for page in range.first..=range.last {
    invariant every at: PageId {
      is_added = range.has(at) and at.page < page and not is_searched_twice(searches, at)
      lists(open, at) == (lists(old open, at) or is_added)
    }

    next = PageId { volume: range.volume, page }
    if times_searched(searches, next) < 2 { add_page(edit open, next) }
  }
}

fn add_page(edit ranges: List<Pages>, next: PageId) {
  claim every at: PageId { lists(ranges, at) == (lists(old ranges, at) or at == next) }

  if ranges.last() is some(run) and run.volume == next.volume and run.last == next.page - 1 {
    ranges[ranges.size - 1] = Pages { ..run, last: next.page }
  } else {
    ranges.push(Pages.of_one(next))
  }
}
