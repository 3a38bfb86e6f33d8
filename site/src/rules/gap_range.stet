// Finds the pages that a stretch of time was written on, by the entries that are transcribed.
import ./place { Kind, PageId, Pages, Volume, lists }
import ./records { Record }

// An entry shows roughly what date its page had reached.
pub data Signpost { kind: Kind, at: PageId, earliest: Int, latest: Int } where earliest <= latest

pub fn signpost_of(record: Record) -> Signpost? {
  claim (result is none) == record.is_struck
  claim if result is some(it) {
    it.kind == record.place.kind
      and (it.at.volume, it.at.page) == (record.place.volume, record.place.page)
      and (it.earliest, it.latest) == (record.date.earliest(), record.date.latest())
  }

  claim never panics

  if record.is_struck { return none }
  (place, date) = (record.place, record.date)
  Signpost {
    kind: place.kind,
    at: place.page_id(),
    earliest: date.earliest(),
    latest: date.latest(),
  }
}

fn Signpost.is_within(self, from: Int, to: Int) -> Bool { @latest >= from and @earliest <= to }

fn Signpost.starts_like(self, other: read Signpost?) -> Bool {
  other is some(it) and it.earliest == @earliest and it.at == @at
}

fn Signpost.ends_like(self, other: read Signpost?) -> Bool {
  other is some(it) and it.latest == @latest and it.at == @at
}

// Whether `it` is from the time of the gap, or is the nearest of these entries on one side. If
// they're all on one side, they don't reach the gap, and none is a landmark.
pub spec fn is_landmark(it: Signpost, among: [Signpost], from: Int, to: Int) -> Bool {
  opaque

  is_in_gap = it.latest >= from and it.earliest <= to
  (is_in_gap or is_last_before(it, among, from) or is_first_after(it, among, to))
    and (any other in among { other.latest >= from })
    and (any other in among { other.earliest <= to })
}

// Entries of one date are taken in the order of the books.
pub spec fn is_last_before(it: Signpost, among: [Signpost], day: Int) -> Bool {
  it.latest <= day and every other in among {
    if other.latest <= day { (other.latest, other.at) <= (it.latest, it.at) }
  }
}

pub spec fn is_first_after(it: Signpost, among: [Signpost], day: Int) -> Bool {
  it.earliest >= day and every other in among {
    if other.earliest >= day { (other.earliest, other.at) >= (it.earliest, it.at) }
  }
}

// Whether `it` is in this volume, and is a landmark of the volume or of the whole parish.
spec fn bounds(it: Signpost, all: [Signpost], volume: Int, from: Int, to: Int) -> Bool {
  own = all.filter(other => other.at.volume == volume)
  it.at.volume == volume and (is_landmark(it, own, from, to) or is_landmark(it, all, from, to))
}

// Whether the page is between two of its volume's landmarks, or has one.
pub spec fn is_in_range(all: [Signpost], at: PageId, from: Int, to: Int) -> Bool {
  (volume, page) = (at.volume, at.page)
  (any it in all { bounds(it, all, volume, from, to) and it.at.page <= page })
    and (any it in all { bounds(it, all, volume, from, to) and it.at.page >= page })
}

// The range runs out to the nearest entry on each side, since the missing one could be anywhere
// up to those, even on a page that was skipped. Either of them may be in another volume.
pub fn pages_between(signposts: [Signpost], from: Int, to: Int) -> List<Pages> {
  claim every at: PageId { lists(result, at) == is_in_range(signposts, at, from, to) }

  overall = landmarks(signposts, from, to)
  volumes = volumes_of(signposts)
  var ranges = List<Pages>()
  for done, volume in volumes {
    invariant every at: PageId {
      lists(ranges, at)
        == ((any it in volumes[..done] { it == at.volume })
          and is_in_range(signposts, at, from, to))
    }

    if range_in(volume, signposts, overall, from, to) is some(range) { ranges.push(range) }
  }

  ranges
}

fn volumes_of(signposts: [Signpost]) -> List<Volume> {
  claim every it in signposts { result.has(it.at.volume) }

  var volumes = List<Volume>()
  for it in signposts {
    if not volumes.has(it.at.volume) { volumes.push(it.at.volume) }
  }

  volumes.sorted()
}

fn range_in(volume: Volume, all: [Signpost], overall: [Signpost], from: Int, to: Int) -> Pages? {
  proved require overall == all.filter(it => is_landmark(it, all, from, to))
  claim if result is some(range) { range.volume == volume }
  claim every at: PageId {
    if at.volume == volume {
      (result is some(range) and range.first <= at.page <= range.last)
        == is_in_range(all, at, from, to)
    }
  }

  own = landmarks(all.filter(it => it.at.volume == volume), from, to)
  ends = own + overall.filter(it => it.at.volume == volume)
  prove every it in ends { all.has(it) and bounds(it, all, volume, from, to) }
  prove every it in all {
    if bounds(it, all, volume, from, to) { ends.has(it) }
  }

  pages = ends.map(it => it.at.page)

  prove every it in all {
    if bounds(it, all, volume, from, to) { pages.has(it.at.page) }
  }

  Pages { volume, first: try pages.min(), last: try pages.max() }
}

fn landmarks(signposts: [Signpost], from: Int, to: Int) -> List<Signpost> {
  claim result == signposts.filter(it => is_landmark(it, signposts, from, to))

  if signposts.all(it => it.latest < from) or signposts.all(it => it.earliest > to) { return [] }
  before = signposts.filter(it => it.latest <= from).max_by(it => (it.latest, it.at))
  after = signposts.filter(it => it.earliest >= to).min_by(it => (it.earliest, it.at))

  // These are the nearest entries on each side.
  prove every it in signposts { it.ends_like(before) == is_last_before(it, signposts, from) }
  prove every it in signposts { it.starts_like(after) == is_first_after(it, signposts, to) }
  prove every it in signposts {
    (it.is_within(from, to) or it.ends_like(before) or it.starts_like(after))
      == is_landmark(it, signposts, from, to)
  }

  signposts.filter(it => it.is_within(from, to) or it.ends_like(before) or it.starts_like(after))
}

// Whether these entries reach both ends of that time.
pub fn spans(signposts: [Signpost], from: Int, to: Int) -> Bool {
  signposts.any(it => it.earliest <= from) and signposts.any(it => it.latest >= to)
}
