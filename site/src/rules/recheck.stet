// A gap with the pages to look through again: its range, less those that are searched twice.
import ./gap_range {
  Signpost, is_first_after, is_in_range, is_landmark, is_last_before, pages_between, spans,
}
import ./gaps { Gap }
import ./marks { Mark, Search, Times }
import ./open_pages { is_all_searched, is_searched_twice, still_open }
import ./place { PageId, Pages, lists }

// `pages` are where the missing entry should be, and `open` is what's left of them to search.
// `searched_pages` has the pages of each search that counts for its family.
// `is_covered` is false if the transcript doesn't reach both ends of the gap's years, and
// `is_split` is true if it has pages in several volumes, none of which reaches both.
pub data Recheck {
  gap: Gap,
  pages: List<Pages>,
  open: List<Pages>,
  searched_pages: List<Pages>,
  is_covered: Bool,
  is_split: Bool,
  is_searched_once: Bool,
}

pub type Status = open | not_transcribed | exhausted

pub fn Recheck.status(self) -> Status {
  // The page and the export offer a gap's pages only if it's :open.
  claim (result == :open) == (@open.size > 0)

  // She's only told that all has been searched if it has pages, and its years are transcribed.
  claim if result == :exhausted { @pages.size > 0 and @is_covered }

  if not @open.is_empty() {
    :open
  } else if @pages.is_empty() or not @is_covered {
    :not_transcribed
  } else {
    :exhausted
  }
}

pub fn Recheck.wants(self, at: PageId) -> Bool {
  claim result == lists(@open, at)

  @open.any(it => it.has(at))
}

// For a page that it still wants, this means just once.
pub fn Recheck.was_searched(self, at: PageId) -> Bool {
  claim result == lists(@searched_pages, at)

  @searched_pages.any(it => it.has(at))
}

// Says that she has looked through the open pages for this family, and found nothing.
pub fn Recheck.searched(self, times: Times) -> Mark {
  family = @gap.sought_family()
  :searched(@open.map(pages => Search { pages, times, sought: @gap.sought(), family }))
}

// In each volume, the range runs from the first landmark of the missing kind to the last.
pub spec fn has_range(it: Recheck, signposts: [Signpost]) -> Bool {
  of_kind = signposts.filter(signpost => signpost.kind == it.gap.missing_kind())
  every at: PageId {
    lists(it.pages, at) == is_in_range(of_kind, at, it.gap.from.earliest(), it.gap.to.latest())
  }
}

// The pages that are left out are exactly those that have been searched twice.
pub spec fn leaves_out_searched(it: Recheck, searches: [Search]) -> Bool {
  every at: PageId {
    lists(it.open, at) == (lists(it.pages, at) and not is_searched_twice(searches, at))
  }
}

// `searches` are those that count for the gap's family.
pub fn plan(gap: Gap, all_signposts: [Signpost], searches: [Search]) -> Recheck {
  spec of_kind = all_signposts.filter(it => it.kind == gap.missing_kind())
  spec start = gap.from.earliest()
  spec end = gap.to.latest()
  claim result.gap == gap
  claim has_range(result, all_signposts)
  claim leaves_out_searched(result, searches)
  claim result.searched_pages == searches.map(it => it.pages)

  // Its years only count as transcribed if entries of the missing kind reach both ends of them.
  claim result.is_covered
    == ((any it in of_kind { it.earliest <= start }) and (any it in of_kind { it.latest >= end }))

  // No page is overlooked that has an entry of the missing kind from the time of the gap.
  claim every it in all_signposts {
    is_in_gap = it.latest >= start and it.earliest <= end
    if is_in_gap and it.kind == gap.missing_kind() { lists(result.pages, it.at) }
  }

  // Nor is the page of the entry on either side, whichever volumes those two are in.
  claim every before in of_kind {
    every after in of_kind {
      are_sides = is_last_before(before, of_kind, start) and is_first_after(after, of_kind, end)
      if are_sides and start <= end {
        lists(result.pages, before.at) and lists(result.pages, after.at)
      }
    }
  }

  kind = gap.missing_kind()
  signposts = all_signposts.filter(it => it.kind == kind)
  (from, to) = (gap.from.earliest(), gap.to.latest())
  pages = pages_between(signposts, from, to)
  prove every it in of_kind {
    if is_landmark(it, of_kind, from, to) { lists(pages, it.at) }
  }

  is_covered = spans(signposts, from, to)
  is_split = pages.size > 1 and not pages.any(range => {
    spans(signposts.filter(it => it.at.volume == range.volume), from, to)
  })

  open = still_open(pages, searches)
  is_searched_once = open.all(range => is_all_searched(range, searches))
  searched_pages = searches.map(it => it.pages)
  Recheck { gap, pages, open, searched_pages, is_covered, is_split, is_searched_once }
}
