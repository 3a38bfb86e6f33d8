// Takes the pages that have been searched twice out of a gap's range.
import ./marks { Search }
import ./place { PageId, Pages, lists }

// Whether the page is in a search that's marked twice, or in two searches.
pub spec fn is_searched_twice(searches: [Search], at: PageId) -> Bool {
  searches.count(it => it.pages.has(at))
      + searches.count(it => it.pages.has(at) and it.times == :twice)
    >= 2
}

pub fn times_searched(searches: [Search], at: PageId) -> Int {
  claim (result >= 2) == is_searched_twice(searches, at)

  searches.sum(it => if it.pages.has(at) { it.times.count } else { 0 })
}

pub fn is_all_searched(range: Pages, searches: [Search]) -> Bool {
  every page in range.first..=range.last {
    times_searched(searches, PageId { volume: range.volume, page }) > 0
  }
}

pub fn still_open(ranges: [Pages], searches: [Search]) -> List<Pages> {
  claim every at: PageId {
    lists(result, at) == (lists(ranges, at) and not is_searched_twice(searches, at))
  }

  var open = List<Pages>()
  for range in ranges { add_open_pages(edit open, range, searches) }

  open
}

fn add_open_pages(edit open: List<Pages>, range: Pages, searches: [Search]) {
  claim every at: PageId {
    lists(open, at)
      == (lists(old open, at) or (range.has(at) and not is_searched_twice(searches, at)))
  }

  for page in range.first..=range.last {
    invariant every at: PageId {
      is_added = range.has(at) and at.page < page and not is_searched_twice(searches, at)
      lists(open, at) == (lists(old open, at) or is_added)
    }

    next = PageId { volume: range.volume, page }
    if times_searched(searches, next) < 2 { add_page(edit open, next) }
  }
}

fn add_page(edit ranges: List<Pages>, next: PageId) {
  claim every at: PageId { lists(ranges, at) == (lists(old ranges, at) or at == next) }

  if ranges.last() is some(run) and run.volume == next.volume and run.last == next.page - 1 {
    ranges[ranges.size - 1] = Pages { ..run, last: next.page }
  } else {
    ranges.push(Pages.of_one(next))
  }
}
