// Turns the gaps inside out, so that she can open each page once and look for everyone on it.
import ./line { Heading }
import ./marks { Pages, Search, Times }
import ./names
import ./notebook { Notebook }
import ./place { PageId }
import ./recheck { Recheck, lists }
import ./typing { carry_forward }

// A page to recheck, and how many gaps list it.
pub data Stop { key at: PageId, gaps: Size }

pub fn stops(shown: [Recheck]) -> List<Stop> {
  // It has exactly the pages that these gaps still list, each once and in the order of the books.
  claim every at: PageId {
    (any stop in result { stop.at == at }) == any it in shown { lists(it.open, at.volume, at.page) }
  }

  claim every n in 1..result.size { result[n - 1].at < result[n].at }
  claim every stop in result {
    stop.gaps == shown.count(it => lists(it.open, stop.at.volume, stop.at.page))
  }

  var pages = Set<PageId>()
  for range in shown.flat_map(it => it.open) {
    for page in range.first..=range.last { pages.add(PageId { volume: range.volume, page }) }
  }

  pages.keys().sorted().map(at => Stop { at, gaps: shown.count(it => it.wants(at)) })
}

// They're in order of surname, with each family's together.
pub fn gaps_on(at: PageId, shown: [Recheck]) -> List<Recheck> {
  claim is_permutation(result, shown.filter(it => lists(it.open, at.volume, at.page)))

  shown.filter(it => it.wants(at)).sorted_by(it => {
    gap = it.gap
    (names.sort_key(gap.parents.surname), gap.parents.title(), gap.family, gap.from.earliest())
  })
}

// Where the chosen page is in the list. If it has left, the next is taken, or else the first.
pub fn position(all: [Stop], chosen: PageId?) -> Size {
  at = chosen else return 0
  all.find_where(it => it.at >= at) else 0
}

// The earliest of the pages with most gaps.
pub fn busiest(all: [Stop]) -> Size? {
  claim (result is none) == all.is_empty()
  claim if result is some(best) {
    every n, it in all {
      it.gaps < all[best].gaps or (it.gaps == all[best].gaps and best <= n)
    }
  }

  most = try all.map(it => it.gaps).max()
  all.find_where(it => it.gaps == most)
}

// Says that she has looked through this page for all these gaps, and found nothing. It's a single
// search, so it's one look however many of them are, or come to be, in the same family.
pub fn searched(at: PageId, gaps: [Recheck], times: Times) -> Search {
  require gaps.size > 0

  sought = gaps.map(it => it.gap.sought_family())
  titles = Map.of(gaps, it => (it.gap.family, it.gap.parents.title())).values()
  Search {
    pages: Pages { volume: at.volume, first: at.page, last: at.page },
    times,
    sought: titles.join(", "),
    family: sought[0],
    others: sought[1..],
  }
}

// Where entering this page's reference would take the line, in the register that its gaps all want.
pub fn heading_at(at: PageId, shown: [Recheck], notebook: Notebook) -> Heading {
  claim result.volume == at.volume and result.page == at.page

  wanted = shown.filter(it => it.wants(at)).map(it => it.gap.missing_kind())
  kind = if wanted.size > 0 and wanted.all(it => it == wanted[0]) { some(wanted[0]) } else { none }
  carry_forward(notebook, Heading { volume: at.volume, page: at.page, kind })
}
