// Turns the gaps inside out, so that she can open each page once and look for everyone on it.
import ./carry { carry_forward }
import ./family { Family }
import ./gaps { Gap }
import ./heading { Heading }
import ./marks { Mark, Search, Times }
import ./names
import ./notebook { Notebook }
import ./open_pages { is_searched_twice }
import ./place { PageId, Pages, lists }
import ./recheck { Recheck }
import ./scope { counts_for, is_meant }

// A page to recheck, and how many gaps list it.
pub data Stop { key at: PageId, gaps: Size }

pub fn stops(shown: [Recheck]) -> List<Stop> {
  // It has exactly the pages that these gaps still list, each once and in the order of the books.
  claim every at: PageId {
    (any stop in result { stop.at == at }) == any it in shown { lists(it.open, at) }
  }

  claim every n in 1..result.size { result[n - 1].at < result[n].at }
  claim every stop in result { stop.gaps == shown.count(it => lists(it.open, stop.at)) }

  pages = pages_in(shown.flat_map(it => it.open))
  pages.keys().sorted().map(at => Stop { at, gaps: shown.count(it => it.wants(at)) })
}

fn pages_in(ranges: [Pages]) -> Set<PageId> {
  claim every at: PageId { result.has(at) == lists(ranges, at) }

  var pages = Set<PageId>()
  for done, range in ranges {
    invariant every at: PageId { pages.has(at) == lists(ranges[..done], at) }

    for page in range.first..=range.last {
      invariant every at: PageId {
        is_added = at.volume == range.volume and range.first <= at.page < page
        pages.has(at) == (lists(ranges[..done], at) or is_added)
      }

      pages.add(PageId { volume: range.volume, page })
    }
  }

  pages
}

// They're in order of surname, with each family's together.
pub fn gaps_on(at: PageId, shown: [Recheck]) -> List<Recheck> {
  claim is_permutation(result, shown.filter(it => lists(it.open, at)))

  shown.filter(it => it.wants(at)).sorted_by(it => {
    gap = it.gap
    (names.sort_key(gap.parents.surname), gap.parents.title(), gap.family, gap.from.earliest())
  })
}

// Where the chosen page is in the list. If it has left, the next is taken, or else the first.
pub fn chosen_index(all: [Stop], chosen: PageId?) -> Size {
  at = chosen else return 0
  all.find_where(it => it.at >= at) else 0
}

// The earliest of the pages with most gaps.
pub fn busiest(all: [Stop]) -> Size? {
  claim (result is none) == all.is_empty()
  claim if result is some(best) {
    every n, it in all {
      it.gaps < all[best].gaps or (it.gaps == all[best].gaps and best <= n)
    }
  }

  most = try all.map(it => it.gaps).max()
  all.find_where(it => it.gaps == most)
}

// Says that she has looked through this page for all these gaps, and found nothing. It's a single
// search, so it's one look however many of them are, or come to be, in the same family.
pub fn searched(at: PageId, gaps: [Recheck], times: Times) -> Mark {
  require gaps.size > 0
  claim result is :searched([search])
    and search.times == times
    and search.pages == Pages { volume: at.volume, first: at.page, last: at.page }

  // For each family, it counts just as the search of one of these gaps would, however they regroup.
  claim result is :searched([search]) and every families: List<Family> {
    every family in families {
      counts_for(search, family, families)
        == any it in gaps { is_meant(family, it.gap.sought_family(), families) }
    }
  }

  // One look never ends a page.
  claim if times == :once and result is :searched(searches) { not is_searched_twice(searches, at) }

  sought = gaps.map(it => it.gap.sought_family())
  titles = Map.of(gaps, it => (it.gap.family, it.gap.parents.title())).values()
  :searched([
    Search {
      pages: Pages.of_one(at),
      times,
      sought: titles.join(", "),
      family: sought[0],
      others: sought[1..],
    },
  ])
}

// Whether the gap has this family's first entry and names.
spec fn is_home(family: Family, gap: Gap) -> Bool {
  family.members.has(gap.family) and family.couple() == gap.parents
}

// However alike other families are, marking a page counts for none that wasn't shown on it.
pub proof fn spares_others(at: PageId, gaps: [Recheck], times: Times, families: [Family]) {
  require gaps.size > 0
  require every it in gaps {
    any family in families { is_home(family, it.gap) }
  }

  claim searched(at, gaps, times) is :searched([search]) and every family in families {
    if counts_for(search, family, families) {
      any it in gaps { is_home(family, it.gap) }
    }
  }
}

// Where entering this page's reference would take the line, in the register that its gaps all want.
pub fn heading_at(at: PageId, shown: [Recheck], notebook: Notebook) -> Heading {
  spec there = shown.filter(it => lists(it.open, at))
  spec typed = Heading { volume: at.volume, page: at.page }
  claim result.volume == at.volume and result.page == at.page
  claim if there.size > 0
      and every it in there { it.gap.missing_kind() == there[0].gap.missing_kind() } {
    result == carry_forward(notebook, Heading { ..typed, kind: there[0].gap.missing_kind() })
  } else {
    result == carry_forward(notebook, typed)
  }

  wanted = shown.filter(it => it.wants(at)).map(it => it.gap.missing_kind())
  kind = if wanted.size > 0 and wanted.all(it => it == wanted[0]) { some(wanted[0]) } else { none }
  carry_forward(notebook, Heading { volume: at.volume, page: at.page, kind })
}
