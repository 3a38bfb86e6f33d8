// A picture of each volume, from its first transcribed page to its last.
import ./open_pages { is_searched_twice, times_searched }
import ./place { Kind, PageId, Place, Volume, lists }
import ./recheck { Recheck }
import ./survey { Survey }

pub table Shade  | label: Str {
  skipped        | "no entries"
  transcribed    | "transcribed"
  to_recheck     | "to recheck"
  searched_twice | "searched twice"
}

pub data Leaf { key at: PageId, shade: Shade }
pub data Book { key volume: Volume, kinds: List<Kind>, years: (Int, Int), leaves: List<Leaf> }

// A page is to recheck while a gap that's shown lists it, however often it was searched for other
// families. Hiding that gap doesn't make it searched twice.
spec fn has_true_shade(leaf: Leaf, volume: Volume, survey: Survey, shown: [Recheck]) -> Bool {
  is_done = is_searched_twice(survey.searches.filter(it => not it.is_struck), leaf.at)
  is_listed = any it in survey.rechecks { lists(it.open, leaf.at) }
  is_shown = any it in shown { lists(it.open, leaf.at) }
  leaf.at.volume == volume
    and (leaf.shade == :to_recheck) == is_shown
    and (leaf.shade == :searched_twice) == (is_done and not is_listed and not is_shown)
}

spec fn shows(book: Book, place: Place) -> Bool {
  book.volume == place.volume and any leaf in book.leaves { leaf.at.page == place.page }
}

pub fn books(survey: Survey, shown: [Recheck]) -> List<Book> {
  claim every book in result {
    every leaf in book.leaves { has_true_shade(leaf, book.volume, survey, shown) }
  }

  // Each entry's page is in the picture.
  claim every it in survey.records {
    it.is_struck or any book in result { shows(book, it.place) }
  }

  places = survey.records.filter(it => not it.is_struck).map(it => it.place)
  searches = survey.searches.filter(it => not it.is_struck)
  (open, wanted) = (survey.rechecks.flat_map(it => it.open), shown.flat_map(it => it.open))

  volumes = Set.of(places.map(it => it.volume))
  var all = List<Book>()
  for volume in volumes {
    invariant every book in all {
      every leaf in book.leaves { has_true_shade(leaf, book.volume, survey, shown) }
    }

    invariant every it in places {
      _rest.has(it.volume) or any book in all { shows(book, it) }
    }

    own = places.filter(it => it.volume == volume)
    (pages, years) = (own.map(it => it.page).sorted(), own.map(it => it.year).sorted())

    prove every it in own { pages.has(it.page) }
    prove every it in own { pages[0] <= it.page <= pages[pages.size - 1] }

    var leaves = List<Leaf>()
    for page in pages[0]..=pages[pages.size - 1] {
      invariant every leaf in leaves { has_true_shade(leaf, volume, survey, shown) }
      invariant every it in own {
        it.page >= page or any leaf in leaves { leaf.at.page == it.page }
      }

      at = PageId { volume, page }
      is_open = open.any(range => range.has(at))
      prove is_open == any it in survey.rechecks { lists(it.open, at) }
      is_wanted = wanted.any(range => range.has(at))
      prove is_wanted == any it in shown { lists(it.open, at) }
      is_done = not is_open and times_searched(searches, at) >= 2
      leaves.push(Leaf { at, shade: shade_of(is_wanted, is_done, pages.has(page)) })
    }

    kinds = Kind.all.filter(kind => own.any(it => it.kind == kind))
    all.push(Book { volume, kinds, years: (years[0], years[years.size - 1]), leaves })
  }

  all.sorted_by(book => book.volume)
}

table shade_of(is_wanted: Bool, is_done: Bool, has_entries: Bool) -> Shade {
  true  | _     | _     => :to_recheck
  false | true  | _     => :searched_twice
  false | false | true  => :transcribed
  false | false | false => :skipped
}
