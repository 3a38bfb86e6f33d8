// A picture of each volume, from its first transcribed page to its last.
import ./place { Kind, PageNumber, Volume }
import ./recheck { times_searched }
import ./survey { Survey }

pub table Shade  | label: Str {
  skipped        | "no entries"
  transcribed    | "transcribed"
  to_recheck     | "to recheck"
  searched_twice | "searched twice"
}

pub data Leaf { key page: PageNumber, shade: Shade }
pub data Book { key volume: Volume, kinds: List<Kind>, years: (Int, Int), leaves: List<Leaf> }

pub fn books(survey: Survey) -> List<Book> {
  places = survey.records.filter(it => not it.is_struck).map(it => it.place)
  open = survey.rechecks.flat_map(it => it.open)

  var all = List<Book>()
  for volume in Set.of(places.map(it => it.volume)) {
    own = places.filter(it => it.volume == volume)
    (pages, years) = (own.map(it => it.page).sorted(), own.map(it => it.year).sorted())

    var leaves = List<Leaf>()
    for page in pages[0]..=pages[pages.size - 1] {
      is_open = open.any(range => range.has(volume, page))
      leaves.push(Leaf {
        page,
        shade: shade_of(times_searched(survey.searches, volume, page), is_open, pages.has(page)),
      })
    }

    kinds = Kind.all.filter(kind => own.any(it => it.kind == kind))
    all.push(Book { volume, kinds, years: (years[0], years[years.size - 1]), leaves })
  }

  all.sorted_by(book => book.volume)
}

table shade_of(searches: Int, is_open: Bool, has_entries: Bool) -> Shade {
  0..=1 | true  | _     => :to_recheck
  0..=1 | false | true  => :transcribed
  0..=1 | false | false => :skipped
  _     | _     | _     => :searched_twice
}
