// All that's worked out from a notebook. None of it is saved, so it can't drift from the
// transcript.
import ./family { Family }
import ./gaps
import ./matching { Match }
import ./notebook { Notebook }
import ./recheck { Recheck }
import ./records { Record }

// Families are in order of surname, and rechecks in the order of the books. `unconfirmed` has the
// entries that are only in their family by a suggestion.
pub data Survey {
  records: List<Record>,
  families: List<Family>,
  matches: List<Match>,
  unconfirmed: Set<Size>,
  rechecks: List<Recheck>,
}

pub fn Survey.new(notebook: Notebook) -> Survey {
  all = records.read_all(notebook.transcript)
  assembly = matching.assemble(all, notebook.decisions())
  searches = notebook.searches()
  rechecks = assembly.families.flat_map(gaps.find).map(gap => recheck.plan(gap, all, searches))

  Survey {
    records: all,
    families: assembly.families.sorted_by(it => (it.surname.written.lower_ascii(), it.start.year)),
    matches: assembly.matches,
    unconfirmed: Set.of(assembly.matches.flat_map(it => it.members)),
    rechecks: rechecks.sorted_by(it => it.pages.map(range => (range.volume, range.first))),
  }
}

pub fn Survey.family_of(self, id: Size) -> read Family? {
  @families.first_where(family => family.members.has(id))
}
