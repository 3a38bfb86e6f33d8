// All that's worked out from a notebook. None of it is saved, so it can't drift from the
// transcript.
import ./family { Family }
import ./family_rules
import ./gap_range { Signpost, signpost_of }
import ./gaps { Gap }
import ./marks { Search }
import ./matching { Match }
import ./notebook { Notebook }
import ./place { references }
import ./recheck { Recheck }
import ./records { Record }
import ./scope { Scope, counts_for }

// Families are in order of surname, and rechecks in the order of the books. `unconfirmed` has the
// entries that are only in their family by a suggestion.
pub data Survey {
  records: List<Record>,
  families: List<Family>,
  matches: List<Match>,
  unconfirmed: Set<Size>,
  rechecks: List<Recheck>,
  searches: List<Search>,
}

pub fn Survey.new(notebook: Notebook) -> Survey {
  // This is what's drawn and exported, so its claims start from what's saved.
  spec decisions = notebook.decisions()
  claim result.records == records.read_all(notebook.transcript)
  claim result.searches == notebook.searches()

  claim family_rules.parts_rejected(result.families, decisions)
  claim family_rules.houses_each_once(result.families, result.records)
  claim family_rules.joins_accepted(result.families, result.records, decisions)
  claim family_rules.joins_suggested(result.families, result.matches)
  claim family_rules.joins_no_others(result.families, result.records, decisions, result.matches)

  // Just the entries of the suggested matches are shown and exported as undecided.
  claim every id: Size {
    result.unconfirmed.has(id) == any it in result.matches { it.members.has(id) }
  }

  // Each gap that's found in a family is listed, and no other.
  claim every family in result.families {
    every gap in gaps.find(family) {
      any it in result.rechecks { it.gap == gap }
    }
  }

  claim every it in result.rechecks {
    any family in result.families { gaps.find(family).has(it.gap) }
  }

  // Its pages are worked out from the transcript, and from the searches that count for its family.
  claim every it in result.rechecks {
    recheck.has_range(it, result.records.filter_map(signpost_of))
  }

  claim every it in result.rechecks {
    any family in result.families { is_gap_of(it, family, result.families, notebook.searches()) }
  }

  all = records.read_all(notebook.transcript)
  assembly = matching.assemble(all, notebook.decisions())
  searches = notebook.searches()
  signposts = all.filter_map(signpost_of)
  rechecks = plan_all(assembly.families, signposts, searches)
  spec unsorted = assembly.families
  families = assembly.families.sorted_by(it => (it.surname.written.lower_ascii(), it.start.year))
  prove every it in rechecks {
    any family in families { is_gap_of(it, family, families, searches) }
  } by {
    in_any_order(it, unsorted, families, searches)
  }

  Survey {
    records: all,
    families,
    matches: assembly.matches,
    unconfirmed: Set.of(assembly.matches.flat_map(it => it.members)),
    rechecks: rechecks.sorted_by(it => it.pages.map(range => (range.volume, range.first))),
    searches,
  }
}

// Whether it's one of this family's gaps, less just the pages that were searched twice for them.
spec fn is_gap_of(it: Recheck, family: Family, families: [Family], searches: [Search]) -> Bool {
  own = searches.filter(search => counts_for(search, family, families))
  gaps.find(family).has(it.gap)
    and recheck.leaves_out_searched(it, own)
    and it.searched_pages == own.map(search => search.pages)
}

// Sorting the families doesn't change whom a search counts for.
proof fn in_any_order(it: Recheck, unsorted: [Family], sorted: [Family], searches: [Search]) {
  require is_permutation(unsorted, sorted)
  require any family in unsorted { is_gap_of(it, family, unsorted, searches) }
  claim any family in sorted { is_gap_of(it, family, sorted, searches) }

  own = unsorted.first_where(family => is_gap_of(it, family, unsorted, searches)) else return

  filter_same(
    searches,
    search => counts_for(search, own, sorted),
    search => counts_for(search, own, unsorted),
  )
}

fn plan_all(families: [Family], signposts: [Signpost], searches: [Search]) -> List<Recheck> {
  claim every family in families {
    every gap in gaps.find(family) {
      any it in result { it.gap == gap }
    }
  }

  claim every it in result { recheck.has_range(it, signposts) }
  claim every it in result {
    any family in families { is_gap_of(it, family, families, searches) }
  }

  scopes = scope.of_each(searches, families)
  var rechecks = List<Recheck>()
  for family in families {
    invariant every it in rechecks {
      any other in families { is_gap_of(it, other, families, searches) }
    }

    found = gaps.find(family)
    if found.is_empty() { continue }

    var own = List<Search>()
    for at, search in searches {
      invariant own == searches[..at].filter(it => counts_for(it, family, families))

      if scopes[at].has(family) { own.push(search) }
    }

    prove own == searches.filter(search => counts_for(search, family, families))
    planned = found.map(gap => recheck.plan(gap, signposts, own))
    prove every it in planned { is_gap_of(it, family, families, searches) }
    rechecks.extend(planned)
  }

  rechecks
}

pub fn Survey.family_of(self, id: Size) -> read Family? {
  @families.first_where(family => family.members.has(id))
}

// Why an entry seems to be missing, and any doubt about that or about its pages.
pub fn Survey.grounds(self, it: Recheck) -> Text {
  var sentences: List<Text> = [it.gap.reason()]
  if it.gap.entries.any(id => @unconfirmed.has(id)) {
    sentences.push("This rests on a match that's undecided.")
  }

  if not it.is_covered and it.status() == :open {
    sentences.push("It may be on a page that isn't transcribed yet.")
  }

  if it.is_split {
    sentences.push("It may also be at the end of one volume, or the start of the next.")
  }

  sentences.join(" ")
}

// The grounds, and what she has searched already.
pub fn Survey.explain(self, it: Recheck) -> Text {
  var sentences: List<Text> = [@grounds(it)]
  if it.open != it.pages {
    sentences.push("The rest of {references(it.pages)} has been searched twice.")
  }

  if it.is_searched_once { sentences.push("Searched once already.") }

  sentences.join(" ")
}
