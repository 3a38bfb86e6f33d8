// All that's worked out from a notebook. None of it is saved, so it can't drift from the
// transcript.
import ./family { Family }
import ./family_rules
import ./gaps { Gap }
import ./marks { Search, references }
import ./matching { Match }
import ./notebook { Notebook }
import ./recheck { Recheck }
import ./records { Record }

// Families are in order of surname, and rechecks in the order of the books. `unconfirmed` has the
// entries that are only in their family by a suggestion.
pub data Survey {
  records: List<Record>,
  families: List<Family>,
  matches: List<Match>,
  unconfirmed: Set<Size>,
  rechecks: List<Recheck>,
  searches: List<Search>,
}

pub fn Survey.new(notebook: Notebook) -> Survey {
  // This is what's drawn and exported, so its claims start from what's saved.
  spec decisions = notebook.decisions()
  claim result.records == records.read_all(notebook.transcript)
  claim result.searches == notebook.searches()

  claim family_rules.parts_rejected(result.families, decisions)
  claim family_rules.houses_each_once(result.families, result.records)
  claim family_rules.joins_accepted(result.families, result.records, decisions)
  claim family_rules.joins_suggested(result.families, result.matches)
  claim family_rules.joins_no_others(result.families, result.records, decisions, result.matches)

  // Just the entries of the suggested matches are shown and exported as undecided.
  claim every id: Size {
    result.unconfirmed.has(id) == any it in result.matches { it.members.has(id) }
  }

  // Each gap that's found in a family is listed, and no other.
  claim every family in result.families {
    every gap in gaps.find(family) {
      any it in result.rechecks { it.gap == gap }
    }
  }

  claim every it in result.rechecks {
    any family in result.families { gaps.find(family).has(it.gap) }
  }

  // Its pages are worked out from the transcript, and from all of her searches.

  claim every it in result.rechecks {
    recheck.has_range(it, result.records.filter_map(recheck.signpost_of))
  }

  claim every it in result.rechecks { recheck.leaves_out_searched(it, notebook.searches()) }

  all = records.read_all(notebook.transcript)
  assembly = matching.assemble(all, notebook.decisions())
  searches = notebook.searches()
  signposts = all.filter_map(recheck.signpost_of)
  found = assembly.families.flat_map(gaps.find)
  prove every gap in found {
    any it in assembly.families { gaps.find(it).has(gap) }
  }

  prove every it in assembly.families {
    every gap in gaps.find(it) { found.has(gap) }
  }

  rechecks = found.map(gap => recheck.plan(gap, signposts, searches))

  Survey {
    records: all,
    families: assembly.families.sorted_by(it => (it.surname.written.lower_ascii(), it.start.year)),
    matches: assembly.matches,
    unconfirmed: Set.of(assembly.matches.flat_map(it => it.members)),
    rechecks: rechecks.sorted_by(it => it.pages.map(range => (range.volume, range.first))),
    searches,
  }
}

pub fn Survey.family_of(self, id: Size) -> read Family? {
  @families.first_where(family => family.members.has(id))
}

// Why an entry seems to be missing, and any doubt about that or about its pages.
pub fn Survey.grounds(self, it: Recheck) -> Text {
  var sentences: List<Text> = [it.gap.reason()]
  if it.gap.entries.any(id => @unconfirmed.has(id)) {
    sentences.push("This rests on a match that's undecided.")
  }

  if not it.is_covered and it.status() == :open {
    sentences.push("It may be on a page that isn't transcribed yet.")
  }

  if it.is_split {
    sentences.push("It may also be at the end of one volume, or the start of the next.")
  }

  sentences.join(" ")
}

// The grounds, and what she has searched already.
pub fn Survey.explain(self, it: Recheck) -> Text {
  var sentences: List<Text> = [@grounds(it)]
  if it.open != it.pages {
    sentences.push("The rest of {references(it.pages)} has been searched twice.")
  }

  if it.open.all(range => recheck.is_all_searched(range, @searches)) {
    sentences.push("Searched once already.")
  }

  sentences.join(" ")
}
