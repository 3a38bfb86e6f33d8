import random
import ./couple { Couple }
import ./helpers { all_accepted, correct, decide, groups, notebook_of }
import ./marks { Decision }
import ./place { references }
import ./survey { Survey }

fn lumbs(first: Str, second: Str) -> Text {
  "1760 b 3apr John s {first} Lumb\np3 1766 3apr Ann d {second} Lumb"
}

// How many matches there are to decide, and the pages of each gap.
fn matches_and_gaps(first: Str, second: Str) -> (Size, List<Text>) {
  found = Survey(notebook_of("Test", "v1 p1 {lumbs(first, second)}"))
  (found.matches.size, found.rechecks.map(it => references(it.open)))
}

test "a mother who's named alone is matched though she's misspelled, whichever entry is first" {
  (a, b) = each(("Margaret", "Margret"), ("Mary", "M_ry"), ("Sarah", "Sarrah"))
  expect matches_and_gaps(a, b) == (1, ["v1 p1–3"]) and matches_and_gaps(b, a) == (1, ["v1 p1–3"])
}

test "she isn't matched with a father, or with another mother" {
  (a, b) = each(("Mary", "Wm"), ("Margret", "Sarrah"))
  expect matches_and_gaps(a, b) == (0, []) and matches_and_gaps(b, a) == (0, [])
}

test "a doubtful Joan may be the father John, but names that are known to differ stay apart" {
  (first, second, expected) = each(
    ("John", "Joan?", "John Lumb: v1 p1–3"),
    ("Joan", "John", ""),
    ("Frances", "Francis", ""),
    ("Mary", "*", ""),
  )
  lines = "v1 p1 1760 b 3apr Ann d {first} Lumb\np3 1766 3apr Jas s {second} Lumb"
  found = Survey(notebook_of("Test", lines))
  expect found.matches.size == (if expected.is_empty() { 0 } else { 1 })
  expect found.rechecks.map(it => "{it.gap.parents.title()}: {references(it.open)}").join(", ")
    == expected
}

test "correcting the spelling of a mother who's named alone leaves the acceptance" {
  var notebook = all_accepted(lumbs("Margaret", "Margaret"))
  correct(edit notebook, 1, "p3 1766 3apr Ann d Margret Lumb")
  expect notebook.decisions() == [Decision { entry: 1, anchor: 0, verdict: :accepted }]
}

// Known and unknown names of both sexes, with slips, blots, doubts and a + for the mother.
const lone_parents: List<Text> = [
  "Margaret", "Margret", "Margarel", "Peggy", "Mary", "M_ry", "Mar_", "Mark", "Ma*", "Joan", "John",
  "Jo_n", "Joan?", "Frances", "Francis", "Keziah", "+ Keziah", "+ Kezia", "Wm", "W_lliam",
]

fn are_one_name(a: Str, b: Str) -> Bool {
  names.are_alike(names.forename(a.trim_prefix("+ ")), names.forename(b.trim_prefix("+ ")))
}

test "parents who are named alone are one person just when their names are alike" {
  for a in lone_parents {
    for b in lone_parents {
      found = Survey(notebook_of("Test", "v1 p1 {lumbs(a, b)}"))
      expect (a, b, found.families.size == 1) == (a, b, are_one_name(a, b))
      expect found.families.all(it => it.father is none or it.mother is none)

      // So they are for a correction, and for a search that was made before it.
      var notebook = all_accepted(lumbs(a, a))
      notebook.apply(:mark(Survey(notebook).rechecks[0].searched(:twice)))
      correct(edit notebook, 0, "3apr John s {b} Lumb")
      expect (a, b, notebook.decisions().size == 1) == (a, b, are_one_name(a, b))
      expect (a, b, Survey(notebook).rechecks.all(it => it.open.is_empty())) == (a, b, true)
    }
  }
}

test "a lone mother's children are one family in any order, and stay accepted as she's respelled" (
  seed: Int,
) {
  var chance = random.new(seed)
  spellings: List<Text> = ["Margaret", "Margret", "Margarett", "+ Margret", "Marg*t"]
  drawn = List.filled_by(8, _ => "Ann d {spellings[chance.below(spellings.size)]} Lumb")
  var notebook = all_accepted("1760 {drawn[..4].join("\n")}")
  for id, text in drawn[4..] { correct(edit notebook, id, text) }
  expect groups(notebook) == [[0, 1, 2, 3]] and notebook.decisions().size == 3
}

test "a father who's named alone is matched with a couple, but a mother isn't" {
  (alone, matches) = each(("Wm", 1), ("Mary", 0))
  expect matches_and_gaps(alone, "Wm + Mary").0 == matches
  expect matches_and_gaps("Wm + Mary", alone).0 == matches
}

test "a buried wife with no husband named is matched only with a lone mother" {
  (parents, matches) = each(("Joan", 1), ("John", 0), ("Wm + Joan", 0))
  lines = "v1 p1 1760 b Ann d {parents} Lumb\n1761 d Joan? w + Joan Lumb"
  expect Survey(notebook_of("Test", lines)).matches.size == matches
}

test "a family takes its parents from whichever entries are accepted into it" {
  (first, second, father, mother) = each(
    ("Mary", "Wm + Mary", "Wm", "Mary"),
    ("Wm + M_ry", "Mary", "Wm", "Mary"),
    ("Margret", "Margaret", "", "Margret"),
    ("Margret", "Margrit", "Margret", ""),
    ("Joan?", "John", "John", ""),
  )
  var notebook = notebook_of("Test", "v1 p1 {lumbs(first, second)}")
  decide(edit notebook, :accepted, 1, 0)
  expect Survey(notebook).families
      .map(it => (it.couple().father else "", it.couple().mother else ""))
    == [(father, mother)]
}

fn lumb(father: Text?, mother: Text?) -> Couple { Couple { surname: "Lumb", father, mother } }

fn filled(take own: Couple, other: Couple) -> Couple {
  own.fill_from(other)
  own
}

test "a lone mother isn't given a husband's name, though a couple may be given hers" {
  expect filled(lumb(none, "*"), lumb("Wm", "Mary")) == lumb(none, "*")
  expect filled(lumb("Wm", "*"), lumb(none, "Mary")) == lumb("Wm", "Mary")
  expect filled(lumb("Wm", none), lumb("Wm", "Mary")) == lumb("Wm", "Mary")
  expect filled(lumb("*", none), lumb(none, "Mary")) == lumb(none, "Mary")
  expect filled(lumb("Margret", none), lumb(none, "Margaret")) == lumb("Margret", none)
}

test "an entry that names no parents may be any family's, but isn't suggested for its parents" {
  expect lumb(none, none).could_be(each(lumb("Wm", none), lumb(none, "Mary"), lumb("Wm", "Mary")))
  lines = "v1 p1 1760 d Ann Lumb\n1761 Ann d {each("Wm", "Mary", "Wm + Mary")} Lumb"
  expect Survey(notebook_of("Test", lines)).matches.is_empty()
}
