import ./helpers { notebook_of }
import ./page_map
import ./parishes { five_gaps }
import ./report
import ./scope { surnames_in }
import ./sessions { Draft, Step, play }

fn narrowed(lines: Str, typed: Str) -> Shortlist {
  Shortlist(Survey(notebook_of("Test", lines)), surnames_in(typed))
}

test "surnames have spaces or commas between them" {
  expect surnames_in(" Holt,Sugden  O'Neil, ,H_rtley? Holt")
    == ["Holt", "Sugden", "O'Neil", "H_rtley?"]
  expect surnames_in(each("", " , ")).is_empty()
}

test "only the gaps of families that match a surname are shown, by the usual comparisons" {
  for (typed, count, sentence) in [
    ("", 5, "0 gaps hidden."),
    ("Holt, Sugden", 1, "4 gaps hidden. Sugden matches no family."),
    ("hartly", 4, "1 gap hidden."),
    ("H_lt Lumb Clegg", 1, "4 gaps hidden."),
    ("Wm *", 0, "5 gaps hidden. Wm, * match no family."),
  ] {
    found = narrowed(five_gaps, typed)
    expect (found.open.size, found.sentence()) == (count, "{sentence}")
  }
}

test "gaps to watch for are hidden and counted too, but not those that are exhausted" {
  lines = "{five_gaps}\nv1 p6 1780 Job s Hy Lee\n1782 Job s Hy Lee\nnil p1-3 twice Holt"
  expect narrowed(lines, "Lee").waiting.size == 1
  found = narrowed(lines, "Hartley")
  expect found.waiting.is_empty() and found.sentence() == "0 gaps hidden, and 1 more to watch for."
}

test "hiding a gap takes its pages off the strip, but never shades them as searched" {
  found = Survey(notebook_of("Test", "{five_gaps}\nnil v1 p1 twice Holt\nnil v1 p5 twice"))
  expect page_map.books(found, Shortlist(found, ["Holt"]).open)[0].leaves.map(it => it.shade)
    == [:transcribed, :to_recheck, :to_recheck, :transcribed, :searched_twice]
}

test "after any session, giving surnames changes no gap, search or line of the export" (
  opening: List<Draft>,
  steps: List<Step>,
) {
  before = play(opening, steps).notebook
  var after = copy before
  after.apply(:narrow(["Sugden"]))
  expect Survey(after).rechecks == Survey(before).rechecks
  expect report.write(after) == report.write(before)
}
