import json
import ./helpers { all_accepted, correct, decide, groups, notebook_of }
import ./notebook { Notebook }
import ./survey { Survey }

// Whether the acceptance of this entry, in Wm and Mary Hartley's family, outlasts the corrections.
fn stays(entry: Str, corrections: Str) -> Bool {
  var notebook = all_accepted("1760 John s Wm + Mary Hartley\n1761 {entry}")
  marks = copy notebook.marks
  expect marks.size == 1
  correct(edit notebook, 1, corrections)
  notebook.marks == marks
}

const ann = "Ann d Wm + Mary Hartley"

test "a correction that leaves the names matching leaves the acceptance" {
  expect stays(
    ann,
    each(
      "v2 p9 1790 d 3apr Job s Wm + Mary Hartley, weaver",
      "Ann d Gulielmus + Molly H_rtley?",
      "Ann d Wm Hartley",
      "Ann d * + Mary *",
      `Ann d "`,
      "{ann} 1761\n{ann}",
    ),
  )
}

test "another surname or parent ends it, even by way of a wording that can't be read" {
  expect not stays(
    ann,
    each(
      "Ann d Wm + Mary Holt",
      "Ann d Jos + Mary Hartley",
      "Ann d Wm + Alice Hartley",
      "Ann d Mary Hartley",
      "Ann d Wm\nAnn d Wm Holt",
      "Ann d Wm *\nAnn d Wm Holt",
      "Ann d Wm Holt\n{ann}",
    ),
  )
  expect not stays("m Wm Hartley + Mary Lee", "Wm Hartley + Alice Lee")
  expect not stays("d Mary w Wm Hartley", "Mary w Jos Hartley")
}

test "a name that's filled in has to be the family's" {
  partial = each("Ann d Wm Hartley", "Ann d Wm + * Hartley", "d John Hartley")
  expect stays(partial, ann) and not stays(partial, "Ann d Wm + Alice Hartley")
}

test "a ditto lapses only if it copies the name that changed, even while it's struck out" {
  var notebook = all_accepted("1760 {ann}\n1761 {ann}\n1762 Job s \"\n1763 Sue d Wm + \" \"")
  notebook.apply(:strike(2, each(false, true)))
  correct(edit notebook, 1, "Ann d Jos + Mary Hartley")
  expect notebook.decisions() == [Decision { entry: 3, anchor: 0, verdict: :accepted }]
}

test "a ditto that's moved under other parents lapses" {
  var notebook = all_accepted("1760 Sue d Tho Holt\np2 {ann}\n1762 Job s \"")
  correct(edit notebook, 2, `p1 Job s "`)
  expect notebook.marks.is_empty() and groups(notebook) == [[0, 2], [1]]
}

test "a ditto that's away is judged by the names that it had, though their source has changed" {
  var notebook = all_accepted("1760 {ann}\n1761 {ann}\n1762 Job s \"")
  correct(edit notebook, 2, `v2 Job s "`)
  correct(edit notebook, 1, "Ann d Tho Holt")
  expect notebook.decisions() == [Decision { entry: 2, anchor: 0, verdict: :accepted }]
  correct(edit notebook, 2, `v1 Job s "`)
  expect notebook.marks.is_empty()
}

test "it's judged by its own names, and not by an older wording or another spelling of its family's" {
  lines = "1762 Sue d Wm H_rtley\n1760 {ann}\n1761 Jas s Wm Hartly\n1763 Job s Wm Hartley"
  var notebook = all_accepted(lines)
  correct(edit notebook, 3, `Job s Tho Lee` + "\n" + `Job s "`)
  decide(edit notebook, :accepted, 3, 1)
  marks = copy notebook.marks
  correct(edit notebook, 3, `v2 Job s "` + "\n" + `v1 Job s "`)
  expect notebook.marks == marks and groups(notebook) == [[0, 1, 2, 3]]
}

test "a ditto that was saved with nothing to copy, and no hidden names, is judged as its family" {
  var notebook = all_accepted("1760 Sue d Tho Holt\np2 {ann}\n1762 Job s \"")
  correct(edit notebook, 2, `v2 Job s "`)
  saved = json.encode(notebook).cut_text(`,"hidden_names"`).0 + "}"
  notebook = json.decode<Notebook>(saved)
  expect notebook.hidden_names.is_empty()

  (page, accepted) = each(("p2", 1), ("p1", 0))
  correct(edit notebook, 2, "v1 {page} Job s \"")
  expect notebook.marks.size == accepted
}

const siblings = "v1 p1 1760 {ann}\n1761 {ann}\n1762 {ann}\n1763 {ann}"

test "two families that she parted stay apart when either's first entry leaves" {
  var notebook = notebook_of("Test", siblings)
  decide(edit notebook, :accepted, 1, 0)
  decide(edit notebook, :accepted, 3, 2)
  decide(edit notebook, :rejected, 2, 0)
  for id in each([0, 2], [2, 0]) {
    correct(edit notebook, id, "Ann d Tho Holt")
    expect Survey(notebook).matches.is_empty()
  }

  expect groups(notebook) == [[0], [1], [2], [3]]
}

test "an entry's own rejection isn't left with the family that it joined instead" {
  var notebook = notebook_of("Test", siblings)
  decide(edit notebook, :rejected, 3, 0)
  decide(edit notebook, :accepted, 3, 1)
  correct(edit notebook, 3, "Ann d Tho Holt")
  expect notebook.decisions() == [Decision { entry: 3, anchor: 0, verdict: :rejected }]
}
