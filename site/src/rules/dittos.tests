// What a ditto copies after entries are corrected or moved.
import random
import ./helpers { decide, move, notebook_of, one_of, places, readings }
import ./marks { Decision }
import ./typing { interpret }

test "a ditto keeps its parents when a wrong page is corrected from the bottom up" {
  var notebook = notebook_of("Test", "v1 p13 1760 Job s Tho Lee\np41 Ann d Wm Holt\nJas s \"")
  notebook.apply(interpret(notebook, `p14 Jas s "`, correcting: 2))
  notebook.apply(interpret(notebook, "p14 Ann d Wm Holt", correcting: 1))
  expect readings(notebook)[2] == "Jas, son of Wm Holt, baptized 1760"
}

test "correcting a year doesn't change what a ditto copies" {
  var notebook = notebook_of("Test", "v1 p13 1760 Job s Tho Lee\nAnn d Wm Holt\nJas s \"")
  notebook.apply(:strike(1, true))
  notebook.apply(interpret(notebook, `1761 Jas s "`, correcting: 2))
  expect readings(notebook)[2] == "Jas, son of Wm Holt, baptized 1761"
}

test "a ditto that's moved copies from its new page, and one that stays isn't disturbed" {
  lines = "v1 p5 1760 Job s Tho Lee\np9 Ann d Wm Holt\nJas s \"\np5 Dan s \""
  var notebook = notebook_of("Test", lines)
  notebook.apply(interpret(notebook, `p5 Jas s "`, correcting: 2))
  expect readings(notebook)[2] == "Jas, son of Tho Lee, baptized 1760"
  notebook.apply(interpret(notebook, `p9 Jas s "`, correcting: 2))
  notebook.apply(interpret(notebook, "p5 Ann d Wm Holt", correcting: 1))
  expect readings(notebook)[2..]
    == ["Jas, son of Wm Holt, baptized 1760", "Dan, son of Tho Lee, baptized 1760"]
}

test "within a run, a ditto still copies an entry that's struck out, or typed before a missed one" {
  lines = "v1 p5 1760 3apr Ann d Wm Holt\np4 1may Job s Tho Lee\np5 9 Jas s \""
  var notebook = notebook_of("Test", lines)
  notebook.apply(:strike(0, each(false, true)))
  move(edit notebook, 1, 3, "v2 p7 1761 d")
  expect readings(notebook)[2] == "Jas, son of Wm Holt, buried 9 Apr 1761"
}

test "a ditto that copied from before the run copies from its new page, and its acceptance lapses" {
  lines =
    "v1 p1 1760 Sue d Tho Holt\np2 Ann d Wm Lee\n1762 Job s \"\n1764 Dan s \"\n1766 Hy s Wm Lee"
  var notebook = notebook_of("Test", lines)
  for entry in 2..=4 { decide(edit notebook, :accepted, entry, 1) }

  move(edit notebook, 3, 5, "p1")
  expect readings(notebook)[2..4]
    == ["Job, son of Tho Holt, baptized 1762", "Dan, son of Tho Holt, baptized 1764"]
  expect notebook.decisions() == [Decision { entry: 4, anchor: 1, verdict: :accepted }]
}

test "a ditto that's left behind still copies the entry that has moved" {
  var notebook = notebook_of("Test", "v1 p5 1760 Job s Tho Lee\nAnn d Wm Holt\nJas s \"")
  move(edit notebook, 2, 2, "p9")
  expect readings(notebook)[2] == "Jas, son of Wm Holt, baptized 1760"
}

const run_lines: List<Text> = ["3apr Ann d Wm Holt", `9 Jas s "`, `Dan s Hy "`, ", a blot"]
const wrong_headings: List<Text> = ["p41", "p4", "p13", "v2 p14", "p14 d", "p14 m", "p14 1706"]

test "lines that are moved to the right place, in any order, read as if they were typed there" (
  seed: Int,
) {
  var chance = random.new(seed)
  (before, right) = ("v1 p13 1760 b 1jan Job s Tho Lee", "v1 p14 1760 b")
  wrong = one_of(edit chance, ["p41", "p4", "p13", "v2 p14", "p14 d", "p14 1706"])
  var run = List<Text>()
  for _ in 0..=chance.below(6) { run.push(one_of(edit chance, run_lines)) }

  var notebook = notebook_of("Test", "{before}\n{wrong}\n{run.join("\n")}")
  var order = List<Size>.filled_by(run.size, at => at)
  chance.shuffle(edit order)
  for at in order {
    notebook.apply(interpret(notebook, "{right} {run[at]}", correcting: at + 1))
  }

  expect readings(notebook) == readings(notebook_of("Test", "{before}\n{right}\n{run.join("\n")}"))
}

test "a run that's moved in parts, in any order, reads as if it was typed there, until it's put back" (
  seed: Int,
) {
  var chance = random.new(seed)
  (before, right) = ("v1 p13 1760 b 1jan Job s Tho Lee", "v1 p14 1760 b")
  wrong = wrong_headings[chance.below(wrong_headings.size)]
  run = List.filled_by(1 + chance.below(8), _ => run_lines[chance.below(run_lines.size)])
  mistyped = notebook_of("Test", "{before}\n{wrong}\n{run.join("\n")}")

  var parts = List<Size>
    .filled_by(run.size, at => at + 2)
    .chunks(1 + chance.below(run.size))
    .map(it => (it[0], it[it.size - 1]))
  chance.shuffle(edit parts)

  var notebook = copy mistyped
  for (first, last) in parts { move(edit notebook, first, last, right) }
  expect readings(notebook) == readings(notebook_of("Test", "{before}\n{right}\n{run.join("\n")}"))

  move(edit notebook, 2, run.size + 1, places(mistyped)[1])
  expect readings(notebook) == readings(mistyped) and notebook.position == mistyped.position
}
