import random
import ./marks { Decision }
import ./notebook { Notebook }
import ./records
import ./typing { interpret, notebook_of }

// Moves the entries with these numbers to where this heading says.
fn move(edit notebook: Notebook, first: Size, last: Size, to: Str) {
  notebook.apply(interpret(notebook, "move {first}-{last} {to}"))
}

fn places(notebook: Notebook) -> List<Text> {
  notebook.transcript.entries.map(entry => {
    place = entry.wording.place
    "{place.reference()} {place.year} {place.kind.letter}"
  })
}

fn readings(notebook: Notebook) -> List<Text> {
  records.read_all(notebook.transcript).map(it => it.sentence())
}

const scattered = "v1 p1 1760 b A B\np2 1761 C D\nv2 p3 1762 d E F\np4 G H"

test "whatever a move leaves out stays as each entry has it" {
  var notebook = notebook_of("Test", scattered)
  move(edit notebook, 2, 3, "p9")
  expect places(notebook) == ["v1 p1 1760 b", "v1 p9 1761 b", "v2 p9 1762 d", "v2 p4 1762 d"]
  move(edit notebook, 1, 2, "v3 1770 m")
  expect places(notebook) == ["v3 p1 1770 m", "v3 p9 1770 m", "v2 p9 1762 d", "v2 p4 1762 d"]
}

test "an entry keeps the place that it's moved from, and one that's there already isn't changed" {
  var notebook = notebook_of("Test", scattered)
  move(edit notebook, 1, 2, "p2")
  expect notebook.transcript.entries.map(it => it.earlier.map(was => was.place.reference()))
    == [["v1 p1"], [], [], []]

  before = copy notebook
  move(edit notebook, 1, 2, "v1 p2")
  move(edit notebook, 3, 4, "1762")
  expect notebook == before
}

test "a move says how many entries go where, and counts none that's there already" {
  notebook = notebook_of("Test", scattered)
  (text, said) = each(
    ("move 1-4 1748/9", "Moved 4 entries to 1749."),
    ("move 2 d 1770 p7 v3", "Moved 1 entry to v3 p7, 1770, burials."),
    ("move 1-3 v2", "Moved 2 entries to v2. The other 1 is there already."),
    ("move 2-4 d", "Moved 1 entry to burials. The other 2 are there already."),
    ("move 3-4 v2 d", "Nothing to move. Nos. 3–4 are there already."),
    ("move 2 p2", "Nothing to move. No. 2 is there already."),
  )
  expect interpret(notebook, text) is :move(it)
    and it.sentence("Moved", notebook.transcript.entries) == said
}

test "the line goes along only if it's at the newest entry, and the run has that" {
  (turn, last, line_at) = each(
    ("", 4, "v2 p9, 1762, burials"),
    ("", 3, "v2 p4, 1762, burials"),
    ("p5", 4, "v2 p5, 1762, burials"),
    ("1763", 4, "v2 p4, 1763, burials"),
  )
  var notebook = notebook_of("Test", "{scattered}\n{turn}")
  move(edit notebook, 3, last, "p9")
  expect notebook.position.summary() == line_at
}

test "within a run, a ditto still copies an entry that's struck out, or typed before a missed one" {
  lines = "v1 p5 1760 3apr Ann d Wm Holt\np4 1may Job s Tho Lee\np5 9 Jas s \""
  var notebook = notebook_of("Test", lines)
  notebook.apply(:strike(0, each(false, true)))
  move(edit notebook, 1, 3, "v2 p7 1761 d")
  expect readings(notebook)[2] == "Jas, son of Wm Holt, buried 9 Apr 1761"
}

test "a ditto that copied from before the run copies from its new page, and its acceptance lapses" {
  lines =
    "v1 p1 1760 Sue d Tho Holt\np2 Ann d Wm Lee\n1762 Job s \"\n1764 Dan s \"\n1766 Hy s Wm Lee"
  var notebook = notebook_of("Test", lines)
  for entry in 2..=4 {
    notebook.apply(:mark(:decided(Decision { entry, anchor: 1, verdict: :accepted })))
  }

  move(edit notebook, 3, 5, "p1")
  expect readings(notebook)[2..4]
    == ["Job, son of Tho Holt, baptized 1762", "Dan, son of Tho Holt, baptized 1764"]
  expect notebook.decisions() == [Decision { entry: 4, anchor: 1, verdict: :accepted }]
}

test "a ditto that's left behind still copies the entry that has moved" {
  var notebook = notebook_of("Test", "v1 p5 1760 Job s Tho Lee\nAnn d Wm Holt\nJas s \"")
  move(edit notebook, 2, 2, "p9")
  expect readings(notebook)[2] == "Jas, son of Wm Holt, baptized 1760"
}

test "a correction moves a moved entry only by the parts of its heading that she changes" {
  var notebook = notebook_of("Test", scattered)
  move(edit notebook, 1, 2, "v3 p7 1770 m")
  (text, filed) = each(
    ("v1 p1 1760 b A B", "v3 p7 1770 m"),
    ("1760 b v1 p1 A Bee", "v3 p7 1770 m"),
    ("A Bee", "v3 p7 1770 m"),
    ("v1 p8 1760 b A B", "v3 p8 1770 m"),
    ("v2 p1 1761 d A B", "v2 p7 1761 d"),
  )
  notebook.apply(interpret(notebook, text, correcting: 0))
  expect places(notebook)[0] == filed and notebook.transcript.entries[0].wording.text == text
}

const run_lines: List<Text> = ["3apr Ann d Wm Holt", `9 Jas s "`, `Dan s Hy "`, ", a blot"]
const wrong_headings: List<Text> = ["p41", "p4", "p13", "v2 p14", "p14 d", "p14 m", "p14 1706"]

test "a run that's moved in parts, in any order, reads as if it was typed there, until it's put back" (
  seed: Int,
) {
  var chance = random.new(seed)
  (before, right) = ("v1 p13 1760 b 1jan Job s Tho Lee", "v1 p14 1760 b")
  wrong = wrong_headings[chance.below(wrong_headings.size)]
  run = List.filled_by(1 + chance.below(8), _ => run_lines[chance.below(run_lines.size)])
  mistyped = notebook_of("Test", "{before}\n{wrong}\n{run.join("\n")}")

  var parts = List<Size>
    .filled_by(run.size, at => at + 2)
    .chunks(1 + chance.below(run.size))
    .map(it => (it[0], it[it.size - 1]))
  chance.shuffle(edit parts)

  var notebook = copy mistyped
  for (first, last) in parts { move(edit notebook, first, last, right) }
  expect readings(notebook) == readings(notebook_of("Test", "{before}\n{right}\n{run.join("\n")}"))

  move(edit notebook, 2, run.size + 1, places(mistyped)[1])
  expect readings(notebook) == readings(mistyped) and notebook.position == mistyped.position
}
