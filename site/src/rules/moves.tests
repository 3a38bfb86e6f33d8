import ./helpers { move, notebook_of, places }
import ./typing { interpret }

const scattered = "v1 p1 1760 b A B\np2 1761 C D\nv2 p3 1762 d E F\np4 G H"

test "whatever a move leaves out stays as each entry has it" {
  var notebook = notebook_of("Test", scattered)
  move(edit notebook, 2, 3, "p9")
  expect places(notebook) == ["v1 p1 1760 b", "v1 p9 1761 b", "v2 p9 1762 d", "v2 p4 1762 d"]
  move(edit notebook, 1, 2, "v3 1770 m")
  expect places(notebook) == ["v3 p1 1770 m", "v3 p9 1770 m", "v2 p9 1762 d", "v2 p4 1762 d"]
}

test "an entry keeps the place that it's moved from, and one that's there already isn't changed" {
  var notebook = notebook_of("Test", scattered)
  move(edit notebook, 1, 2, "p2")
  expect notebook.transcript.entries.map(it => it.earlier.map(was => was.place.reference()))
    == [["v1 p1"], [], [], []]

  before = copy notebook
  move(edit notebook, 1, 2, "v1 p2")
  move(edit notebook, 3, 4, "1762")
  expect notebook == before
}

test "a move says how many entries go where, and counts none that's there already" {
  notebook = notebook_of("Test", scattered)
  (text, said) = each(
    ("move 1-4 1748/9", "Moved 4 entries to 1749."),
    ("move 2 d 1770 p7 v3", "Moved 1 entry to v3 p7, 1770, burials."),
    ("move 1-3 v2", "Moved 2 entries to v2. The other 1 is there already."),
    ("move 2-4 d", "Moved 1 entry to burials. The other 2 are there already."),
    ("move 3-4 v2 d", "Nothing to move. Nos. 3–4 are there already."),
    ("move 2 p2", "Nothing to move. No. 2 is there already."),
  )
  expect interpret(notebook, text) is :move(it)
    and it.sentence("Moved", notebook.transcript.count_moving(it)) == said
}

test "the line goes along only if it's at the newest entry, and the run has that" {
  (turn, last, line_at) = each(
    ("", 4, "v2 p9, 1762, burials"),
    ("", 3, "v2 p4, 1762, burials"),
    ("p5", 4, "v2 p5, 1762, burials"),
    ("1763", 4, "v2 p4, 1763, burials"),
  )
  var notebook = notebook_of("Test", "{scattered}\n{turn}")
  move(edit notebook, 3, last, "p9")
  expect notebook.position.summary() == line_at
}

test "a correction moves a moved entry only by the parts of its heading that she changes" {
  var notebook = notebook_of("Test", scattered)
  move(edit notebook, 1, 2, "v3 p7 1770 m")
  (text, filed) = each(
    ("v1 p1 1760 b A B", "v3 p7 1770 m"),
    ("1760 b v1 p1 A Bee", "v3 p7 1770 m"),
    ("A Bee", "v3 p7 1770 m"),
    ("v1 p8 1760 b A B", "v3 p8 1770 m"),
    ("v2 p1 1761 d A B", "v2 p7 1761 d"),
  )
  notebook.apply(interpret(notebook, text, correcting: 0))
  expect places(notebook)[0] == filed and notebook.transcript.entries[0].wording.text == text
}
