import ./helpers { notebook_of, outcome, places_of }
import ./notebook { Notebook }
import ./typing { interpret }

const four_entries = "v1 p1 1760 A B\nC D\nE F\nG H"

test "a move's numbers are the transcript's, and its place is written as in a heading" {
  notebook = notebook_of("Test", four_entries)
  text = each("move 2-4 p3 1766", "  Move  2–4 1765/6 P3 ", "MOVE\t2-4 p. 3 1766?")
  expect interpret(notebook, text)
    == :move(Move { first: 1, last: 3, to: Heading { page: 3, year: 1766 } })
  expect interpret(notebook, each("move 1 d v2", "move 1-1 v 2 d"))
    == :move(Move { first: 0, last: 0, to: Heading { volume: 2, kind: :burial } })
}

test "a move that's wrong is refused, with the reason" {
  notebook = notebook_of("Test", four_entries)
  wrong: List<(Refusal, Text)> = [
    (:no_such_entry, "move 2-5 p3|move 0 p3|move 0-2 p3|move 5-2 p3|move 1766 p3"),
    (:backward_move, "move 4-2 p3"),
    (:aimless_move, "move 2-4|move 2"),
    (:bad_move, "move|move p3|move 2- p3|move -2 p3|move 1-2-3 p3|move 2,3 p3|move 2? 1766"),
    (:bad_move, "move2-4 1766|move-2 1766|move: 2-4 1766|move, 2-4 1766|p3 move 2-4|1766 d move 2"),
    (:cluttered_move, "move 2 p0|move 2 p10000|move 2 999|move 2 p3 p4|move 2 3 p3|move 2 - 4 p3"),
    (:cluttered_move, "move 2 1766 Holt|move 2 p3 3apr|move 2 to p3|move 2 p3, 1766|move 2 p3;"),
  ]
  for (reason, lines) in wrong {
    for text in lines.split('|') { expect (text, outcome(notebook, text).1) == (text, reason) }
  }

  expect interpret(Notebook("Test"), "move 1 p3") fails :no_such_entry
  expect interpret(notebook, "move 2-4 1766", correcting: 0) fails :move_in_correction
}

test "whatever follows move, the line is a move or is refused" (rest: Text) {
  text = "move {each("", "2 ", "2-4 p3 ")}{rest}"
  expect (interpret(notebook_of("Test", four_entries), text) catch _ { return }) is :move(_)
}

test "a name or a remark that only looks like a move is kept" {
  text = each(
    "Ann d Wm Move",
    "3apr Move s Wm Holt",
    "b Move s Wm Holt 2y",
    "Mover Holt 64",
    "Move* Holt",
    ", move 1 p4",
  )
  expect places_of("v1 p3 1760\n{text}") == ["v1 p3 1760 b"]
}
