import ./place { Kind, PageNumber }

fn on_page(page: PageNumber, kind: Kind = :baptism) -> Place {
  Place { volume: 1, page, year: 1760, kind }
}

test "a correction keeps the first wording and its page" {
  var transcript = Transcript()
  transcript.add("  Jhon  s Wm ", on_page(3))
  transcript.revise(moves.of_one(0, on_page(4)), text: "John s Wm")
  transcript.revise(moves.of_one(0, on_page(4)), text: "John s Wm")
  expect transcript.entries[0].earlier == [Wording { text: "  Jhon  s Wm ", place: on_page(3) }]
  expect transcript.entries[0].wording.place.reference() == "v1 p4"
}

test "an entry that's found later goes on its own page, under the one above it there" {
  var transcript = Transcript()
  transcript.add("first", on_page(3))
  transcript.add("second", on_page(5))
  transcript.add("missed", on_page(4))
  expect transcript.book_order() == [0, 2, 1]
  expect transcript.entries.map(entry => entry.above) == [none, 0, 0]
}

test "the entry above is never one of another kind, or one that's struck out" {
  var transcript = Transcript()
  transcript.add("a baptism", on_page(3))
  transcript.add("a slip", on_page(3))
  transcript.set_struck(1, true)
  transcript.add("a burial", on_page(3, kind: :burial))
  transcript.add("another baptism", on_page(3))
  expect transcript.entries.map(entry => entry.above) == [none, 0, none, 0]
}
