// An invented parish, with thirty of its sixty years transcribed.
import ./matching
import ./notebook { Notebook }
import ./records
import ./typing

const lines: Str = embed "sample.txt"

const searches: List<Text> = [
  "nil v1 p6-9 twice Baptism of a child of Jno & Susannah Whitaker, 1764–1770",
  "nil v2 p1-2 Marriage of Geo Thompson and Margaret",
]

const undecided_matches = 3

pub fn notebook() -> Notebook {
  transcribe() catch _ { panic("a line of the sample was refused") }
}

fn transcribe() -> Notebook {
  var sample = Notebook("St Oswald, Cold Harrow")
  for text in lines.lines() {
    if not text.is_blank() { sample.apply(typing.interpret(sample, text)) }
  }

  matches = matching.assemble(records.read_all(sample.transcript), []).matches
  for it in reverse matches[undecided_matches..] { sample.apply(:mark(it.decided(:accepted))) }
  for text in searches { sample.apply(typing.interpret(sample, text)) }
  sample
}

test "every entry of the sample can be read" {
  expect records.read_all(notebook().transcript).all(record => record.problem is none)
}
