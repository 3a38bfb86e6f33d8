// What the tests share for making notebooks, changing them and reading them back.
import random
import ./marks { Decision, Verdict }
import ./matching { Match }
import ./notebook { Change, Notebook }
import ./records
import ./refusal { Refusal }
import ./survey { Survey }
import ./typing { interpret }

// A notebook in which each of these lines has been entered.
pub fn notebook_of(parish: Str, lines: Str) -> Notebook {
  var notebook = Notebook(parish)
  for text in lines.lines() {
    if not text.is_blank() { notebook.apply(interpret(notebook, text)) }
  }

  notebook
}

// What Enter would do with this line, or else why it would be refused.
pub fn outcome(notebook: Notebook, text: Str) -> (Change?, Refusal?) {
  (some(interpret(notebook, text) catch refusal { return (none, refusal) }), none)
}

// Each line is a further correction of the same entry.
pub fn correct(edit notebook: Notebook, id: Size, lines: Str) {
  for text in lines.lines() { notebook.apply(interpret(notebook, text, correcting: id)) }
}

// Moves the entries with these numbers to where this heading says.
pub fn move(edit notebook: Notebook, first: Size, last: Size, to: Str) {
  notebook.apply(interpret(notebook, "move {first}-{last} {to}"))
}

pub fn decide(edit notebook: Notebook, verdict: Verdict, entry: Size, anchor: Size) {
  notebook.apply(:mark(:decided(Decision { entry, anchor, verdict })))
}

pub fn accept(edit notebook: Notebook, matches: [Match]) {
  for it in matches { notebook.apply(:mark(it.decided(:accepted))) }
}

// A notebook that has these lines from v1 p1 on, with every match accepted.
pub fn all_accepted(lines: Str) -> Notebook {
  var notebook = notebook_of("Test", "v1 p1\n{lines}")
  accept(edit notebook, Survey(notebook).matches)
  notebook
}

// The entries of each family.
pub fn groups(notebook: Notebook) -> List<List<Size>> {
  Survey(notebook).families.map(it => it.members.sorted()).sorted()
}

// Where each entry is filed, such as "v1 p3 1760 b".
pub fn places(notebook: Notebook) -> List<Text> {
  notebook.transcript.entries.map(entry => {
    place = entry.wording.place
    "{place.reference()} {place.year} {place.kind.letter}"
  })
}

// The same, for a new notebook with these lines.
pub fn places_of(lines: Str) -> List<Text> { places(notebook_of("Test", lines)) }

pub fn readings(notebook: Notebook) -> List<Text> {
  records.read_all(notebook.transcript).map(it => it.sentence())
}

// The lines of one section of an export.
pub fn lines_under(title: Str, report: Str) -> List<Text> {
  rest = report.cut_text("\n{title}\n").1 else panic("the section is missing")
  rest.cut_text("\n\n").0.lines()[1..].map(it => "{it}").filter(it => it != "None.")
}

pub fn one_of(edit chance: random.Rng, choices: [Text]) -> Text {
  choices[chance.below(choices.size)]
}
