import ./sessions { Draft, Step, play }
import ./timeline { Timeline }

test "after any session, the notebook and its records say what she did" (
  opening: List<Draft>,
  steps: List<Step>,
) {
  session = play(opening, steps)
  expect session.notebook.marks == session.marks
  expect session.notebook.transcript.entries.map(it => it.wording.text)
    == session.entries.map(it => it.now.text)
  expect Survey(session.notebook).records.map(it => (it.place, it.date, it.is_struck))
    == session.entries.map(it => (it.now.place, it.now.date, it.is_struck))
}

test "after any session, the families agree with every decision" (
  opening: List<Draft>,
  steps: List<Step>,
) {
  session = play(opening, steps)
  found = Survey(session.notebook)

  for record in found.records {
    homes = found.families.sum(it => it.members.count(id => id == record.id))
    expect homes == (if record.is_struck or record.people is none { 0 } else { 1 })
  }

  for it in session.decisions() {
    expect not found.matches.any(asked => asked.entry == it.entry and asked.anchor == it.anchor)
    if found.family_of(it.entry) is some(first) and found.family_of(it.anchor) is some(second) {
      expect (first.id == second.id) == (it.verdict == :accepted)
    }
  }

  for asked in found.matches { expect found.family_of(asked.entry)?.id == asked.anchor }

  for it in found.families {
    drawing = Timeline(it, found)
    expect drawing.dots.size == it.members.size and drawing.bands.all(band => band.from <= band.to)
  }
}
