import ./marks { Decision, Verdict }
import ./place { Kind }
import ./timeline { Timeline }
import ./typing

type Step =
  | enter(kind: Kind, year: u8, child: u8, couple: u8)
  | decide(which: u8, verdict: Verdict)
  | undo(which: u8)
  | strike(which: u8)

const children: List<Text> = ["John", "Jno", "Ann", "*"]
const couples: List<Text> = ["Wm + Mary Holt", "Wm Holt", "Wm + Ann H_lt", "* + Mary *", `"`]

fn take_step(edit notebook: Notebook, step: Step) {
  match step {
    :enter(kind, year, child, couple) => {
      who = if kind == :marriage { "" } else { "{children[child % children.size]} ch " }
      text = "v1 p{1 + year % 7} {1760 + Int(year % 20)} {kind.letter} {who}{couples[couple % couples.size]}"
      notebook.apply(typing.interpret(notebook, text))
    }
    :decide(which, verdict) => {
      matches = Survey(notebook).matches
      it = matches.get(which % max(1, matches.size)) else return
      notebook.apply(:mark(:decided(Decision { entry: it.entry, anchor: it.anchor, verdict })))
    }
    :undo(which) => {
      mark = copy (notebook.marks.get(which % max(1, notebook.marks.size)) else return)
      notebook.apply(:unmark(mark))
    }
    :strike(which) => if which < notebook.transcript.entries.size {
      notebook.apply(:strike(which, true))
    }
  }
}

test "after any session, the families agree with every decision" (steps: List<Step>) {
  var notebook = Notebook("Test")
  for step in steps { take_step(edit notebook, step) }
  found = Survey(notebook)

  for record in found.records {
    homes = found.families.sum(it => it.members.count(id => id == record.id))
    expect homes == (if record.is_struck or record.people is none { 0 } else { 1 })
  }

  for it in notebook.decisions() {
    expect not found.matches.any(asked => asked.entry == it.entry and asked.anchor == it.anchor)
    if found.family_of(it.entry) is some(first) and found.family_of(it.anchor) is some(second) {
      expect (first.id == second.id) == (it.verdict == :accepted)
    }
  }

  for asked in found.matches { expect found.family_of(asked.entry)?.id == asked.anchor }

  for it in found.families {
    drawing = Timeline(it, found)
    expect drawing.dots.size == it.members.size and drawing.bands.all(band => band.from <= band.to)
  }
}
