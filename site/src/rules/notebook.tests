import json
import random
import ./grouping { Grouping }
import ./helpers { accept, notebook_of }
import ./survey { Survey }
import ./typing { interpret }

// Two ways to write each couple. The others differ from the first in just one name.
const couples: List<List<Text>> = [
  ["Wm + Mary Hartley", "Willm + Molly Heartlie, weaver"],
  ["Jos + Mary Hartley", "Joseph + Maria H_rtley"],
  ["Wm + Alice Hartley", "Will + Alicia Hartly"],
  ["Wm + Mary Holt", "William + Polly Hoult"],
]

// A couple, or none for a ditto.
fn draw_parents(edit chance: random.Rng, id: Size) -> Size? {
  if id > 0 and chance.below(3) == 0 { none } else { chance.below(couples.size) }
}

fn wording(edit chance: random.Rng, parents: Size?) -> Text {
  written = if parents is some(at) { couples[at][chance.below(2)] } else { `"` }
  "{1760 + chance.below(10)} {["Ann", "Job"][chance.below(2)]} ch {written}"
}

fn meant(typed: [Size?]) -> List<Size> {
  var all = List<Size>()
  for parents in typed { all.push(parents else all[all.size - 1]) }
  all
}

test "after any corrections, each entry is with its parents, and only the renamed are asked again" (
  seed: Int,
) {
  var chance = random.new(seed), notebook = notebook_of("Test", "v1 p1"), typed = List<Size?>()
  for id in 0..9 {
    typed.push(draw_parents(edit chance, id))
    notebook.apply(interpret(notebook, wording(edit chance, typed[id])))
  }

  for _ in 0..4 {
    accept(edit notebook, Survey(notebook).matches.filter(_ => chance.below(4) > 0))

    (was, accepted_before) = (meant(typed), Grouping(typed.size, notebook.decisions()).labels)
    id = chance.below(typed.size)
    typed[id] = draw_parents(edit chance, id)

    // She may mistype the correction first, so that its names can't be read.
    text = wording(edit chance, typed[id])
    if chance.below(3) == 0 {
      notebook.apply(interpret(notebook, "32apr {text}", correcting: id))
    }

    notebook.apply(interpret(notebook, text, correcting: id))

    (now, accepted) = (meant(typed), Grouping(typed.size, notebook.decisions()).labels)
    found = Survey(notebook)
    for a in 0..typed.size {
      for b in 0..a {
        expect (found.family_of(a)?.id == found.family_of(b)?.id) == (now[a] == now[b])
        expect (accepted[a] == accepted[b])
          == (accepted_before[a] == accepted_before[b] and was[a] == now[a] and was[b] == now[b])
      }
    }
  }
}

// Each but the first two needs an entry above it, and the last can't be read at all.
const forms: List<Text> = [
  "Ann d Wm + Mary Holt",
  "Ann d Tho + Sue Lee",
  `Ann d "`,
  `Ann d "`,
  `Ann d " + " "`,
  "Ann d Wm",
]

const destinations: List<Text> = ["v1", "v1", "v2", "v3", "p1", "p2", "b", "b", "m"]

test "however names are hidden and come back, an acceptance lapses just when they've changed" (
  seed: Int,
) {
  var chance = random.new(seed), notebook = notebook_of("Test", "v1 p1 1760 {forms[0]}")
  for _ in 0..5 {
    notebook.apply(interpret(notebook, forms[chance.below(forms.size - 1)]))
  }

  accept(edit notebook, Survey(notebook).matches)

  var surnames = Survey(notebook).records.map(it => it.people?.surname.written)
  for _ in 0..12 {
    before = Grouping(surnames.size, notebook.decisions()).labels
    (id, to) = (chance.below(surnames.size), destinations[chance.below(destinations.size)])
    notebook.apply(
      if chance.below(3) == 0 {
        interpret(notebook, "{to} {forms[chance.below(forms.size)]}", correcting: id)
      } else {
        interpret(notebook, "move {id + 1}-{id + 1 + chance.below(surnames.size - id)} {to}")
      }
    )

    // It's saved and loaded at each step, so nothing can be remembered anywhere else.
    notebook = json.decode<Notebook>(json.encode(notebook))
    was = copy surnames
    for it in Survey(notebook).records {
      if it.people is some(people) { surnames[it.id] = people.surname.written }
    }

    after = Grouping(surnames.size, notebook.decisions()).labels
    for a in 0..surnames.size {
      for b in 0..a {
        expect (after[a] == after[b])
          == (before[a] == before[b] and was[a] == surnames[a] and was[b] == surnames[b])
      }
    }
  }
}
