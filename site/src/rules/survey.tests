import random
import ./by_page
import ./helpers { accept, notebook_of }
import ./marks { SoughtFamily, Times }
import ./place { Kind, PageId, Pages }
import ./sessions { Draft, Session, Step, Typed, play }
import ./timeline { Timeline }
import ./typing { interpret }

test "after any session, the notebook and its records say what she did" (
  opening: List<Draft>,
  steps: List<Step>,
) {
  session = play(opening, steps)
  expect session.notebook.marks == session.marks
  expect session.notebook.transcript.entries.map(it => it.wording.text)
    == session.entries.map(it => it.now.text)
  expect Survey(session.notebook).records.map(it => (it.place, it.date, it.is_struck))
    == session.entries.map(it => (it.now.place, it.now.date, it.is_struck))
}

test "after any session, the families agree with every decision" (
  opening: List<Draft>,
  steps: List<Step>,
) {
  session = play(opening, steps)
  found = Survey(session.notebook)

  for record in found.records {
    homes = found.families.sum(it => it.members.count(id => id == record.id))
    expect homes == (if record.is_struck or record.people is none { 0 } else { 1 })
  }

  for it in session.decisions() {
    expect not found.matches.any(asked => asked.entry == it.entry and asked.anchor == it.anchor)
    if found.family_of(it.entry) is some(first) and found.family_of(it.anchor) is some(second) {
      expect (first.id == second.id) == (it.verdict == :accepted)
    }
  }

  for asked in found.matches { expect found.family_of(asked.entry)?.id == asked.anchor }

  for it in found.families {
    drawing = Timeline(it, found)
    expect drawing.dots.size == it.members.size and drawing.bands.all(band => band.from <= band.to)
  }
}

// A family's entries of one kind, as she typed them, in order of date.
fn events(session: Session, family: Family, kind: Kind) -> List<(Size, Typed)> {
  all = family.members.sorted().map(id => (id, session.entries[id].now))
  all.filter(it => it.1.place.kind == kind).sorted_by(it => month_of(it.1))
}

// An entry with only a year is put between June's and July's.
fn month_of(typed: Typed) -> F64 {
  F64(typed.date.year * 12) + (typed.date.month.map(it => F64(it)) else 6.5)
}

test "after any session, siblings over five years apart have a gap, and none under three" (
  opening: List<Draft>,
  steps: List<Step>,
) {
  session = play(opening, steps)
  found = Survey(session.notebook)
  for family in found.families {
    var pauses = found.rechecks
      .filter(it => it.gap.family == family.id and it.gap.sign is :long_pause(_, _, _, _))
      .map(it => it.gap.entries)

    born = events(session, family, :baptism)
    for at in 1..born.size {
      pair: List<Size> = [born[at - 1].0, born[at].0]
      months = month_of(born[at].1) - month_of(born[at - 1].1)
      if months > 61.0 { expect pauses.count(it => it == pair) == 1 }
      if months <= 36.0 { expect not pauses.has(pair) }
      pauses.retain(it => it != pair)
    }

    expect pauses.is_empty()
  }
}

test "after any session, a name that's given twice has a gap unless a burial comes between" (
  opening: List<Draft>,
  steps: List<Step>,
) {
  session = play(opening, steps)
  found = Survey(session.notebook)
  repeats = found.rechecks.filter(it => it.gap.sign is :name_reused(_)).map(it => it.gap.entries)
  for family in found.families {
    johns = events(session, family, :baptism).filter(it => it.1.child is "John" | "Jno")
    burials = events(session, family, :burial).map(it => it.1).filter(it => it.child != "Ann")

    // An illegible burial is only one child's, so it may have gone to an Ann.
    anns = events(session, family, :baptism).count(it => it.1.child == "Ann")
    for_johns = burials.filter(it => it.child != "*" or anns < 2)
    for at in 1..johns.size {
      (elder, younger) = (johns[at - 1].1.date.year, johns[at].1.date.year)
      is_gap = repeats.has([johns[at - 1].0, johns[at].0])
      if not burials.any(it => elder <= it.date.year <= younger) { expect is_gap }
      if for_johns.any(it => elder < it.date.year < younger) { expect not is_gap }
    }
  }
}

fn pages_in(ranges: [Pages]) -> List<(Int, Int)> {
  ranges.flat_map(it => List.filled_by(it.last - it.first + 1, n => (Int(it.volume), it.first + n)))
}

// A session's nil lines are all for a Holt, and its couples only differ in Mary and Ann.
fn was_for(gap: Gap, search: Search, found: Survey) -> Bool {
  if search.is_struck { return false }
  first = search.family else return gap.parents.surname != "*"
  ([first] + search.others).any(sought => is_home_of(gap, sought, found))
}

fn is_home_of(gap: Gap, sought: SoughtFamily, found: Survey) -> Bool {
  homes = sought.entries.filter_map(id => {
    home = try found.family_of(id)
    mothers = (home.mother?.written else "", sought.couple.mother else "")
    if mothers is ("Mary", "Ann") | ("Ann", "Mary") { none } else { some(home.id) }
  })

  not homes.is_empty() and homes.all(id => id == gap.family)
}

test "after any session, each gap lists its pages once, less those searched twice for it" (
  opening: List<Draft>,
  steps: List<Step>,
) {
  session = play(opening, steps)
  found = Survey(session.notebook)
  for it in found.rechecks {
    var looks = Map<(Int, Int), Int>()
    for search in session.searches().filter(search => was_for(it.gap, search, found)) {
      for page in pages_in([search.pages]) {
        looks.get_or_insert(page, 0) += if search.times == :twice { 2 } else { 1 }
      }
    }

    pages = pages_in(it.pages)
    expect every at in 1..pages.size { pages[at - 1] < pages[at] }
    expect pages_in(it.open) == pages.filter(page => (looks.get(page) else 0) < 2)

    // The claim about the entry on each side takes this for granted.
    expect not it.gap.to.is_surely_before(it.gap.from)

    kind = if it.gap.sign is :name_reused(_) { Kind.burial } else { :baptism }
    standing = session.entries.filter(entry => not entry.is_struck).map(entry => entry.now.place)
    places = standing.filter(place => place.kind == kind)
    (from, to) = (it.gap.from.year, it.gap.to.year)
    for place in places {
      if from < place.year < to { expect pages.has((place.volume, place.page)) }
    }

    if places.any(place => place.year < from) and places.any(place => place.year > to) {
      expect it.status() == (if it.open.is_empty() { :exhausted } else { :open })
    } else if places.all(place => place.year > from) or places.all(place => place.year < to) {
      expect it.status() != :exhausted
    }
  }
}

const couples: List<Text> = ["Wm & Mary Hartley", "Jos & Alice Hartley", "Tho & Eliz Holt"]

// What a nil line may say, and which of the couples she means by it.
const quarries: List<(Text, List<Int>)> = [
  ("", [0, 1, 2]),
  ("Anyone.", [0, 1, 2]),
  ("any Heartlie", [0, 1]),
  ("Wm H_rtley, 1760-66", [0, 1]),
  ("anyone called holt", [2]),
  ("Lumb/Holt,Hartly", [0, 1, 2]),
  ("ink faded", []),
  ("Wm + Mary", []),
  ("1763 ? *", []),
]

test "as families come and grow, each gap loses just the pages searched twice for it" (seed: Int) {
  var chance = random.new(seed), notebook = notebook_of("Test", "v1 p1 1760")
  var looks = Map<(Int, Int), Int>(), grown = [0; 3]
  for _ in 0..24 {
    (at, times) = (chance.below(couples.size), Times.all[chance.below(4) / 3])
    before = Survey(notebook)
    match chance.below(7) {
      0 => {
        ((words, meant), page) = (quarries[chance.below(quarries.size)], 1 + chance.below(3))
        notebook.apply(interpret(notebook, "nil p{page} {times.name} {words}"))
        for whose in meant { looks.get_or_insert((whose, page), 0) += times.count }
      }
      1 => if before.rechecks.first_where(it => it.gap.sought().contains(couples[at])) is some(it) {
        notebook.apply(:mark(it.searched(times)))
        for (_, page) in pages_in(it.open) { looks.get_or_insert((at, page), 0) += times.count }
      }
      2 => if before.matches.get(at) is some(it) { accept(edit notebook, [it]) }
      3 => {
        page = PageId { volume: 1, page: 1 + chance.below(3) }
        there = by_page.gaps_on(page, before.rechecks)
        if there.is_empty() { continue }
        notebook.apply(:mark(by_page.searched(page, there, times)))
        for whose, couple in couples {
          if grown[whose] >= 2 and there.any(it => it.gap.sought().contains(couple)) {
            looks.get_or_insert((whose, page.page), 0) += times.count
          }
        }
      }
      else => {
        // The last two each take the place of the family's first entry.
        entries = [
          "p1 1760 b Ann d", "p3 1766 b Jas s", "p4 1768 b Job s", "p1 1758 b Sue d", "p9 1757 m",
        ]
        notebook.apply(interpret(notebook, "{entries.get(grown[at]) else continue} {couples[at]}"))
        grown[at] += 1
      }
    }

    found = Survey(notebook)
    expect found.rechecks.size == grown.count(it => it >= 2)
    for it in found.rechecks {
      whose =
        couples.find_where(couple => it.gap.sought().contains(couple)) else panic("a stranger")
      left = pages_in(it.pages).filter(((_, page)) => (looks.get((whose, page)) else 0) < 2)
      expect pages_in(it.open) == left
      expect found.explain(it).contains("Searched once already")
        == left.all(((_, page)) => looks.has((whose, page)))
      for (volume, page) in left {
        expect it.was_searched(PageId { volume, page }) == looks.has((whose, page))
      }
    }
  }
}
