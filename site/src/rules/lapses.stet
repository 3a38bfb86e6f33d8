// An acceptance was given for the names that an entry had, so it lapses if they change. A
// correction can reword them, and either that or a move can change what a ditto copies.
import ./couple { Couple }
import ./grouping { Grouping }
import ./marks { Decision, Mark }
import ./matching
import ./records { Record, number }

// `heir` is an entry that stays in the family, and takes this one's place in its decisions.
pub data Lapse { entry: Size, heir: Size? }

pub fn notice(lapses: [Lapse]) -> Text? {
  entries = lapses.map(it => number(it.entry)).join(", ")
  match lapses.size {
    0 => none
    1 => "The acceptance of {entries} has lapsed, and it's matched afresh."
    else => "The acceptances of {entries} have lapsed, and they're matched afresh."
  }
}

fn is_lapsed(lapses: [Lapse], id: Size) -> Bool { lapses.any(it => it.entry == id) }

spec fn have_staying_heirs(lapses: [Lapse]) -> Bool {
  every it in lapses {
    if it.heir is some(heir) { not is_lapsed(lapses, heir) }
  }
}

// An entry's names, or if they can't be read, those that it last had when they could.
pub fn last_known(id: Size, all: [Record], hidden: Map<Size, Couple>) -> Couple? {
  all[id].people?.couple() else hidden.get(id)
}

// The names to keep after a correction or a move. They can't be worked out later, since a ditto's
// depend on what was above it at the time.
pub fn hidden_names(
  before: [Record],
  now: [Record],
  hidden: Map<Size, Couple>,
) -> Map<Size, Couple> {
  claim every id, record in now {
    last_known(id, now, result) == (record.people?.couple() else last_known(id, before, hidden))
  }

  var kept = Map<Size, Couple>()
  for id, record in now {
    if record.people is none and last_known(id, before, hidden) is some(names) { kept[id] = names }
  }

  kept
}

// Every entry is compared, since correcting or moving one also renames those that ditto it.
pub fn find(
  before: [Record],
  now: [Record],
  hidden: Map<Size, Couple>,
  decisions: [Decision],
) -> List<Lapse> {
  claim have_staying_heirs(result)
  claim every it in result {
    is_renamed(now[it.entry], last_known(it.entry, before, hidden))
  }

  accepted = decisions.filter(it => it.verdict == :accepted)
  leaving = renamed(before, now, hidden, accepted)
  leaving.map(entry => Lapse { entry, heir: heir_of(entry, leaving, accepted, now) })
}

// Whether its names can be read, and aren't those that it last had. If it had all three, they don't
// even match.
spec fn is_renamed(record: Record, last: Couple?) -> Bool {
  names = record.people?.couple() else return false
  had = last else return true
  names != had and not (had.is_whole() and names.could_be(had))
}

// The accepted entries whose names no longer match what they were.
fn renamed(
  before: [Record],
  now: [Record],
  hidden: Map<Size, Couple>,
  accepted: [Decision],
) -> List<Size> {
  claim every id in result {
    id < now.size and is_renamed(now[id], last_known(id, before, hidden))
  }

  var changed = List<Size>()
  for id, record in now {
    invariant every it in changed {
      it < now.size and now[it].people?.couple() != last_known(it, before, hidden)
    }

    if record.people?.couple() == last_known(id, before, hidden) { continue }
    if accepted.any(it => it.is_about(id)) { changed.push(id) }
  }

  if changed.is_empty() { return [] }

  labels = Grouping(before.size, accepted).labels
  changed.filter(id => {
    // While its names can't be read it's in no family, so it's judged once they can.
    names = now[id].people?.couple() else return false
    not names.could_be(taken_for(id, before, hidden, labels))
  })
}

// A name that was left out or illegible was accepted as the family's. So are those of an entry that
// was saved as unreadable before hidden names were kept.
fn taken_for(id: Size, all: [Record], hidden: Map<Size, Couple>, labels: [Size]) -> Couple {
  claim if last_known(id, all, hidden) is some(had) and had.is_whole() { result == had }

  var names = last_known(id, all, hidden) else Couple { surname: "*" }
  for other, label in labels {
    if label == labels[id] and last_known(other, all, hidden) is some(kin) { names.fill_from(kin) }
  }

  names
}

// The first of the entries that stay, and that only it or others who leave were holding together.
fn heir_of(id: Size, leaving: [Size], accepted: [Decision], all: [Record]) -> Size? {
  claim if result is some(heir) { not leaving.has(heir) }

  var reached: List<Size> = [id], waiting: List<Size> = [id]
  while waiting.pop() is some(next) {
    for it in accepted {
      other = if it.entry == next { it.anchor } else { it.entry }
      if not it.is_about(next) or reached.has(other) { continue }
      reached.push(other)
      if leaving.has(other) { waiting.push(other) }
    }
  }

  reached
    .filter(it => not leaving.has(it))
    .min_by(it => (all[it].is_struck, matching.turn(all[it])))
}

spec fn is_void(mark: Mark, lapses: [Lapse]) -> Bool {
  mark is :decided(it)
    and it.verdict == :accepted
    and (is_lapsed(lapses, it.entry) or is_lapsed(lapses, it.anchor))
}

// Whether the lapsed entries are accepted with nobody, and no other decision or search is lost.
pub spec fn are_released(lapses: [Lapse], was: [Mark], now: [Mark]) -> Bool {
  (every it in now { not is_void(it, lapses) })
    and (every it in was { is_void(it, lapses) or now.has(it) })
    and now.filter(it => it is :searched(_)) == was.filter(it => it is :searched(_))
    and (lapses.size > 0 or now == was)
}

pub fn release(lapses: [Lapse], marks: [Mark]) -> List<Mark> {
  proved require have_staying_heirs(lapses)
  claim are_released(lapses, marks, result)

  if lapses.is_empty() { return marks }

  var kept = List<Mark>()
  for mark in marks {
    match mark {
      :decided(it) if it.verdict == :rejected => {
        kept.push(mark)
        inherited = Mark.decided(handed_on(it, lapses, marks))
        if not marks.has(inherited) and not kept.has(inherited) { kept.push(inherited) }
      }
      :decided(it) if is_lapsed(lapses, it.entry) or is_lapsed(lapses, it.anchor) => {
        entry = stand_in(lapses, it.entry) else continue
        anchor = stand_in(lapses, it.anchor) else continue
        if entry != anchor { kept.push(:decided(Decision { ..it, entry, anchor })) }
      }
      else => kept.push(mark)
    }
  }

  kept
}

fn stand_in(lapses: [Lapse], id: Size) -> Size? {
  (lapses.first_where(it => it.entry == id) else return id).heir
}

// A rejection was of the anchor's whole family, and for any entries that had been accepted with the
// rejected one. So it goes on between those who stay.
fn handed_on(rejection: Decision, lapses: [Lapse], marks: [Mark]) -> Decision {
  (entry, anchor) = (rejection.entry, rejection.anchor)
  had_followers =
    marks.any(mark => mark is :decided(it) and it.verdict == :accepted and it.anchor == entry)
  Decision {
    entry: if had_followers { stand_in(lapses, entry) else entry } else { entry },
    anchor: stand_in(lapses, anchor) else anchor,
    verdict: :rejected,
  }
}
