// An acceptance was given for the names that an entry had, so it lapses if they're corrected away.
import ./couple { Couple }
import ./grouping { Grouping }
import ./marks { Decision, Mark }
import ./matching
import ./records { Record, number }
import ./transcript { Entry, Transcript }

// `heir` is an entry that stays in the family, and takes this one's place in its decisions.
pub data Lapse { entry: Size, heir: Size? }

pub fn notice(lapses: [Lapse]) -> Text? {
  entries = lapses.map(it => number(it.entry)).join(", ")
  match lapses.size {
    0 => none
    1 => "The acceptance of {entries} has lapsed, and it's matched afresh."
    else => "The acceptances of {entries} have lapsed, and they're matched afresh."
  }
}

fn is_lapsed(lapses: [Lapse], id: Size) -> Bool { lapses.any(it => it.entry == id) }

spec fn have_staying_heirs(lapses: [Lapse]) -> Bool {
  every it in lapses {
    if it.heir is some(heir) { not is_lapsed(lapses, heir) }
  }
}

// Every entry is compared, since correcting one also renames those that ditto it. `before` has the
// records of `was`.
pub fn find(
  was: Transcript,
  before: [Record],
  now: Transcript,
  decisions: [Decision],
) -> List<Lapse> {
  claim have_staying_heirs(result)

  accepted = decisions.filter(it => it.verdict == :accepted)
  all = records.reread(was, before, now)
  leaving = renamed(was, before, all, accepted)
  leaving.map(entry => Lapse { entry, heir: heir_of(entry, leaving, accepted, all) })
}

// The accepted entries whose names no longer match what they were.
fn renamed(was: Transcript, before: [Record], now: [Record], accepted: [Decision]) -> List<Size> {
  var changed = List<Size>()
  for id, record in before {
    if record.people?.couple() == now[id].people?.couple() { continue }
    if accepted.any(it => it.is_about(id)) { changed.push(id) }
  }

  if changed.is_empty() { return [] }

  (known, labels) = (last_known(was, before), Grouping(before.size, accepted).labels)
  changed.filter(id => {
    // While its names can't be read it's in no family, so it's judged once they can.
    couple = now[id].people?.couple() else return false
    var taken_for = copy (known[id] else return true)

    // A name that was left out or illegible was accepted as the family's.
    for other, label in labels {
      if label == labels[id] and known[other] is some(kin) { taken_for.fill_from(kin) }
    }

    not couple.could_be(taken_for)
  })
}

// Each entry's couple. Where a mistyped correction has hidden it, it's from an earlier wording.
fn last_known(transcript: Transcript, all: [Record]) -> List<Couple?> {
  var mended = List<Record>()
  for id, entry in transcript.entries {
    var record = copy all[id]
    for wording in reverse entry.earlier + [entry.wording] {
      if record.people is not none { break }
      record = records.read(Entry { wording, above: entry.above }, mended)
    }

    mended.push(record)
  }

  mended.map(it => it.people?.couple())
}

// The first of the entries that stay, and that only it or others who leave were holding together.
fn heir_of(id: Size, leaving: [Size], accepted: [Decision], all: [Record]) -> Size? {
  claim if result is some(heir) { not leaving.has(heir) }

  var reached: List<Size> = [id], waiting: List<Size> = [id]
  while waiting.pop() is some(next) {
    for it in accepted {
      other = if it.entry == next { it.anchor } else { it.entry }
      if not it.is_about(next) or reached.has(other) { continue }
      reached.push(other)
      if leaving.has(other) { waiting.push(other) }
    }
  }

  reached
    .filter(it => not leaving.has(it))
    .min_by(it => (all[it].is_struck, matching.turn(all[it])))
}

spec fn is_void(mark: Mark, lapses: [Lapse]) -> Bool {
  mark is :decided(it)
    and it.verdict == :accepted
    and (is_lapsed(lapses, it.entry) or is_lapsed(lapses, it.anchor))
}

// Whether the lapsed entries are accepted with nobody, and no other decision or search is lost.
pub spec fn are_released(lapses: [Lapse], was: [Mark], now: [Mark]) -> Bool {
  (every it in now { not is_void(it, lapses) })
    and (every it in was { is_void(it, lapses) or now.has(it) })
    and now.filter(it => it is :searched(_)) == was.filter(it => it is :searched(_))
    and (lapses.size > 0 or now == was)
}

pub fn release(lapses: [Lapse], marks: [Mark]) -> List<Mark> {
  proved require have_staying_heirs(lapses)
  claim are_released(lapses, marks, result)

  if lapses.is_empty() { return marks }

  var kept = List<Mark>()
  for mark in marks {
    match mark {
      :decided(it) if it.verdict == :rejected => {
        kept.push(mark)
        inherited = Mark.decided(handed_on(it, lapses, marks))
        if not marks.has(inherited) and not kept.has(inherited) { kept.push(inherited) }
      }
      :decided(it) if is_lapsed(lapses, it.entry) or is_lapsed(lapses, it.anchor) => {
        entry = stand_in(lapses, it.entry) else continue
        anchor = stand_in(lapses, it.anchor) else continue
        if entry != anchor { kept.push(:decided(Decision { ..it, entry, anchor })) }
      }
      else => kept.push(mark)
    }
  }

  kept
}

fn stand_in(lapses: [Lapse], id: Size) -> Size? {
  (lapses.first_where(it => it.entry == id) else return id).heir
}

// A rejection was of the anchor's whole family, and for any entries that had been accepted with the
// rejected one. So it goes on between those who stay.
fn handed_on(rejection: Decision, lapses: [Lapse], marks: [Mark]) -> Decision {
  (entry, anchor) = (rejection.entry, rejection.anchor)
  had_followers =
    marks.any(mark => mark is :decided(it) and it.verdict == :accepted and it.anchor == entry)
  Decision {
    entry: if had_followers { stand_in(lapses, entry) else entry } else { entry },
    anchor: stand_in(lapses, anchor) else anchor,
    verdict: :rejected,
  }
}
