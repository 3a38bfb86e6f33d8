// Sorts records into families, by what has been decided and then by what's likely.
import ./evidence { Evidence }
import ./family { Family }
import ./family_rules { follows, homes, is_matchable }
import ./grouping { Grouping, refines }
import ./marks { Decision, Mark, Verdict }
import ./names { Name }
import ./people { People }
import ./place { Kind }
import ./records { Record }

// A suggestion that `entry` belongs to the family whose first entry is `anchor`. `members` has
// `entry` and those already accepted with it, which would all go together.
pub data Match { entry: Size, anchor: Size, members: List<Size>, evidence: Evidence }

pub fn Match.decided(self, verdict: Verdict) -> Mark {
  :decided(Decision { entry: @entry, anchor: @anchor, verdict })
}

// The families include the matches, which are listed with the newest entries first.
pub data Assembly { families: List<Family>, matches: List<Match> }

pub fn assemble(records: [Record], decisions: [Decision]) -> Assembly {
  proved require every id, record in records { record.id == id }
  claim family_rules.parts_rejected(result.families, decisions)
  claim family_rules.houses_each_once(result.families, records)
  claim family_rules.joins_accepted(result.families, records, decisions)
  claim family_rules.joins_suggested(result.families, result.matches)
  claim family_rules.joins_no_others(result.families, records, decisions, result.matches)

  order = matching_order(records)
  var grouping = Grouping(records.size, decisions)
  var matches = propose(records, order, edit grouping)
  matches.sort_by(it => (-max(it.entry, it.anchor), it.entry))
  Assembly { families: gather(records, order, grouping.labels).values(), matches }
}

// A marriage founds a family, baptisms fill it, and only then can a burial be placed.
table stage(kind: Kind) -> Int {
  :marriage => 0
  :baptism  => 1
  :burial   => 2
}

pub fn turn(record: Record) -> (Int, Int, Size) {
  (stage(record.place.kind), record.date.middle(), record.id)
}

fn matching_order(records: [Record]) -> List<Size> {
  claim every id: Size {
    result.count_of(id) == (if id < records.size and not records[id].is_struck { 1 } else { 0 })
  }

  var ids = List<Size>()
  for id, record in records {
    if not record.is_struck { ids.push(id) }
  }

  ids.sort_by(id => turn(records[id]))
  ids
}

// One family for each label.
fn gather(records: [Record], order: [Size], labels: [Size]) -> Map<Size, Family> {
  proved require every id, record in records { record.id == id }
  claim every label, family in result { has_label(family, label, labels) }
  claim every _, family in result {
    order.has(family.id) and records.get(family.id)?.people is not none
  }

  claim every id in order {
    if records.get(id)?.people is not none {
      result.get(labels[id]) is some(family) and family.members.has(id)
    }
  }

  claim every id: Size {
    homes(result.values(), id)
      == (if records.get(id)?.people is none { 0 } else { order.count_of(id) })
  }

  var families = Map<Size, Family>()
  for done, id in order {
    invariant every other: Size {
      homes(families.values(), other)
        == (if records.get(other)?.people is none { 0 } else { order[..done].count_of(other) })
    }

    people = records[id].people else continue
    if edit families.get(labels[id]) is some(family) {
      family.add(records[id], people)
    } else {
      families[labels[id]] = Family(records[id], people)
    }
  }

  families
}

spec fn has_label(family: Family, label: Size, labels: [Size]) -> Bool {
  every id in family.members { id < labels.size and labels[id] == label }
}

// Each group of accepted entries joins the earlier family that its first entry fits best.
fn propose(records: [Record], order: [Size], edit grouping: Grouping) -> List<Match> {
  proved require every id in order { id < records.size and not records[id].is_struck }
  proved require every id, record in records { record.id == id }
  claim grouping.decisions == old grouping.decisions
  claim grouping.labels.size == old grouping.labels.size
  claim refines(old grouping.labels, grouping.labels)
  claim every other: List<Size> {
    if refines(old grouping.labels, other) and follows(other, result) {
      refines(grouping.labels, other)
    }
  }

  claim follows(grouping.labels, result)
  claim every it in result {
    is_matchable(records, it.entry) and is_matchable(records, it.anchor)
  }

  var families = List<Family>(), matches = List<Match>(), by_surname = Map<Text, Namesakes>()
  for group in gather(records, order, grouping.labels).values() {
    invariant every it in families { is_matchable(records, it.id) }
    invariant every it in matches {
      is_matchable(records, it.entry) and is_matchable(records, it.anchor)
    }

    surname = people_of(records[group.id]).surname
    edit namesakes = by_surname.get_or_insert(surname.written, Namesakes {})
    namesakes.catch_up(surname, families)

    ranked = rank(records[group.id], families, namesakes.indexes, grouping.decisions)
    if join_first(group.id, ranked, families, edit grouping) is some((at, evidence)) {
      matches.push(Match {
        entry: group.id,
        anchor: families[at].id,
        members: group.members,
        evidence,
      })

      absorb(edit families[at], group, records)
    } else {
      families.push(group)
    }
  }

  matches
}

// A family takes its entries in turn. So if it has accepted some that come after the group's first,
// it starts again.
fn absorb(edit family: Family, group: Family, records: [Record]) {
  proved require every id, record in records { record.id == id }
  claim family.id == old family.id

  var waiting = copy group.members
  if turn(records[group.id]) < turn(records[family.members[family.members.size - 1]]) {
    waiting = (waiting + family.members[1..]).sorted_by(id => turn(records[id]))
    family = Family(records[family.id], people_of(records[family.id]))
  }

  for id in waiting { family.add(records[id], people_of(records[id])) }
}

fn people_of(member: Record) -> read People {
  member.people else panic("an entry is only in a family if its names were read")
}

// The families whose surname is or may become like one spelling, out of the first `compared`.
// Comparing each spelling with each family only once keeps a large parish quick.
data Namesakes { indexes: List<Size> = [], compared: Size = 0 }

fn Namesakes.catch_up(edit self, surname: Name, families: [Family]) {
  for at in @compared..families.size {
    known = families[at].surname
    if not known.is_clear() or names.compare(surname, known) is not none { @indexes.push(at) }
  }

  @compared = families.size
}

// Of two families that fit equally, the one with the nearer last baptism comes first. But an entry
// that's alone because it was rejected comes last, or it would draw the rest away after it.
fn rank(
  record: Record,
  families: [Family],
  indexes: [Size],
  decisions: [Decision],
) -> List<(Size, Evidence)> {
  people = people_of(record)
  fitting = indexes.filter_map(at => some((at, try evidence.weigh(record, people, families[at]))))
  fitting.sorted_by(((at, found)) => {
    family = families[at]
    is_outcast = family.members.size == 1
      and decisions.any(it => it.verdict == :rejected and it.entry == family.id)
    (-found.score, is_outcast, family.last_birth().months_until(record.date).abs())
  })
}

// Joins the first of the ranked families that no rejection rules out.
fn join_first(
  entry: Size,
  ranked: [(Size, Evidence)],
  families: [Family],
  edit grouping: Grouping,
) -> (Size, Evidence)? {
  claim grouping.decisions == old grouping.decisions
  claim grouping.labels.size == old grouping.labels.size
  claim refines(old grouping.labels, grouping.labels)
  claim every other: List<Size> {
    is_followed = if result is some((at, _)) {
      other.get(entry) == other.get(families[at].id)
    } else {
      true
    }

    if refines(old grouping.labels, other) and is_followed { refines(grouping.labels, other) }
  }

  claim if result is some((at, _)) {
    grouping.labels.get(entry) == grouping.labels.get(families[at].id)
  }

  for (at, found) in ranked {
    if grouping.join(entry, families[at].id) { return (at, found) }
  }

  none
}
