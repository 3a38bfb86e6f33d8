// How well a record fits a family, and why.
import ./dates { Date }
import ./family { Family }
import ./lone_parent { named, pairing }
import ./names { Name }
import ./people { People }
import ./records { Record }

// A name that agrees is worth up to 10, so a match takes two names and a likely one three.
const possible_score = 14
const likely_score = 24
const age_bonus = 5
const timing_penalty = 7

pub const adult_age = 16
const childbearing_years = 27
const widest_gap_years = 12
const lifetime_years = 65
const shortest_pregnancy_months = 8

pub data Evidence { score: Int = 0, reasons: List<Text> = [] }

pub fn Evidence.is_likely(self) -> Bool { @score >= likely_score }

// Returns none if the record isn't worth asking about.
pub fn weigh(record: Record, people: People, family: Family) -> Evidence? {
  var evidence = Evidence {}
  fits = evidence.agree(people.surname, family.surname) and match (record.place.kind, people.tie) {
    (:baptism, tie) if tie.is_child() => {
      evidence.same_parents(people, family) and evidence.born_in_time(record.date, family)
    }
    (:burial, :alone) => evidence.names_a_member(record.date, people, family)
    (:burial, _) => {
      evidence.same_parents(people, family) and evidence.buries_kin(record.date, people, family)
    }
    else => false
  }

  if fits and evidence.score >= possible_score { evidence } else { none }
}

fn Evidence.note(edit self, weight: Int, reason: Str) {
  @score += weight
  @reasons.push(reason)
}

fn Evidence.agree(edit self, found: Name, known: Name) -> Bool {
  likeness = names.compare(found, known) else return false
  if likeness == :same {
    @note(likeness.weight, "{found.written} agrees")
  } else {
    @note(likeness.weight, "{found.written} {likeness.phrase} {known.written}")
  }

  true
}

fn Evidence.same_parents(edit self, people: People, family: Family) -> Bool {
  match pairing(:suggest, people.named(), named(family.father, family.mother)) {
    :one_person => @agree_if_named(people.man else people.woman, family.father else family.mother)
    :by_role =>
      @agree_if_named(people.man, family.father) and @agree_if_named(people.woman, family.mother)
    :apart => false
  }
}

fn Evidence.agree_if_named(edit self, found: read Name?, known: read Name?) -> Bool {
  if found is some(name) and known is some(other) { @agree(name, other) } else { true }
}

fn Evidence.born_in_time(edit self, date: Date, family: Family) -> Bool {
  if not (-1 <= date.year - family.start.year <= childbearing_years) { return false }
  if date.year - family.last_birth().year > widest_gap_years {
    @note(-timing_penalty, "but nothing of theirs since {family.last_birth().year}")
  } else if family.baptisms().any(other => is_crowded(other.date, date)) {
    @note(-timing_penalty, "but under {shortest_pregnancy_months} months from another baptism")
  }

  true
}

// Baptisms within a month of each other are taken for twins'.
fn is_crowded(a: Date, b: Date) -> Bool {
  a.month is not none
    and b.month is not none
    and 0 < a.months_until(b).abs() < shortest_pregnancy_months
}

fn is_in_lifetime(date: Date, family: Family) -> Bool {
  // Without a marriage, a family may be older than its first baptism.
  first_year = family.start.year - (if family.has_marriage { 0 } else { widest_gap_years })
  first_year <= date.year <= family.start.year + lifetime_years
}

// For the burial of someone's child or wife.
fn Evidence.buries_kin(edit self, date: Date, people: People, family: Family) -> Bool {
  if not is_in_lifetime(date, family) { return false }
  name = people.subject else return could_be_mother(date, family)
  _ = @buries_child(name, date, people, family)
  true
}

fn Evidence.buries_child(
  edit self,
  name: Name,
  date: Date,
  people: People,
  family: Family,
) -> Bool {
  child = family.children[family.child_to_bury(name, date, people) else return false]
  (some(baptism), some(likeness)) =
    (child.baptism, names.compare(name, child.name)) else return false
  @note(likeness.weight, "their {child.name.written} was baptized in {baptism.date.year}")
  if people.age is not none { @note(age_bonus, "the age fits") }
  true
}

// For a burial that names nobody else, which may be a child's or a parent's.
fn Evidence.names_a_member(edit self, date: Date, people: People, family: Family) -> Bool {
  name = people.subject else return false
  if not is_in_lifetime(date, family) { return false }
  if @buries_child(name, date, people, family) { return true }
  if people.age is some(age) and date.year - age + adult_age > family.start.year { return false }

  (family.mother is some(mother) and could_be_mother(date, family) and @agree(name, mother))
    or (family.father is some(father) and could_be_father(date, family) and @agree(name, father))
}

// A mother who dies in childbirth may be buried before the baptism.
fn could_be_mother(burial: Date, family: Family) -> Bool {
  not family.is_mother_buried and burial.months_until(family.last_birth()) <= 1
}

fn could_be_father(burial: Date, family: Family) -> Bool {
  not family.is_father_buried and burial.months_until(family.last_birth()) <= 10
}
