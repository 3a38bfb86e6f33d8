// Watches the rhythm of a family's births for signs that an entry has been missed.
import ./couple { Couple }
import ./dates { Date }
import ./family { Child, Event, Family, fits_age }
import ./marks { SoughtFamily }
import ./names
import ./place { Kind }

// Until a family has a rhythm of its own, a child is expected every two years.
const default_months = 24

// A pause of up to three years is never a gap, and one of over five always is.
const never_long_months = 36
const always_long_months = 60

// A child who's buried with no age given was most likely no older than this.
const infancy_years = 3

pub type Sign =
  | long_pause(before: Text, after: Text, months: Int, usual_months: Int)
  | name_reused(Text)
  | never_baptized(Text)

// What's missing should be dated between `from` and `to`. `entries` are those that suggest it.
pub data Gap {
  sign: Sign,
  family: Size,
  parents: Couple,
  from: Date,
  to: Date,
  entries: List<Size>,
}

pub fn find(family: Family) -> List<Gap> {
  if family.members.size < 2 { return [] }
  long_pauses(family) + reused_names(family) + missing_baptisms(family)
}

// A pause is long if it nearly has room for another child at the family's usual pace.
fn is_long(months: Int, usual_months: Int) -> Bool {
  months > always_long_months or (months > never_long_months and months * 4 >= usual_months * 7)
}

// The middle one of the other pauses, leaving out twins.
fn usual_pause(pauses: [Int], except: Size) -> Int {
  others = (pauses[..except] + pauses[except + 1..]).filter(months => months >= 8).sorted()
  if others.size < 2 { default_months } else { others[(others.size - 1) / 2] }
}

fn long_pauses(family: Family) -> List<Gap> {
  born = family.children.filter_map(child => child.baptism.map(it => (child.name.written, it)))
  if born.size < 2 { return [] }

  pauses = List.filled_by(born.size - 1, at => born[at].1.date.months_until(born[at + 1].1.date))
  var gaps = List<Gap>()
  for at, months in pauses {
    usual_months = usual_pause(pauses, at)
    if not is_long(months, usual_months) { continue }
    ((before, elder), (after, younger)) = (born[at], born[at + 1])
    gaps.push(between(family, elder, younger, :long_pause(before, after, months, usual_months)))
  }

  gaps
}

// Parents seldom gave a name again while the first child to have it was alive.
fn reused_names(family: Family) -> List<Gap> {
  var gaps = List<Gap>(), strays = family.children.filter(it => it.baptism is none)
  for at, child in family.children {
    younger = child.baptism else continue
    namesake = family.children[..at].last_where(it => are_namesakes(it, child)) else continue
    elder = namesake.baptism else continue
    if namesake.burial is some(burial) and not younger.date.is_surely_before(burial.date) {
      continue
    }

    if strays.find_where(it => may_be_burial_of(it, namesake, younger.date)) is some(used) {
      _ = strays.remove(used)
      continue
    }

    gaps.push(between(family, elder, younger, :name_reused(namesake.name.written)))
  }

  gaps
}

fn are_namesakes(a: Child, b: Child) -> Bool {
  a.tie.could_be(b.tie) and names.are_alike(a.name, b.name)
}

// A burial that found no baptism may be this one, if just its age is wrong or just its name can't
// be read.
fn may_be_burial_of(stray: Child, child: Child, by: Date) -> Bool {
  (none, some(burial), some(baptism)) =
    (stray.baptism, stray.burial, child.baptism) else return false
  is_between =
    not burial.date.is_surely_before(baptism.date) and not by.is_surely_before(burial.date)
  is_between and stray.tie.could_be(child.tie) and match names.compare(stray.name, child.name) {
    none => false
    some(:unreadable) => fits_age(baptism.date, burial.date, stray.age)
    some(_) => true
  }
}

fn missing_baptisms(family: Family) -> List<Gap> {
  family.children.filter_map(child => {
    burial = try child.burial
    if child.baptism is not none or child.name.is_illegible { return none }

    from = years_before(burial.date, if child.age is some(age) { age + 1 } else { infancy_years })
    to = if child.age is some(age) and age > 0 {
      years_before(burial.date, age)
    } else {
      burial.date
    }

    sign = Sign.never_baptized(child.name.written)
    some(Gap { sign, family: family.id, parents: family.couple(), from, to, entries: [burial.id] })
  })
}

fn years_before(date: Date, years: Int) -> Date { Date { year: max(1000, date.year - years) } }

fn between(family: Family, elder: Event, younger: Event, take sign: Sign) -> Gap {
  Gap {
    sign,
    family: family.id,
    parents: family.couple(),
    from: elder.date,
    to: younger.date,
    entries: [elder.id, younger.id],
  }
}

pub type Sibling = elder | younger

// The entry of the child at one end, if the gap is between two.
pub fn Gap.sibling(self, which: Sibling) -> Size? {
  [elder, younger] = @entries else return none
  if which == :elder { elder } else { younger }
}

pub fn Gap.missing_kind(self) -> Kind {
  if @sign is :name_reused(_) { :burial } else { :baptism }
}

// The name of the child who's sought, if it's known.
pub fn Gap.child(self) -> Text? {
  match @sign {
    :long_pause(_, _, _, _) => none
    :name_reused(name) | :never_baptized(name) => name
  }
}

pub fn Gap.years(self) -> Text {
  if @from.year == @to.year { "{@to.year}" } else { "{@from.year}–{@to.year}" }
}

pub fn Gap.sought(self) -> Text {
  who = if @child() is some(name) { "{name}, child" } else { "a child" }
  "{@missing_kind().label} of {who} of {@parents.title()}, {@years()}"
}

// What a search for it remembers, so that its family is recognized after regrouping.
pub fn Gap.sought_family(self) -> SoughtFamily {
  SoughtFamily { couple: @parents, entries: @entries + [@family] }
}

pub fn Gap.reason(self) -> Text {
  match @sign {
    :long_pause(before, after, months, usual_months) => {
      "{span(months)} between {before} and {after}, where {span(usual_months)} is usual."
    }
    :name_reused(name) => "The name {name} is given twice, with no burial between."
    :never_baptized(name) => "{name} is buried, but has no baptism."
  }
}

pub fn span(months: Int) -> Text {
  if months % 12 == 0 { "{months / 12}y" } else { "{months / 12}y {months % 12}m" }
}
