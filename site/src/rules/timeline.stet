// Lays a family out along its years. Each x is a percentage of the timeline's width.
import ./dates { Date, days_a_year }
import ./family { Family }
import ./gaps { Gap }
import ./place { Kind }
import ./records { Record }
import ./survey { Survey }

const least_years = 15

// Later burials are drawn at the right edge, so that they don't squeeze the births together.
const years_after_last_birth = 4

// These leave room for labels on a timeline as narrow as a phone's.
const margin = 6.0
const letter_width = 1.9
const longest_label = 10

// Burials are below the line and the rest above it. A label in lane 0 is nearest to the line.
pub data Dot { key id: Size, kind: Kind, label: Text, x: F64, lane: Int = 0, is_confirmed: Bool }

// A stretch in which an entry of this kind seems to be missing.
pub data Band { kind: Kind, label: Text, from: F64, to: F64, is_exhausted: Bool }

// `lives` go from a child's baptism to its burial.
pub data Timeline {
  ticks: List<(Int, F64)>,
  dots: List<Dot>,
  lives: List<(F64, F64)>,
  bands: List<Band>,
}

pub fn Timeline.lanes(self, is_below: Bool) -> Int {
  @dots.filter(dot => (dot.kind == :burial) == is_below).map(dot => dot.lane + 1).max() else 0
}

data Scale { first_year: Int, years: Int }

fn Scale.x_of_day(self, day: Int) -> F64 {
  share = F64(day - @first_year * days_a_year) / F64(@years * days_a_year)
  margin + share.clamp(0.0, 1.0) * (100.0 - 2.0 * margin)
}

fn Scale.x(self, date: Date) -> F64 { @x_of_day(date.middle()) }

pub fn Timeline.new(family: Family, survey: Survey) -> Timeline {
  ids = family.members.sorted_by(id => survey.records[id].date.middle())
  years = ids.map(id => survey.records[id].date.year)
  last_year = min(years[years.size - 1], family.last_birth().year + years_after_last_birth)
  scale = Scale { first_year: years[0], years: max(least_years, last_year + 1 - years[0]) }

  var dots = List<Dot>()
  for id in ids {
    var dot = dot_of(survey.records[id], scale, not survey.unconfirmed.has(id))
    while dots.any(other => collide(dot, other)) { dot.lane += 1 }
    dots.push(dot)
  }

  Timeline {
    ticks: ticks_of(scale),
    dots,
    lives: family.children.filter_map(it => {
      some((scale.x((try it.baptism).date), scale.x((try it.burial).date)))
    }),
    bands: survey.rechecks
      .filter(it => it.gap.family == family.id)
      .map(it => band_of(it.gap, scale, it.status() == :exhausted)),
  }
}

fn ticks_of(scale: Scale) -> List<(Int, F64)> {
  List
    .filled_by(scale.years + 1, offset => scale.first_year + offset)
    .filter(year => year % 5 == 0)
    .map(year => (year, scale.x_of_day(year * days_a_year)))
}

fn dot_of(record: Record, scale: Scale, is_confirmed: Bool) -> Dot {
  kind = record.place.kind
  person = record.people?.subject?.written else record.people?.woman?.written else ""
  name = if kind == :marriage { "" } else { person.first_chars(longest_label) }
  is_beyond = record.date.year >= scale.first_year + scale.years
  label = if is_beyond { "{name} {record.date.year}" } else { name }
  Dot { id: record.id, kind, label, x: scale.x(record.date), is_confirmed }
}

fn collide(a: Dot, b: Dot) -> Bool {
  if a.label.is_empty() or b.label.is_empty() { return false }
  room = F64(a.label.char_count() + b.label.char_count() + 1) * letter_width / 2.0
  a.lane == b.lane and (a.kind == :burial) == (b.kind == :burial) and (a.x - b.x).abs() < room
}

fn band_of(gap: Gap, scale: Scale, is_exhausted: Bool) -> Band {
  label = match gap.sign {
    :long_pause(_, _, months, _) => gaps.span(months)
    :name_reused(_) => "† ?"
    :never_baptized(_) => "?"
  }

  (from, to) = if gap.sign is :never_baptized(_) {
    (scale.x_of_day(gap.from.earliest()), scale.x_of_day(gap.to.latest()))
  } else {
    (scale.x(gap.from), scale.x(gap.to))
  }

  Band { kind: gap.missing_kind(), label, from, to, is_exhausted }
}
