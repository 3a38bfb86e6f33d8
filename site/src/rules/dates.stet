// The date of an entry, whose day or month may be missing or illegible.
import ./place { Year }
import ./spelling

const months: List<Text> = [
  "January", "February", "March", "April", "May", "June", "July", "August", "September", "October",
  "November", "December",
]

pub type Month = Int where 1 <= it <= 12
pub type Day = Int where 1 <= it <= 31

// Dates are compared on a calendar of twelve 31-day months, where even a clerk's 30 February fits.
pub const days_a_month = 31
pub const days_a_year = 12 * days_a_month

pub data Date { year: Year, month: Month? = none, day: Day? = none }

pub fn Date.earliest(self) -> Int { day_number(@year, @month else 1, @known_day() else 1) }
pub fn Date.latest(self) -> Int { day_number(@year, @month else 12, @known_day() else 31) }
pub fn Date.middle(self) -> Int { (@earliest() + @latest()) / 2 }

pub fn Date.is_surely_before(self, other: Date) -> Bool { @latest() < other.earliest() }

// Whole months, which are negative if `later` isn't.
pub fn Date.months_until(self, later: Date) -> Int { (later.middle() - @middle()) / days_a_month }

fn Date.known_day(self) -> Day? {
  if @month is none { none } else { @day }
}

fn day_number(year: Int, month: Int, day: Int) -> Int {
  year * days_a_year + (month - 1) * days_a_month + day - 1
}

pub fn Date.label(self) -> Text {
  month = months[(@month else return "{@year}") - 1][..3]
  if @day is some(day) { "{day} {month} {@year}" } else { "{month} {@year}" }
}

fn without_doubt_or_stop(word: Str) -> Text { word.replace("?", "").trim_suffix(".") }

// Any three or more letters from the start of a month's name, and perhaps a full stop.
pub fn read_month(word: Str) -> Month? {
  letters = without_doubt_or_stop(word).lower_ascii()
  if letters.size < 3 { return none }
  Month.of((try months.find_where(name => name.lower_ascii().starts_with(letters))) + 1)
}

// Three letters with _ among them that could begin a month's name, and perhaps a full stop.
pub fn is_blotted_month(word: Str) -> Bool {
  letters = without_doubt_or_stop(word).lower_ascii()
  letters.size == 3 and letters.has('_') and not letters.has('*') and months.any(name => {
    spelling.could_be_same(letters.char_list(), name[..3].lower_ascii().char_list())
  })
}

// What comes before the blotted month that a word ends in, such as the 3 of 3j_n.
pub fn before_blotted_month(word: Str) -> Text? {
  if not word.has('_') { return none }

  plain = without_doubt_or_stop(word)
  day = plain.first_bytes(max(plain.size - 3, 0))
  if is_blotted_month(plain[day.size..]) { "{day.trim_suffix(".").trim_suffix("/")}" } else { none }
}

// A date as it's typed. One with no month of its own is in the month of the entry above.
pub data TypedDate { day: Day?, month: Month?, has_own_month: Bool, is_month_alone: Bool = false }

const day_signs = ascii_set("0123456789_*")

// Reads 3apr, 3.4, 3/4, 3, 1_apr, 3?apr, 3._, 3j_n or apr, and returns none for anything else.
pub fn read(word: Str) -> TypedDate? {
  plain = if before_blotted_month(word) is some(it) { "{it}._" } else { word.replace("?", "") }

  // With a capital and no day, a month is taken for a name, such as May.
  if plain == plain.lower_ascii() and read_month(plain) is some(alone) {
    return TypedDate { day: none, month: alone, has_own_month: true, is_month_alone: true }
  }

  day_size = plain.bytes.skip(0, day_signs)
  (day_text, rest) = (plain[..day_size], plain[day_size..])
  day = if day_text.parse_digits(10) is some(n) { Day.of(n) } else { none }
  if day is none and not is_illegible_number(day_text) { return none }

  // A blot by itself is taken for a name.
  if rest.is_empty() and day_text.bytes.any(sign => sign.is_digit()) {
    return TypedDate { day, month: none, has_own_month: false }
  }

  month_text = rest.trim_prefix(".").trim_prefix("/").trim_suffix(".")
  month = if month_text.parse_digits(10) is some(n) { Month.of(n) } else { read_month(month_text) }
  if month is none and not is_illegible_number(month_text) { return none }
  TypedDate { day, month, has_own_month: true }
}

fn is_illegible_number(text: Str) -> Bool {
  text.size <= 2
    and text.bytes.all(sign => day_signs.has(sign))
    and (text.has('_') or text.has('*'))
}

pub fn resolve(typed: TypedDate?, year: Year, above: Date?) -> Date {
  date = typed else return Date { year }
  if not date.has_own_month and above is some(other) and other.year == year {
    return Date { year, month: other.month, day: date.day }
  }

  Date { year, month: date.month, day: date.day }
}
