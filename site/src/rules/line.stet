// Splits a line of shorthand into its heading, its names and its note:
//
//     v1 p14 1762 b 3apr   John s Wm + Mary Hartley   , weaver
//
// Every word of the heading may be left out, and they can come in any order.
import unicode
import ./dates { TypedDate }
import ./people
import ./place { Kind, PageNumber, Volume, Year }

pub data Heading {
  volume: Volume? = none,
  page: PageNumber? = none,
  year: Year? = none,
  kind: Kind? = none,
}

pub fn Heading.has_reference(self) -> Bool { @volume is not none or @page is not none }

// Such as "v2 p2, 1773, burials", less any part that isn't known yet.
pub fn Heading.summary(self) -> Text {
  year = if @year is some(known) { ", {known}" } else { "" }
  "{@reference()}{year}, {(@kind else :baptism).plural}"
}

// Such as "p3, 1766" or "burials", with nothing that was left out.
pub fn Heading.given_parts(self) -> Text {
  parts: List<Text> = [@reference(), @year.map(it => "{it}") else "", @kind?.plural else ""]
  parts.filter(it => not it.is_empty()).join(", ")
}

fn Heading.reference(self) -> Text {
  [@volume.map(it => "v{it}"), @page.map(it => "p{it}")].filter_map(it => it).join(" ")
}

// This heading, with whatever it leaves out taken from the other.
pub fn Heading.over(self, other: Heading) -> Heading {
  Heading {
    volume: @volume else other.volume,
    page: @page else other.page,
    year: @year else other.year,
    kind: @kind else other.kind,
  }
}

// `kind_word` is the register as it was typed. `date_size` is how many words the date took, which
// is two for one such as "3 apr".
pub data Line {
  heading: Heading = Heading {},
  kind_word: Text = "",
  date: TypedDate? = none,
  date_size: Size = 0,
  words: List<Text> = [],
  note: Text = "",
}

// This line's heading, less the parts that the other gives too. The register goes by its word,
// since an entry that was saved before "burials" was understood may have been filed as a baptism.
pub fn Line.changes_from(self, other: Line) -> Heading {
  (has, had) = (@heading, other.heading)
  Heading {
    volume: if has.volume == had.volume { none } else { has.volume },
    page: if has.page == had.page { none } else { has.page },
    year: if has.year == had.year { none } else { has.year },
    kind: if @kind_word == other.kind_word { none } else { has.kind },
  }
}

const note_signs = ascii_set(",;")

pub fn split(text: Str) -> Line {
  // A volume or a page is never made up, or taken from the remark.
  claim if result.heading.volume is some(volume) { has_number(text, "v", volume) }
  claim if result.heading.page is some(page) { has_number(text, "p", page) }

  (body, note) = text.cut_in(note_signs)
  var line = Line { words: words_of(body), note: unicode.trim(note else "") }
  loop {
    used = line.read_heading_word()
    if used == 0 { return line }
    line.words.remove_range(0, used)
  }
}

// Whether a word before the remark is this letter and number, such as p14.
spec fn has_number(text: Str, letter: Str, number: Int) -> Bool {
  any word in words_of(text.cut_in(note_signs).0) { numbered(word, letter) == number }
}

// A phone or a word processor may curl the ditto mark.
fn words_of(body: Str) -> List<Text> {
  plain = body.replace("“", "\"").replace("”", "\"").replace("&", "+")
  spaced = plain.replace("+", " + ").replace("\"", " \" ")

  var words = List<Text>()
  for word in unicode.words(spaced) {
    // "p 14" is one word. A capital P is left alone, since it may be an initial before an age.
    if words.last() is some("v" | "v." | "p" | "p.") and word.bytes is ['0'..='9', ..] {
      words[words.size - 1].add(word)
    } else {
      words.push(word)
    }
  }

  words
}

// Returns how many words it used.
fn Line.read_heading_word(edit self) -> Int {
  word = copy (@words.first() else return 0)
  if @heading.volume is none and numbered(word, "v") is some(volume) {
    @heading.volume = volume
  } else if @heading.page is none and numbered(word, "p") is some(page) {
    @heading.page = page
  } else if @heading.year is none and read_year(word) is some(year) {
    @heading.year = year
  } else if @heading.kind is none and @register(word) is some(kind) {
    (@heading.kind, @kind_word) = (kind, word)
  } else if @date is none and spaced_date(@words) is some(date) {
    (@date, @date_size) = (date, 2)
    return 2
  } else if @date is none and joined_date(@words) is some(date) {
    (@date, @date_size) = (date, 1)
  } else {
    return 0
  }

  1
}

// The register that the next word gives. A capital may be someone's initial, as in "D Hartley", so
// it only counts in a line that's all heading.
fn Line.register(self, word: Str) -> Kind? {
  lower = word.lower_ascii()
  kind = Kind.all.first_where(it => it.letter == lower) else return register_named(word)
  if word == kind.letter { return kind }

  is_all_heading = @date is none and (@words[1..] + @note_words()).all(it => is_place_word(it))
  if is_all_heading { kind } else { none }
}

fn register_named(word: Str) -> Kind? { Kind.from_name(word.lower_ascii().trim_suffix("s")) }

fn is_place_word(word: Str) -> Bool {
  numbered(word, "v") is not none or numbered(word, "p") is not none or read_year(word) is not none
}

fn Line.note_words(self) -> List<Text> { words_of(@note.replace(",", " ").replace(";", " ")) }

// In "3 May d Wm Hartley", May is the daughter. In "3 May d Mary w Wm Holt", it's the month.
fn spaced_date(words: [Text]) -> TypedDate? {
  [day, month, ..] = words else return none
  is_daughter = words is [_, "May", "d", ..] and people.find_tie(words[3..]) is none
  is_month = (dates.read_month(month) is not none and not is_daughter)
    or (dates.is_blotted_month(month) and has_full_name(words[2..]))
  if is_month { dates.read("{day}{month}") } else { none }
}

// With no figure in it, a day and a blotted month may be a name, as __an may be Joan.
fn joined_date(words: [Text]) -> TypedDate? {
  word = try words.first()
  may_be_name =
    dates.before_blotted_month(word) is some(day) and not day.bytes.any(it => it.is_digit())
  if may_be_name and not has_full_name(words[1..]) { none } else { dates.read(word) }
}

// Whether the words after a date give someone a forename and a surname. More of the heading may
// come first, though the d of "d Wm Hartley" is a daughter's.
fn has_full_name(words: [Text]) -> Bool {
  start = words.find_where(word => not is_heading_word(word)) else return false
  is_daughter = words[..start].has("d") and people.find_tie(words[start..]) is none
  not is_daughter and people.has_full_name(words[start..])
}

fn is_heading_word(word: Str) -> Bool {
  is_place_word(word) or Kind.all.any(it => it.letter == word) or register_named(word) is not none
}

pub fn numbered(word: Str, letter: Str) -> PageNumber? {
  PageNumber.of(try (try word.lower_ascii().strip_prefix(letter)).trim_prefix(".").parse_digits(10))
}

// An Old Style year such as 1748/9 is read as the later one, so that its January sorts correctly.
fn read_year(word: Str) -> Year? {
  (first, second) = word.trim_suffix("?").cut('/')
  year = try Year.of(try first.parse_digits(10))
  ending = second else return year
  if not ending.is_empty() and "{year + 1}".ends_with(ending) { Year.of(year + 1) } else { none }
}

pub fn Line.is_only_heading(self) -> Bool {
  @date is none and @words.is_empty() and @note.is_empty()
}

// Whether it's a heading with just one other word, such as "p3 176" or "p1 1763 bur". That's too
// little for an entry, and is most likely a year or a register that's mistyped.
pub fn Line.has_odd_word(self) -> Bool {
  is_placed = @heading.has_reference() or @heading.year is not none
  is_placed and @date_size + @words.size == 1 and @note.is_empty()
}

// Whether part of a heading wasn't read as one, such as p0, "page 14", a p15 among the names, or
// the page in "v1, p14". If it were passed over, entries would be filed in the wrong place.
pub fn Line.has_stray_reference(self) -> Bool {
  @has_stray_page() or @heading.over(@cut_off().heading) != @heading
}

// The same for just a volume or a page, and not a year or a register.
pub fn Line.has_stray_page(self) -> Bool {
  rest = @cut_off()
  @words.any(word => is_reference(word))
    or @opens_with_reference()
    or rest.opens_with_reference()
    or @heading.over(rest.heading).reference() != @heading.reference()
}

const reference_labels: List<Text> = [
  "v", "vol", "volume", "p", "pg", "pp", "page", "f", "fo", "fol", "folio",
]

// A label and then a figure, whatever the punctuation.
fn is_reference(word: Str) -> Bool {
  plain = unpunctuated(word)
  reference_labels.any(label => plain.strip_prefix(label) is some(['0'..='9', ..]))
}

fn unpunctuated(word: Str) -> List<u8> {
  word.lower_ascii().bytes.filter(it => it is 'a'..='z' | '0'..='9')
}

// Only the first word can be a label by itself, since "John Page 64" is a name and an age.
fn Line.opens_with_reference(self) -> Bool {
  match @words {
    [label, number, ..] if unpunctuated(number).all(it => it.is_digit()) =>
      is_reference("{label}{number}")
    [word, ..] => is_reference(word)
    [] => false
  }
}

// A remark that follows straight on from a heading may be the rest of it, so it's read as a line.
fn Line.cut_off(self) -> Line {
  if not @words.is_empty() or (@heading == Heading {} and @date is none) { return Line {} }

  words = @note_words()
  rest = split(words.join(" "))

  // A register's name can just begin a sentence, as in ", baptism of a stranger".
  is_sentence = words is [first, _, ..]
    and register_named(first) is not none
    and rest.words.size == words.size - 1
  if is_sentence { Line {} } else { rest }
}
