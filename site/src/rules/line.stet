// Splits a line of shorthand into its heading, its names and its note:
//
//     v1 p14 1762 b 3apr   John s Wm + Mary Hartley   , weaver
//
// Every word of the heading may be left out, and they can come in any order.
import unicode
import ./dates { TypedDate }
import ./heading { Heading }
import ./people
import ./place { Kind, PageNumber, Year }

// `kind_word` is the register as it was typed. `date_size` is how many words the date took, which
// is two for one such as "3 apr".
pub data Line {
  heading: Heading = Heading {},
  kind_word: Text = "",
  date: TypedDate? = none,
  date_size: Size = 0,
  words: List<Text> = [],
  note: Text = "",
}

// This line's heading, less the parts that the other gives too. The register goes by its word,
// since an entry that was saved before "burials" was understood may have been filed as a baptism.
pub fn Line.changes_from(self, other: Line) -> Heading {
  (has, had) = (@heading, other.heading)
  Heading {
    volume: if has.volume == had.volume { none } else { has.volume },
    page: if has.page == had.page { none } else { has.page },
    year: if has.year == had.year { none } else { has.year },
    kind: if @kind_word == other.kind_word { none } else { has.kind },
  }
}

const note_signs = ascii_set(",;")

pub fn split(text: Str) -> Line {
  // A volume or a page is never made up, or taken from the remark.
  claim if result.heading.volume is some(volume) { has_number(text, "v", volume) }
  claim if result.heading.page is some(page) { has_number(text, "p", page) }

  (body, note) = text.cut_in(note_signs)
  var line = Line { words: words_of(body), note: unicode.trim(note else "") }
  loop {
    used = line.read_heading_word()
    if used == 0 { return line }
    line.words.remove_range(0, used)
  }
}

// Whether a word before the remark is this letter and number, such as p14.
spec fn has_number(text: Str, letter: Str, number: Int) -> Bool {
  any word in words_of(text.cut_in(note_signs).0) { numbered(word, letter) == number }
}

// A phone or a word processor may curl the ditto mark.
fn words_of(body: Str) -> List<Text> {
  plain = body.replace("“", "\"").replace("”", "\"").replace("&", "+")
  spaced = plain.replace("+", " + ").replace("\"", " \" ")

  var words = List<Text>()
  for word in unicode.words(spaced) {
    // "p 14" is one word. A capital P is left alone, since it may be an initial before an age.
    if words.last() is some("v" | "v." | "p" | "p.") and word.bytes is ['0'..='9', ..] {
      words[words.size - 1].add(word)
    } else {
      words.push(word)
    }
  }

  words
}

// Returns how many words it used.
fn Line.read_heading_word(edit self) -> Int {
  word = copy (@words.first() else return 0)
  if @heading.volume is none and numbered(word, "v") is some(volume) {
    @heading.volume = volume
  } else if @heading.page is none and numbered(word, "p") is some(page) {
    @heading.page = page
  } else if @heading.year is none and read_year(word) is some(year) {
    @heading.year = year
  } else if @heading.kind is none and @register(word) is some(kind) {
    (@heading.kind, @kind_word) = (kind, word)
  } else if @date is none and spaced_date(@words) is some(date) {
    (@date, @date_size) = (date, 2)
    return 2
  } else if @date is none and joined_date(@words) is some(date) {
    (@date, @date_size) = (date, 1)
  } else {
    return 0
  }

  1
}

// The register that the next word gives. A capital may be someone's initial, as in "D Hartley", so
// it only counts in a line that's all heading.
fn Line.register(self, word: Str) -> Kind? {
  lower = word.lower_ascii()
  kind = Kind.all.first_where(it => it.letter == lower) else return register_named(word)
  if word == kind.letter { return kind }

  is_all_heading = @date is none and (@words[1..] + @note_words()).all(it => is_place_word(it))
  if is_all_heading { kind } else { none }
}

pub fn register_named(word: Str) -> Kind? { Kind.from_name(word.lower_ascii().trim_suffix("s")) }

fn is_place_word(word: Str) -> Bool {
  numbered(word, "v") is not none or numbered(word, "p") is not none or read_year(word) is not none
}

pub fn Line.note_words(self) -> List<Text> { words_of(@note.replace(",", " ").replace(";", " ")) }

// In "3 May d Wm Hartley", May is the daughter. In "3 May d Mary w Wm Holt", it's the month.
fn spaced_date(words: [Text]) -> TypedDate? {
  [day, month, ..] = words else return none
  is_daughter = words is [_, "May", "d", ..] and people.find_tie(words[3..]) is none
  is_month = (dates.read_month(month) is not none and not is_daughter)
    or (dates.is_blotted_month(month) and has_full_name(words[2..]))
  if is_month { dates.read("{day}{month}") } else { none }
}

// With no figure in it, a day and a blotted month may be a name, as __an may be Joan.
fn joined_date(words: [Text]) -> TypedDate? {
  word = try words.first()
  may_be_name =
    dates.before_blotted_month(word) is some(day) and not day.bytes.any(it => it.is_digit())
  if may_be_name and not has_full_name(words[1..]) { none } else { dates.read(word) }
}

// Whether the words after a date give someone a forename and a surname. More of the heading may
// come first, though the d of "d Wm Hartley" is a daughter's.
fn has_full_name(words: [Text]) -> Bool {
  start = words.find_where(word => not is_heading_word(word)) else return false
  is_daughter = words[..start].has("d") and people.find_tie(words[start..]) is none
  not is_daughter and people.has_full_name(words[start..])
}

fn is_heading_word(word: Str) -> Bool {
  is_place_word(word) or Kind.all.any(it => it.letter == word) or register_named(word) is not none
}

pub fn numbered(word: Str, letter: Str) -> PageNumber? {
  PageNumber.of(try (try word.lower_ascii().strip_prefix(letter)).trim_prefix(".").parse_digits(10))
}

// An Old Style year such as 1748/9 is read as the later one, so that its January sorts correctly.
fn read_year(word: Str) -> Year? {
  (first, second) = word.trim_suffix("?").cut('/')
  year = try Year.of(try first.parse_digits(10))
  ending = second else return year
  if not ending.is_empty() and "{year + 1}".ends_with(ending) { Year.of(year + 1) } else { none }
}

pub fn Line.is_only_heading(self) -> Bool {
  @date is none and @words.is_empty() and @note.is_empty()
}
