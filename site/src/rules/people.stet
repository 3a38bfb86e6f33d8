// Reads the names of an entry:
//
//     John s Wm + Mary Hartley     a son, or with d a daughter
//     Wm Hartley + Mary Sugden     a marriage
//     Mary w Wm Hartley            a wife, or with wid a widow
//     Wm Hartley 64y               anyone else, perhaps with an age
import ./couple { Couple }
import ./lone_parent { Named, is_read_as_mother }
import ./names { Name }
import ./place { Kind }

pub const ditto = "\""

pub table Tie | sign: Str? {
  son         | "s"
  daughter    | "d"
  child       | "ch"
  wife        | "w"
  widow       | "wid"
  wedding     | none
  alone       | none
}

pub fn Tie.is_child(self) -> Bool { self is :son | :daughter | :child }

pub fn Tie.could_be(self, other: Tie) -> Bool {
  (self, other) is not (:son, :daughter) | (:daughter, :son)
}

// `subject` is a child, or someone who's named alone. `man` and `woman` are the couple: the
// parents, the groom and the bride, or the husband and the wife who's buried.
pub data People {
  tie: Tie,
  surname: Name,
  subject: Name? = none,
  man: Name? = none,
  woman: Name? = none,
  maiden_name: Name? = none,
  age: Int? = none,
}

pub fn People.couple(self) -> Couple {
  Couple { surname: @surname.written, father: @man?.written, mother: @woman?.written }
}

pub fn People.named(self) -> Named {
  found = lone_parent.named(@man, @woman)
  if found is :father_alone | :mother_alone and not @tie.is_child() { :spouse_alone } else { found }
}

pub table Problem | advice: Str {
  no_names        | "There are no names in it."
  no_surname      | "It needs a forename and a surname. Use * for one that you can't read."
  nothing_above   | "The entry above has nothing for the ditto to copy."
  stray_sign      | "A number or a sign is out of place. Dates go first, and remarks after a comma."
  not_a_couple    | "A marriage goes: Wm Hartley + Mary Sugden."
  not_a_marriage  | "Put s or d before the parents, or begin with m for a marriage."
}

// `above` has the people that ditto marks copy.
pub fn read(typed_words: [Text], kind: Kind, above: read People?) -> People fails Problem {
  var words = attach_doubts(typed_words)
  age = read_age(words.last() else "")
  if is_age(words.last() else "") { _ = words.pop() }
  if words.is_empty() { fail Problem.no_names }
  if words.any(word => word.bytes.any(sign => sign.is_digit())) { fail Problem.stray_sign }

  found = match (find_tie(words), kind == :marriage, words.has("+")) {
    (none, true, true) => read_couple(:wedding, words, above)
    (_, true, _) => fail Problem.not_a_couple
    (some((at, tie)), false, _) => read_relative(tie, words[..at], words[at + 1..], above)
    (none, false, true) => fail Problem.not_a_marriage
    (none, false, false) => read_alone(words, above)
  }

  People { ..found, age }
}

// A ? by itself doubts the word before it, unless it may stand for a name that's missing.
fn attach_doubts(words: [Text]) -> List<Text> {
  var attached = List<Text>()
  for word in words {
    is_named = attached is [.., given, last] and not is_link(given) and not is_link(last)
    if is_named and is_doubt(word) {
      attached[attached.size - 1].add(" {word}")
    } else {
      attached.push(word)
    }
  }

  attached
}

fn is_doubt(word: Str) -> Bool { word is "?" | "(?)" | "[?]" }

// Whether the first person has a forename, and a surname of their own or from their kin.
pub fn has_full_name(typed_words: [Text]) -> Bool {
  words = attach_doubts(typed_words).filter(word => not is_age(word) and word != "of")
  if is_doubt(words.first() else "") { return false }

  own_size = words.find_where(word => is_link(word)) else words.size
  has_kin = find_tie(words) is some((1, _)) and words.size > 2
  own_size > 1 or (own_size == 1 and has_kin and not lacks_surname(words[2..]))
}

fn lacks_surname(kin: [Text]) -> Bool { kin != [ditto] and (kin.size == 1 or kin is [_, "+", _]) }

// Whether it's one of the signs that go between people.
fn is_link(word: Str) -> Bool { word == "+" or Tie.all.any(tie => tie.sign == word) }

pub fn find_tie(words: [Text]) -> (Size, Tie)? {
  for at, word in words {
    if Tie.all.first_where(tie => tie.sign == word) is some(tie) { return (at, tie) }
  }

  none
}

// In whole years, so that 64, 64y, 18m, 3w, 2d and inf can all be compared.
fn read_age(word: Str) -> Int? {
  plain = word.cut(' ').0.replace("?", "")
  if plain is "inf" | "infant" { return 0 }
  for (unit, in_a_year) in [("", 1), ("y", 1), ("m", 12), ("w", 52), ("d", 365)] {
    digits = plain.strip_suffix(unit) else continue
    if digits.size <= 3 and digits.parse_digits(10) is some(count) { return count / in_a_year }
  }

  none
}

// This includes one such as 6_y. With no figure left, it's taken for a name, as *y is.
fn is_age(word: Str) -> Bool {
  has_figure = word.bytes.any(sign => sign.is_digit())
  read_age(word) is not none
    or (has_figure and read_age(word.replace("_", "0").replace("*", "0")) is not none)
}

fn read_alone(words: [Text], above: read People?) -> People {
  if words.size < 2 { fail Problem.no_surname }
  People {
    tie: :alone,
    surname: surname(words[words.size - 1], above?.surname),
    subject: forename(words[..words.size - 1], above?.subject),
  }
}

// `own` has the words before the s, d or w, and `kin` has those after it.
fn read_relative(tie: Tie, own_words: [Text], kin_words: [Text], above: read People?) -> People {
  var own: List<Text> = own_words, kin = kin_words.filter(word => word != "of")

  // In "John Hartley s Wm + Mary", the parents take their surname from the child.
  if own.size > 1 and lacks_surname(kin) { kin.push(own.remove(own.size - 1)) }

  is_same_couple = kin == [ditto] or kin == [ditto, ditto, ditto]
  couple = if is_same_couple { copy_couple(tie, above) } else { read_couple(tie, kin, above) }
  if own.is_empty() { own.push("*") }
  if tie.is_child() {
    People { ..couple, subject: forename(own, above?.subject) }
  } else {
    People { ..couple, woman: forename(own, above?.woman) }
  }
}

fn copy_couple(tie: Tie, above: read People?) -> People {
  other = above else fail Problem.nothing_above
  if other.man is none and other.woman is none { fail Problem.nothing_above }
  People { tie, surname: other.surname, man: other.man, woman: other.woman }
}

// Reads "Wm + Mary Hartley", "Wm Hartley + Mary", "Wm Hartley + Mary Sugden" or "+ Mary Hartley".
fn read_couple(tie: Tie, words: [Text], above: read People?) -> People {
  plus = words.find("+") else return read_one_parent(tie, words, above)
  (his, his_surname) = split_surname(words[..plus])
  (hers, her_surname) = split_surname(words[plus + 1..])
  var people = People {
    tie,
    surname: surname(his_surname else her_surname else fail Problem.no_surname, above?.surname),
    man: forename(his, above?.man),
    woman: forename(hers, above?.woman),
  }

  if his_surname is not none and her_surname is some(maiden_name) {
    people.maiden_name = surname(maiden_name, above?.maiden_name)
  }

  people
}

// Reads "Wm Hartley", as a child's parent or a wife's husband.
fn read_one_parent(tie: Tie, words: [Text], above: read People?) -> People {
  (given, last) = split_surname(words)
  family_name = surname(last else fail Problem.no_surname, above?.surname)
  parent = forename(given, if above?.man is none { above?.woman } else { above?.man })
  if tie.is_child() and is_read_as_mother(parent, given == [ditto] and above?.man is none) {
    People { tie, surname: family_name, woman: parent }
  } else {
    People { tie, surname: family_name, man: parent }
  }
}

fn split_surname(words: [Text]) -> ([Text], Text?) {
  if words.size < 2 { (words, none) } else { (words[..words.size - 1], words.last()) }
}

fn forename(words: [Text], above: read Name?) -> Name? {
  if words.is_empty() { return none }
  if words.all(word => word == ditto) { return some(above else fail Problem.nothing_above) }
  written = words.join(" ")
  if has_sign(written) { fail Problem.stray_sign }
  names.forename(written)
}

fn surname(word: Str, above: read Name?) -> Name {
  if word == ditto { return above else fail Problem.nothing_above }
  if has_sign(word) { fail Problem.stray_sign }
  names.surname(word)
}

fn has_sign(name: Str) -> Bool { name.words().any(word => word == ditto or is_link(word)) }

// The names in plain words, with the dittos filled in and every spelling as it was typed.
pub fn People.sentence(self) -> Text {
  couple = if @maiden_name is not none or @tie == :wedding {
    joined([full([@man, @surname]), full([@woman, @maiden_name])], " and ")
  } else {
    joined([joined([full([@man]), full([@woman])], " and "), @surname.written], " ")
  }

  who = match @tie {
    :son | :daughter | :child => "{full([@subject])}, {@tie.name} of {couple}"
    :wife | :widow => "{full([@woman])}, {@tie.name} of {full([@man, @surname])}"
    :wedding => couple
    :alone => full([@subject, @surname])
  }

  match @age {
    none => who
    some(0) => "{who}, an infant"
    some(years) => "{who}, aged {years}"
  }
}

fn full(parts: [Name?]) -> Text { parts.filter_map(part => part?.written).join(" ") }

fn joined(parts: [Text], between: Str) -> Text {
  parts.filter(part => not part.is_empty()).join(between)
}
