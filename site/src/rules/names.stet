// A name as it was read, and how alike two names are. Comparing never changes a spelling.
import unicode
import ./forenames { Forename }
import ./spelling

pub type Name {
  pub readonly written: Text,
  pub readonly is_doubtful: Bool,
  pub readonly is_illegible: Bool,
  letters: List<Char>,
  sound: Text,
  known: Forename?,
}

// `weight` is how much a likeness counts toward a match, and `phrase` goes between the two names.
pub table Likeness | weight: Int | phrase: Str {
  same             | 10          | "is"
  other_form       | 9           | "is a form of"
  same_sound       | 8           | "sounds like"
  fits             | 6           | "could be"
  close            | 5           | "is spelled nearly like"
  unreadable       | 1           | "can't be read, and may be"
}

pub fn surname(written: Str) -> Name { read_name(written, none) }

pub fn forename(written: Str) -> Name { read_name(written, forenames.find(letters_of(written))) }

fn read_name(written: Str, take known: Forename?) -> Name {
  letters = letters_of(written)
  Name {
    written,
    is_doubtful: written.has('?'),
    is_illegible: spelling.has_illegible(letters),
    letters: letters.char_list(),
    sound: spelling.sound(known?.usual else letters),
    known,
  }
}

// Leaves out capitals, accents, punctuation and any middle name. With no letters, it's illegible.
fn letters_of(written: Str) -> Text {
  var letters = ""
  for letter in unicode.nfd(unicode.lower(written.cut(' ').0)).chars {
    if unicode.is_letter(letter) or letter is '_' | '*' { letters.push_char(letter) }
  }

  if letters.is_empty() { "*" } else { letters }
}

// What it's put in alphabetical order by.
pub fn sort_key(written: Str) -> Text { letters_of(written) }

pub fn Name.is_female(self) -> Bool { @known?.is_female else false }

pub fn Name.is_surely_male(self) -> Bool { @is_clear() and @known?.is_female == false }

pub fn Name.is_clear(self) -> Bool { not @is_doubtful and not @is_illegible }

pub fn Name.is_unreadable(self) -> Bool { @letters.all(letter => letter is '_' | '*') }

fn Name.usual_letters(self) -> List<Char> {
  if @known is some(known) { known.usual.char_list() } else { @letters }
}

// Returns none if they're different names.
pub fn compare(a: Name, b: Name) -> Likeness? {
  if a.is_illegible or b.is_illegible { return compare_illegible(a, b) }
  if a.letters == b.letters { return :same }

  is_doubtful = a.is_doubtful or b.is_doubtful
  if a.known is some(first) and b.known is some(second) {
    if first.usual == second.usual { return :other_form }

    // Francis and Frances are two people, unless the reading itself is in doubt.
    if not is_doubtful { return none }
  }

  if a.sound == b.sound { return :same_sound }

  // One letter is all that tells Hall from Hill, so a short name is allowed fewer slips.
  is_long = min(a.letters.size, b.letters.size) >= 6
  slips = (if is_long { 1 } else { 0 }) + (if is_doubtful { 1 } else { 0 })
  if spelling.is_within(a.letters, b.letters, slips) { :close } else { none }
}

fn compare_illegible(a: Name, b: Name) -> Likeness? {
  if not spelling.could_be_same(a.letters, b.letters)
      and not spelling.could_be_same(a.usual_letters(), b.usual_letters()) {
    return none
  }

  if a.is_unreadable() or b.is_unreadable() { :unreadable } else { :fits }
}

// Whether there's some evidence that they're one name.
pub fn are_alike(a: Name, b: Name) -> Bool { compare(a, b) is some(found) and found != :unreadable }
