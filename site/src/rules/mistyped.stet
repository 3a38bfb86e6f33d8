// Notices a heading that would be misread. If it were passed over, entries would be filed in the
// wrong place.
import ./heading { Heading }
import ./line { Line }

// Whether it's a heading with just one other word, such as "p3 176" or "p1 1763 bur". That's too
// little for an entry, and is most likely a year or a register that's mistyped.
pub fn is_heading_and_one_word(typed: Line) -> Bool {
  is_placed = typed.heading.has_reference() or typed.heading.year is not none
  is_placed and typed.date_size + typed.words.size == 1 and typed.note.is_empty()
}

pub type HeadingPart = volume_or_page | year_or_register

// A part of a heading that wasn't read as one, such as p0, "page 14", a p15 among the names, or the
// year in "p14, 1762". If there are both kinds, it gives the volume or page.
pub fn unread_heading_part(typed: Line) -> HeadingPart? {
  rest = after_stray_comma(typed)
  (read, meant) = (typed.heading, typed.heading.over(rest.heading))
  has_reference = typed.words.any(word => is_reference(word))
    or opens_with_reference(typed.words)
    or opens_with_reference(rest.words)
  if has_reference or meant.volume != read.volume or meant.page != read.page {
    return :volume_or_page
  }

  if meant != read { :year_or_register } else { none }
}

// A remark that follows straight on from a heading may be the rest of it, so it's read as a line.
// Any other remark gives an empty one.
fn after_stray_comma(typed: Line) -> Line {
  has_heading = typed.heading != Heading {} or typed.date is not none
  if not has_heading or not typed.words.is_empty() { return Line {} }

  words = typed.note_words()
  rest = line.split(words.join(" "))

  // A register's name can just begin a sentence, as in ", baptism of a stranger".
  is_sentence = words is [first, _, ..]
    and line.register_named(first) is not none
    and rest.words.size == words.size - 1
  if is_sentence { Line {} } else { rest }
}

// Only the first word can be a label by itself, since "John Page 64" is a name and an age.
fn opens_with_reference(words: [Text]) -> Bool {
  match words {
    [label, number, ..] if unpunctuated(number).all(it => it.is_digit()) =>
      is_reference("{label}{number}")
    [word, ..] => is_reference(word)
    [] => false
  }
}

const reference_labels: List<Text> = [
  "v", "vol", "volume", "p", "pg", "pp", "page", "f", "fo", "fol", "folio",
]

// A label and then a figure, whatever the punctuation.
fn is_reference(word: Str) -> Bool {
  plain = unpunctuated(word)
  reference_labels.any(label => plain.strip_prefix(label) is some(['0'..='9', ..]))
}

fn unpunctuated(word: Str) -> List<u8> {
  word.lower_ascii().bytes.filter(it => it is 'a'..='z' | '0'..='9')
}
