// Reads which entries are to be moved, and where to:
//
//     move 12-23 p15 1763
import unicode
import ./heading { Heading }
import ./line { Line }
import ./moves { Move }
import ./refusal { Refusal }

// This includes a mistyped one, such as "move5-7 1766" or "p3 move 5-7", which would otherwise be
// taken for an entry.
pub fn is_one(parts: Line) -> Bool {
  words = parts.words.join(" ").lower_ascii()
  rest = words.strip_prefix("move") else return false
  has_number = rest.trim_start().bytes is ['0'..='9', ..]
  opens_line = parts.heading == Heading {} and rest.bytes is [] | [' ' | ':' | '.' | '-', ..]
  parts.date is none and (has_number or opens_line)
}

// `count` is how many entries the transcript has.
pub fn read(text: Str, count: Size) -> Move {
  words = unicode.words(text).map(word => word.replace("–", "-"))
  [verb, numbers, ..] = words else fail Refusal.bad_move
  if verb.lower_ascii() != "move" { fail Refusal.bad_move }

  (from, to) = numbers.cut('-')
  (first, last) = (read_id(from, count), read_id(to else from, count))
  if last < first { fail Refusal.backward_move }

  target = line.split(words[2..].join(" "))
  if not target.is_only_heading() or text.has(',') or text.has(';') { fail Refusal.cluttered_move }
  if target.heading == Heading {} { fail Refusal.aimless_move }
  Move { first, last, to: target.heading }
}

fn read_id(number: Str, count: Size) -> Size {
  n = number.parse_digits(10) else fail Refusal.bad_move
  if 1 <= n <= count { n - 1 } else { fail Refusal.no_such_entry }
}
