// Three ways to compare spellings. Each takes lower-case letters, in which _ stands for one
// illegible letter and * for any number of them.

// Spellings that clerks used for the same sound. They're replaced in this order.
const same_sounds: List<(Text, Text)> = [
  ("ph", "f"), ("wh", "w"), ("wr", "r"), ("kn", "n"), ("gh", ""), ("mps", "ms"), ("dg", "g"),
  ("y", "i"), ("ce", "se"), ("ci", "si"), ("c", "k"), ("q", "k"), ("x", "ks"), ("z", "s"),
  ("ear", "ar"), ("er", "ar"),
]

pub fn has_illegible(letters: Str) -> Bool { letters.has('_') or letters.has('*') }

// The consonants of a name and its first vowel, so that Hartley, Hartly and Heartlie agree.
pub fn sound(letters: Str) -> Text {
  var plain: Text = letters
  for (from, to) in same_sounds { plain = plain.replace(from, to) }

  var key = "", previous: Char = ' ', has_vowel = false
  for letter in plain.chars {
    is_vowel = letter is 'a' | 'e' | 'i' | 'o' | 'u'
    if letter != previous and not (is_vowel and has_vowel) { key.push_char(letter) }
    has_vowel = has_vowel or is_vowel
    previous = letter
  }

  key
}

// Whether the illegible letters of both could be filled in so that they spell the same name.
pub fn could_be_same(a: [Char], b: [Char]) -> Bool {
  // After each pass, row[j] says whether a[i..] could be the same as b[j..].
  var row = List.filled(b.size + 1, false)
  for i in reverse 0..=a.size {
    below = copy row
    for j in reverse 0..=b.size {
      (has_a, has_b) = (i < a.size, j < b.size)
      row[j] = if (has_a and a[i] == '*') or (has_b and b[j] == '*') {
        (has_a and below[j]) or (has_b and row[j + 1])
      } else if has_a and has_b {
        (a[i] == b[j] or a[i] == '_' or b[j] == '_') and below[j + 1]
      } else {
        has_a == has_b
      }
    }
  }

  row[0]
}

// Whether at most `slips` letters have to be added, dropped, changed or swapped to turn a into b.
pub fn is_within(a: [Char], b: [Char], slips: Int) -> Bool {
  if (a.size - b.size).abs() > slips { return false }

  var shared = 0
  while shared < a.size and shared < b.size and a[shared] == b[shared] { shared += 1 }
  (x, y) = (a[shared..], b[shared..])
  if x.is_empty() or y.is_empty() { return true }

  is_swap = x.size > 1 and y.size > 1 and x[0] == y[1] and x[1] == y[0]
  is_within(x[1..], y[1..], slips - 1)
    or is_within(x[1..], y, slips - 1)
    or is_within(x, y[1..], slips - 1)
    or (is_swap and is_within(x[2..], y[2..], slips - 1))
}
