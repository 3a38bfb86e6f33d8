// Reads a fruitless search, in which the volume and the "twice" may be left out:
//
//     nil v2 p12-15 twice any Hartley
import unicode
import ./line { Line }
import ./marks { Search, Times }
import ./mistyped
import ./place { Pages, Volume }

pub fn is_one(text: Str) -> Bool { text.trim_start().cut(' ').0.lower_ascii() == "nil" }

// Returns none if it might be misread.
pub fn read(text: Str, open_volume: Volume?) -> Search? {
  (first, after_first) = next_word(text.trim_start().cut(' ').1 else "")
  named_volume = line.numbered(first, "v")
  (range, after_range) = if named_volume is none {
    (first, after_first)
  } else {
    next_word(after_first)
  }

  pages = try read_pages(range, try (named_volume else open_volume))

  (word, after_word) = next_word(after_range)
  search = match read_times(word) {
    some(times) => Search { pages, times, sought: after_word }
    none => Search { pages, times: :once, sought: after_range }
  }

  if has_unread_part(search.sought) { none } else { search }
}

fn next_word(text: Str) -> (Str, Str) {
  (word, rest) = unicode.trim(text).cut(' ')
  (word, unicode.trim(rest else ""))
}

fn read_pages(word: Str, volume: Volume) -> Pages? {
  plain = word.replace("–", "-")
  (from, to) = plain.cut('-')
  first = try line.numbered(from, "p")
  last = if to is some(number) { try line.numbered(number.trim_prefix("p"), "") } else { first }
  if first <= last { Pages { volume, first, last } } else { none }
}

fn read_times(word: Str) -> Times? {
  Times.from_name(word.lower_ascii().trim_end_chars(ascii_set(",;:.")))
}

// Whether what she sought has the end of a range, another page or volume, or a "twice".
fn has_unread_part(sought: Str) -> Bool {
  parts = line.split(sought)
  squeezed = sought.replace("–", "-").replace(" ", "")
  squeezed.bytes is ['-', '0'..='9', ..] | ['t', 'o', '0'..='9', ..]
    or parts.heading.has_reference()
    or mistyped.unread_heading_part(parts) == :volume_or_page
    or parts.words.any(word => read_times(word) == :twice)
}

// Whether it's a search such as "p4 nil", which would otherwise be taken for an entry.
pub fn is_out_of_order(parts: Line) -> Bool {
  at = parts.words.find_where(word => word.lower_ascii() == "nil") else return false
  has_day = parts.date is some(date) and not date.is_month_alone
  not has_day and (at == 0 or parts.heading.has_reference())
}
