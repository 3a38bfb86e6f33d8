// Why a line isn't entered. It's never for its names, only for a heading, a search or a move that's
// wanting or might be misread.
pub table Refusal    | advice: Str {
  blank              | "Type an entry, and press Enter."
  no_volume          | "Which volume is this? Begin with its number, the page and the year: v1 p1 1753."
  no_page            | "Which page is this? Begin with its number: p1."
  no_year            | "Which year is this? Begin with it: 1753."
  unread_heading     | "Put v1 p14 1762 b first, each once and with no commas. Pages go from 1 to 9999."
  one_other_word     | "That last word isn't a year or a register, such as 1762 or burials. For an entry, add the names, or a comma and a remark."
  bad_search         | "A fruitless search goes: nil v1 p12-15 twice any Holt. v1 and twice are optional."
  empty_correction   | "A correction needs some words. To be rid of an entry, strike it out."
  bad_move           | "A move goes: move 12-23 p15 1763. First comes one entry's number, or the first and the last."
  no_such_entry      | "There's no entry with that number. The transcript has them under “No.”"
  backward_move      | "Those numbers run backward. Put the lower one first."
  aimless_move       | "Where to? Add a volume, a page, a year or a register: v1 p15 1763 b."
  cluttered_move     | "After the numbers, put only where they go, such as v1 p15 1763 b, with no commas. Pages go from 1 to 9999."
  move_in_correction | "Cancel this correction before you move entries."
}
