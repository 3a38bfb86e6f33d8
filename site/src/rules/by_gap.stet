// Follows the chosen gap as the list changes, so that a search isn't marked for another family.
import ./gaps { Gap, Sibling }
import ./recheck { Recheck }

// Where the chosen gap is now. `onward` has it and those after it, as they were last listed. If
// nothing is left of it, the next is taken, or else the first.
pub fn chosen_index(shown: [Recheck], onward: [Gap]) -> Size {
  for was in onward {
    if find(shown, was) is some(at) { return at }
  }

  0
}

// An entry in the middle of a gap can leave a part at either end, and the earlier is taken.
fn find(shown: [Recheck], was: Gap) -> Size? {
  shown.find_where(it => is_same(it.gap, was))
    else shown.find_where(it => shares_child(it.gap, was, :elder))
    else shown.find_where(it => shares_child(it.gap, was, :younger))
}

fn is_same(a: Gap, b: Gap) -> Bool {
  a.entries == b.entries and a.missing_kind() == b.missing_kind()
}

fn shares_child(a: Gap, b: Gap, which: Sibling) -> Bool {
  a.sibling(which) is some(id)
    and b.sibling(which) == id
    and a.missing_kind() == b.missing_kind()
    and a.parents.could_be(b.parents)
}

// The first of the gaps that weren't listed before.
pub fn first_returned(shown: [Recheck], before: [Gap]) -> Size? {
  shown.find_where(it => not before.any(was => is_same(it.gap, was)))
}
