// The names that tell one family from another, as they were written.
import ./names

pub data Couple { surname: Text, father: Text? = none, mother: Text? = none }

pub fn Couple.title(self) -> Text {
  parents = [@father, @mother].filter_map(name => name).join(" & ")
  if parents.is_empty() { @surname } else { "{parents} {@surname}" }
}

// The parent who's named, if just one is.
pub fn only<T: Copy>(father: T?, mother: T?) -> T? {
  if father is none { mother } else if mother is none { father } else { none }
}

// A name that's left out or can't be read may be any. But a mother who's named alone isn't a wife.
// Two parents who are each named alone go by their names, since a mother who's misspelled is read
// as a father.
pub fn Couple.could_be(self, other: Couple) -> Bool {
  if self == other { return true }
  if names.compare(names.surname(@surname), names.surname(other.surname)) is none { return false }
  if @lone_parent() is some(parent) and other.lone_parent() is some(known) {
    return could_be_one(parent, known)
  }

  if @is_lone_mother() and other.father is not none { return false }
  if other.is_lone_mother() and @father is not none { return false }

  could_be_one(@father, other.father) and could_be_one(@mother, other.mother)
}

fn Couple.lone_parent(self) -> Text? { only(@father, @mother) }

fn Couple.is_lone_mother(self) -> Bool { @father is none and @mother is not none }

fn could_be_one(a: read Text?, b: read Text?) -> Bool {
  (some(first), some(second)) = (a, b) else return true
  names.compare(names.forename(first), names.forename(second)) is not none
}

// Takes the other's names for those that are left out or can't be read.
pub fn Couple.fill_from(edit self, other: Couple) {
  if is_unknown(@surname) { @surname = other.surname }

  // Two parents who are each named alone are one person, and a lone mother has no husband to add.
  is_other_alone = other.lone_parent() is not none
  if @lone_parent() is some(parent) and (is_other_alone or @is_lone_mother()) {
    if is_other_alone and is_unknown(parent) { (@father, @mother) = (other.father, other.mother) }
    return
  }

  if is_unknown(@father else "") and other.father is not none { @father = other.father }
  if is_unknown(@mother else "") and other.mother is not none { @mother = other.mother }
}

// Whether none of the three names is left out or wholly illegible.
pub spec fn Couple.is_whole(self) -> Bool {
  (some(father), some(mother)) = (@father, @mother) else return false
  not is_unknown(@surname) and not is_unknown(father) and not is_unknown(mother)
}

fn is_unknown(name: Str) -> Bool { names.surname(name).is_unreadable() }
