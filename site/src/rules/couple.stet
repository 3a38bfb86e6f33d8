// The names that tell one family from another, as they were written.
import ./names

pub data Couple { surname: Text, father: Text? = none, mother: Text? = none }

pub fn Couple.title(self) -> Text {
  parents = [@father, @mother].filter_map(name => name).join(" & ")
  if parents.is_empty() { @surname } else { "{parents} {@surname}" }
}

// A name that's left out or can't be read may be any. But a mother who's named alone isn't a wife.
pub fn Couple.could_be(self, other: Couple) -> Bool {
  if self == other { return true }
  if @is_lone_mother() and other.father is not none { return false }
  if other.is_lone_mother() and @father is not none { return false }

  names.compare(names.surname(@surname), names.surname(other.surname)) is not none
    and could_be_one(@father, other.father)
    and could_be_one(@mother, other.mother)
}

fn Couple.is_lone_mother(self) -> Bool { @father is none and @mother is not none }

fn could_be_one(a: read Text?, b: read Text?) -> Bool {
  (some(first), some(second)) = (a, b) else return true
  names.compare(names.forename(first), names.forename(second)) is not none
}

// Takes the other's names for those that are left out or can't be read.
pub fn Couple.fill_from(edit self, other: Couple) {
  if is_unknown(@surname) { @surname = other.surname }
  if is_unknown(@father else "") and other.father is not none { @father = other.father }
  if is_unknown(@mother else "") and other.mother is not none { @mother = other.mother }
}

fn is_unknown(name: Str) -> Bool { names.surname(name).is_unreadable() }
