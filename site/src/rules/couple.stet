// The names that tell one family from another, as they were written.
import ./lone_parent { named, pairing }
import ./names

pub data Couple { surname: Text, father: Text? = none, mother: Text? = none }

pub fn Couple.title(self) -> Text {
  parents = [@father, @mother].filter_map(name => name).join(" & ")
  if parents.is_empty() { @surname } else { "{parents} {@surname}" }
}

// A name that's left out or can't be read may be any.
pub fn Couple.could_be(self, other: Couple) -> Bool {
  if self == other { return true }
  if names.compare(names.surname(@surname), names.surname(other.surname)) is none { return false }

  match pairing(:recognize, named(@father, @mother), named(other.father, other.mother)) {
    :one_person => could_be_one(@father else @mother, other.father else other.mother)
    :by_role => could_be_one(@father, other.father) and could_be_one(@mother, other.mother)
    :apart => false
  }
}

fn could_be_one(a: read Text?, b: read Text?) -> Bool {
  (some(first), some(second)) = (a, b) else return true
  names.compare(names.forename(first), names.forename(second)) is not none
}

// Takes the other's names for those that are left out or can't be read.
pub fn Couple.fill_from(edit self, other: Couple) {
  if is_unknown(@surname) { @surname = other.surname }

  match pairing(:fill_in, named(@father, @mother), named(other.father, other.mother)) {
    :one_person => if is_unknown(@father else @mother else "") {
      (@father, @mother) = (other.father, other.mother)
    }
    :by_role => {
      if is_unknown(@father else "") and other.father is not none { @father = other.father }
      if is_unknown(@mother else "") and other.mother is not none { @mother = other.mother }
    }
    :apart => {}
  }
}

// Whether none of the three names is left out or wholly illegible.
pub spec fn Couple.is_whole(self) -> Bool {
  (some(father), some(mother)) = (@father, @mother) else return false
  not is_unknown(@surname) and not is_unknown(father) and not is_unknown(mother)
}

fn is_unknown(name: Str) -> Bool { names.surname(name).is_unreadable() }
