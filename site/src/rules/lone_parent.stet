// The whole rule for a parent who's named alone, as in "Ann d Betty Holt". The line doesn't say
// whether that's the father or the mother, so it's a guess, and a mother who's misspelled is read
// as a father. The rest of the rule allows for that.
import ./names { Name }

// The guess is the father, unless the name is known to be a woman's, or dittos a lone mother.
pub fn is_read_as_mother(parent: read Name?, is_ditto_of_mother: Bool) -> Bool {
  is_ditto_of_mother or parent?.is_female() == true
}

// Two readings of one person may have guessed differently. `first` and `second` are whom each took
// for the father. If just one of them did, the name has to be surely a man's.
pub fn is_settled_as_father(first: read Name?, second: read Name?) -> Bool {
  match (first, second) {
    (some(_), some(_)) => true
    (some(name), none) | (none, some(name)) => name.is_surely_male()
    (none, none) => false
  }
}

// Whom an entry or a family names. `spouse_alone` is one half of a marriage, or a buried wife with
// no husband. The line gives that person's role, so it isn't a guess. A Couple has only the names,
// and so takes such a person for a parent.
pub type Named = nobody | father_alone | mother_alone | spouse_alone | both

pub fn named<T>(father: read T?, mother: read T?) -> Named {
  if father is none {
    if mother is none { :nobody } else { :mother_alone }
  } else {
    if mother is none { :father_alone } else { :both }
  }
}

// Why two sets of parents are put side by side:
// - `suggest` weighs an entry against a family, for a match.
// - `gather` takes the names of an entry that has joined a family.
// - `recognize` asks whether they're still those of an acceptance, a search or the chosen gap.
// - `fill_in` takes an entry's missing names from its family's, before it's judged for a lapse.
pub type Purpose = suggest | gather | recognize | fill_in

// With `by_role`, father goes with father and mother with mother, wherever both sides have one.
pub type Pairing = one_person | by_role | apart

pub table pairing(purpose: Purpose, own: Named, other: Named) -> Pairing {
  // Two who are each named alone go by their names, whichever they were read as.
  _        | :father_alone or :mother_alone | :father_alone or :mother_alone => :one_person

  // An entry that's in the family is there by a match, which isn't questioned again.
  :gather  | _                              | _                              => :by_role

  // Clerks often left out the mother, but a child with no father named isn't a married couple's. So
  // a lone mother gains no husband, though a wife's missing name may be filled in from hers.
  :fill_in | :both                          | :mother_alone                  => :by_role
  _        | :both                          | :mother_alone                  => :apart
  _        | :mother_alone                  | :both                          => :apart

  // A suggestion needs a parent in common, while elsewhere a name that's left out may be any.
  :suggest | :spouse_alone                  | :mother_alone                  => :by_role
  :suggest | :spouse_alone or :nobody       | _                              => :apart
  :suggest | _                              | :nobody                        => :apart
  _        | _                              | _                              => :by_role
}
