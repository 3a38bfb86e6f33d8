// Whom a fruitless search counts for. It's worked out afresh as the families change.
import unicode
import ./family { Family }
import ./marks { Search, SoughtFamily }
import ./names { Name, are_alike }

pub type Scope = everyone | surnames(List<Name>) | family(Family) | nobody

pub spec fn counts_for(search: Search, family: Family, families: [Family]) -> Bool {
  not search.is_struck and match search.family {
    some(sought) => may_be(family, sought) and families.count(it => may_be(it, sought)) == 1
    none => is_for_anyone(search.sought)
      or any word in words_of(search.sought) { are_alike(word, family.surname) }
  }
}

pub fn of(search: Search, families: [Family]) -> Scope {
  claim every it in families { result.has(it) == counts_for(search, it, families) }

  if search.is_struck {
    :nobody
  } else if search.family is some(sought) {
    if families.filter(it => may_be(it, sought)) is [only] { :family(only) } else { :nobody }
  } else if is_for_anyone(search.sought) {
    :everyone
  } else {
    :surnames(words_of(search.sought))
  }
}

pub fn Scope.has(self, family: Family) -> Bool {
  match self {
    :everyone => true
    :surnames(words) => words.any(word => are_alike(word, family.surname))
    :family(only) => only == family
    :nobody => false
  }
}

// The scope of each search. Searches share most of their words, so comparing each word with a
// family only once keeps a large parish quick.
pub type Scopes { pub readonly all: List<Scope>, words: Set<Name> }
  claim every it in @all {
    every word in it.words() { @words.has(word) }
  }

pub fn Scopes.new(searches: [Search], families: [Family]) -> Scopes {
  claim result.all == searches.map(it => of(it, families))

  all = searches.map(it => of(it, families))
  Scopes { words: Set.of(all.flat_map(it => it.words())), all }
}

fn Scope.words(self) -> List<Name> {
  if self is :surnames(words) { words } else { [] }
}

// Whether each search counts for this family.
pub fn Scopes.have(self, family: Family) -> List<Bool> {
  claim result.size == @all.size
  claim every at, it in @all { result[at] == it.has(family) }

  var spellings = List<Name>()
  for word in @words {
    if are_alike(word, family.surname) { spellings.push(word) }
  }

  @all.map(it => if it is :surnames(words) {
    spellings.any(word => words.has(word))
  } else {
    it.has(family)
  })
}

// With more families than this, there's only room for their surnames.
const most_named = 3

pub fn Scope.sentence(self, families: [Family]) -> Text {
  counted = families.filter(it => @has(it))
  whom = match self {
    :everyone => "every family"
    :nobody => "nobody"
    _ if counted.is_empty() => "nobody yet"
    _ if counted.size <= most_named => counted.map(it => it.title()).join(" and ")
    else => {
      surnames = Map.of(counted, it => (it.surname.written, true)).keys()
      "{counted.size} families named {surnames.join(" or ")}"
    }
  }

  "It counts for {whom}."
}

// An entry that's corrected to other names doesn't take the search along to its new family.
fn may_be(family: Family, sought: SoughtFamily) -> Bool {
  sought.entries.any(id => family.members.has(id)) and family.couple().could_be(sought.couple)
}

fn is_for_anyone(sought: Str) -> Bool {
  sought.lower_ascii().trim_chars(ascii_set(" ,;:.")) is "" | "anyone"
}

fn words_of(sought: Str) -> List<Name> {
  var words = List<Name>()
  for part in sought.split_in(ascii_set(",;:/+&")) {
    for word in unicode.words(part) { words.push(names.surname(word)) }
  }

  words
}
