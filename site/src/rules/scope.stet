// Whom a fruitless search counts for. It's worked out afresh as the families change.
import unicode
import ./family { Family }
import ./marks { Search, SoughtFamily }
import ./names { Name, are_alike }

pub type Scope = everyone | surnames(List<Name>) | families(List<Family>) | nobody

pub fn Scope.has(self, family: Family) -> Bool {
  match self {
    :everyone => true
    :surnames(surnames) => surnames.has(family.surname)
    :families(those) => those.has(family)
    :nobody => false
  }
}

pub spec fn counts_for(search: Search, family: Family, families: [Family]) -> Bool {
  not search.is_struck and match search.family {
    some(first) => is_meant(family, first, families)
      or any other in search.others { is_meant(family, other, families) }
    none => is_for_anyone(search.sought)
      or any word in words_of(search.sought) { are_alike(word, family.surname) }
  }
}

// Whether it's the one family that could be the one that she sought.
pub spec fn is_meant(family: Family, sought: SoughtFamily, families: [Family]) -> Bool {
  may_be(family, sought) and families.count(it => may_be(it, sought)) == 1
}

spec fn is_scope_of(scope: Scope, search: Search, families: [Family]) -> Bool {
  every it in families { scope.has(it) == counts_for(search, it, families) }
}

pub fn of(search: Search, families: [Family]) -> Scope {
  claim is_scope_of(result, search, families)

  // Whatever the names, one gap's search never ends two families' gaps, nor a struck one any.
  claim if search.family is not none and search.others.is_empty() {
    families.count(it => result.has(it)) <= 1
  }

  claim if search.is_struck {
    every it in families { not result.has(it) }
  }

  of_each([search], families)[0]
}

pub fn of_each(searches: [Search], families: [Family]) -> List<Scope> {
  claim result.size == searches.size
  claim every at, search in searches { is_scope_of(result[at], search, families) }

  var scopes = List<Scope>(), known = Map<Name, List<Name>>()
  for search in searches { scopes.push(work_out(search, families, edit known)) }

  scopes
}

// `known` has the surnames that match each word so far. Searches share most of their words, so
// comparing each with the families only once keeps a large parish quick.
fn work_out(search: Search, families: [Family], edit known: Map<Name, List<Name>>) -> Scope {
  proved require is_true_of(known, families)
  claim is_true_of(known, families) and is_scope_of(result, search, families)

  if search.is_struck { return :nobody }
  if search.family is some(first) {
    meant = ([first] + search.others).filter_map(sought => recognize(sought, families))
    return if meant.is_empty() { :nobody } else { :families(meant) }
  }

  if is_for_anyone(search.sought) { return :everyone }
  :surnames(surnames_like(words_of(search.sought), families, edit known))
}

fn recognize(sought: SoughtFamily, families: [Family]) -> Family? {
  claim every it in families { (result == it) == is_meant(it, sought, families) }

  [only] = families.filter(it => may_be(it, sought)) else return none
  only
}

fn surnames_like(
  words: [Name],
  families: [Family],
  edit known: Map<Name, List<Name>>,
) -> List<Name> {
  proved require is_true_of(known, families)
  claim is_true_of(known, families)
  claim every it in families {
    result.has(it.surname) == any word in words { are_alike(word, it.surname) }
  }

  var surnames = List<Name>()
  for done, word in words {
    invariant is_true_of(known, families)
    invariant every it in families {
      surnames.has(it.surname) == any other in words[..done] { are_alike(other, it.surname) }
    }

    if not known.has(word) {
      known[word] = families.filter(it => are_alike(word, it.surname)).map(it => it.surname)
    }

    surnames.extend(known[word])
  }

  surnames
}

spec fn is_true_of(known: Map<Name, List<Name>>, families: [Family]) -> Bool {
  every word, surnames in known {
    every it in families { surnames.has(it.surname) == are_alike(word, it.surname) }
  }
}

// With more families than this, there's only room for their surnames.
const most_named = 3

pub fn Scope.sentence(self, families: [Family]) -> Text {
  counted = families.filter(it => @has(it))
  whom = match self {
    :everyone => "every family"
    :nobody => "nobody"
    _ if counted.is_empty() => "nobody yet"
    _ if counted.size <= most_named => counted.map(it => it.title()).join(" and ")
    else => {
      surnames = Map.of(counted, it => (it.surname.written, true)).keys()
      "{counted.size} families named {surnames.join(" or ")}"
    }
  }

  "It counts for {whom}."
}

// An entry that's corrected to other names doesn't take the search along to its new family.
fn may_be(family: Family, sought: SoughtFamily) -> Bool {
  sought.entries.any(id => family.members.has(id)) and family.couple().could_be(sought.couple)
}

fn is_for_anyone(sought: Str) -> Bool {
  sought.lower_ascii().trim_chars(ascii_set(" ,;:.")) is "" | "anyone"
}

fn words_of(sought: Str) -> List<Name> {
  var words = List<Name>()
  for part in sought.split_in(ascii_set(",;:/+&")) {
    for word in unicode.words(part) { words.push(names.surname(word)) }
  }

  words
}

// The surnames that she has given as her own, each once. They're split as a nil line's words are.
pub fn surnames_in(text: Str) -> List<Text> { Set.of(words_of(text).map(it => it.written)).keys() }
