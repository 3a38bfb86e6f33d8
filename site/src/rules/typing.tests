import random
import ./helpers { notebook_of, one_of, outcome, places_of, readings }
import ./place { Kind }

test "an entry is refused until it has a volume, a page and a year" {
  expect places_of("A B") fails :no_volume
  expect places_of("v1 A B") fails :no_page
  expect places_of("v1 p1 A B") fails :no_year
  expect places_of("v1 p7 1760 A B\nv2 C D") fails :no_page
  expect places_of("v1 p7 1760\np8a C D") fails :unread_heading
}

test "a line that can't be read is kept all the same, spaces and all" {
  expect notebook_of("Test", "v1 p1 1760\n  ??  12 +").transcript.entries[0].wording.text
    == "  ??  12 +"
}

test "a correction stays on its entry's page unless it names another" {
  var notebook = notebook_of("Test", "v1 p3 1760 A B\np4 C D")
  notebook.apply(interpret(notebook, "A C", correcting: 0))
  expect notebook.transcript.entries[0].wording.place.page == 3
  notebook.apply(interpret(notebook, "p2 A C", correcting: 0))
  expect notebook.transcript.entries[0].wording.place.page == 2 and notebook.position.page == 4
  notebook.apply(interpret(notebook, "p5 C D", correcting: 1))
  expect notebook.position.page == 5
  expect interpret(notebook, "p6", correcting: 1) fails :empty_correction
}

test "a space after the v or the p doesn't file an entry under the page before" {
  heading = each("v1 p 14", "p. 14", "v 1 p 14")
  expect places_of("v1 p3 1760\n{heading} A B\nC D") == ["v1 p14 1760 b", "v1 p14 1760 b"]
  expect places_of("v1 p3 1760\nA B p 14") fails :unread_heading
  expect places_of("v1 p3 1760\nd John P 64") == ["v1 p3 1760 d"]
}

const prefixes: List<(Text, Text)> = [("v", "p"), ("V", "P"), ("v.", "p."), ("v ", "p. ")]
const endings: List<Text> = ["Ann d Wm Holt", `"`, "* *", "??", ", see v7 p77", "Holt; p3 is torn"]

test "a heading is obeyed, whatever its order and spelling" (place: Place, seed: Int) {
  var chance = random.new(seed)
  (v, p) = prefixes[chance.below(prefixes.size)]
  var words: List<Text> = [
    "{v}{place.volume}",
    "{p}{place.page}",
    "{place.year}",
    place.kind.letter,
    "3 apr",
  ]
  chance.shuffle(edit words)

  notebook = notebook_of("Test", "v1 p3 1760 A B\nv2 p9 1770 d C D")
  for ending in endings {
    text = "{words.join(" ")} {ending}"
    expect interpret(notebook, text) == :add(text, place)
    expect interpret(notebook, text, correcting: 0) == :correct(0, text, place)
  }
}

test "a line is kept on the open page, whatever follows its first name" (rest: Text) {
  notebook = notebook_of("Test", "v1 p3 1760")
  text = "Ann {rest}"
  change = interpret(notebook, text) catch refusal {
    expect refusal == :unread_heading and rest.bytes.any(it => it.is_digit())
    return
  }

  expect change == :add(text, Place { volume: 1, page: 3, year: 1760, kind: :baptism })
}

test "a page that's spelled out, or comes after a comma, isn't passed over" {
  heading = each("v1, p14", "p14, 1762", "page 14", "vol. 2 page 14", "P 14", "(p14) A B")
  expect places_of("v1 p3 1760\n{heading}\nC D") fails :unread_heading
}

test "a name or a remark that only looks like a page is kept" {
  text = each("John Page 64", "Page 64y", "2may, see p4", "p3, p4 is missing", ", p4 is torn")
  expect places_of("v1 p3 1760\n{text}") == ["v1 p3 1760 b"]
}

const volume_words: List<Text> = ["v", "V", "vol", "Vol", "volume"]
const page_words: List<Text> = ["p", "P", "pg", "pp", "page", "Page", "f", "fol", "folio"]
const joints: List<Text> = ["", "", "", " ", ".", ". ", ":", ": ", "-", " #"]
const partings: List<Text> = [" ", " ", ", ", ",", "; ", "\t"]

test "however she writes a heading, the next entry goes there or the heading is refused" (
  place: Place,
  seed: Int,
) {
  var chance = random.new(seed)
  for _ in 0..50 {
    var parts: List<Text> = [
      "{one_of(edit chance, volume_words)}{one_of(edit chance, joints)}{place.volume}",
      "{one_of(edit chance, page_words)}{one_of(edit chance, joints)}{place.page}",
      "{place.year}",
      place.kind.letter,
    ]
    chance.shuffle(edit parts)

    heading = parts.join(one_of(edit chance, partings))
    filed = places_of("v1 p3 1760\n{heading}\nA B") catch refusal {
      expect (heading, refusal) == (heading, :unread_heading)
      continue
    }

    expect (heading, filed) == (heading, ["{place.reference()} {place.year} {place.kind.letter}"])
  }
}

fn draw_register(edit chance: random.Rng, kind: Kind) -> Text {
  word = one_of(edit chance, [kind.letter, kind.name, kind.plural])
  one_of(edit chance, [word, word.upper_ascii(), "{word[..1].upper_ascii()}{word[1..]}"])
}

test "a register's name or capital does just what its letter does, in a heading or a move" (
  place: Place,
  seed: Int,
) {
  var chance = random.new(seed)
  notebook = notebook_of("Test", "v1 p3 1760 m A B")
  for _ in 0..50 {
    var parts: List<Text> = ["v{place.volume}", "p{place.page}", "{place.year}"]
    parts.retain(_ => chance.below(3) > 0)
    parts.push("@")
    chance.shuffle(edit parts)

    form = one_of(edit chance, ["", "move 1 "]) + parts.join(one_of(edit chance, partings))
    text = form.replace("@", draw_register(edit chance, place.kind))
    expect (text, outcome(notebook, text))
      == (text, outcome(notebook, form.replace("@", place.kind.letter)))
  }
}

// A letter is dropped, doubled or mistyped, or the word is cut short.
fn mistype(edit chance: random.Rng, word: Str) -> Text {
  at = chance.below(word.size)
  (before, after) = (word[..at], word[at + 1..])
  one_of(edit chance, [
    "{before}{after}",
    "{word[..=at]}{word[at..]}",
    "{before}x{after}",
    word[..=at],
  ])
}

test "a heading with a slip in its last word never becomes an entry" (place: Place, seed: Int) {
  var chance = random.new(seed)
  notebook = notebook_of("Test", "v1 p3 1760")
  for _ in 0..50 {
    var parts: List<Text> = [
      "v{place.volume}",
      "p{place.page}",
      "{place.year}",
      draw_register(edit chance, place.kind),
    ]
    chance.shuffle(edit parts)
    parts[3] = mistype(edit chance, parts[3])

    // In a line that isn't all heading, a capital is someone's initial.
    if parts[..3].any(it => it is "B" | "M" | "D") { continue }

    text = parts.join(" ")
    expect (if outcome(notebook, text).0 is some(:add(kept, _)) { kept } else { "" }) == ""
  }
}

test "one other word after a volume, a page or a year is refused, even a date or in a correction" {
  notebook = notebook_of("Test", "v1 p3 1760 A B")
  text = each("p3 176", "p3 17", "v2 bur", "1763 mar", "p4 d burials", "p4 Ann,", "1763 1764")
  expect interpret(notebook, text) fails :one_other_word
  expect interpret(notebook, text, correcting: 0) fails :one_other_word
}

test "a register's name counts before an entry, but a capital is an initial there" {
  expect places_of("v1 p3 1760\nBURIALS 3apr Hy Lee\nM Lee\np4 B Lee 64y\n3apr M\nB, torn")
    == ["v1 p3 1760 d", "v1 p3 1760 d", "v1 p4 1760 d", "v1 p4 1760 d", "v1 p4 1760 d"]
}

test "an entry that was filed as a baptism despite its words stays one, until she retypes that word" {
  var notebook = Notebook("Test")
  notebook.apply(:add("burials Hy Lee", Place { volume: 2, page: 1, year: 1763, kind: :baptism }))
  expect readings(notebook) == ["Hy Lee, baptized 1763"]
  notebook.apply(interpret(notebook, "burials Hy Lea", correcting: 0))
  expect readings(notebook) == ["Hy Lea, baptized 1763"]
  notebook.apply(interpret(notebook, "d Hy Lea", correcting: 0))
  expect readings(notebook) == ["Hy Lea, buried 1763"]
}

test "a word with no place before it, or with a date or a remark, is still kept" {
  text = each("Ann", "b Ann", "p3 3apr Ann", "p3 Ann, torn", "p3 3 apr", "p3, burial of a stranger")
  expect places_of("v1 p3 1760\n{text}") == ["v1 p3 1760 b"]
}

test "a register that's cut off by a comma isn't passed over, though a search may name one" {
  expect places_of("v1 p3 1760\np4, burials 5may Hy Lee") fails :unread_heading
  sought = each("baptisms, 1760 to 1765", "1760, burials")
  expect notebook_of("Test", "nil v1 p4 {sought}").searches().map(it => it.sought) == [sought]
}
