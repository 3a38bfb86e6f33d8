import random
import ./helpers { notebook_of, one_of, outcome, places_of, readings }
import ./place { Kind }

test "the volume, page, year and kind carry forward" {
  expect places_of("v1 p3 1760 A B\nC D\np4\nE F\n1761 d G H\nI J")
    == ["v1 p3 1760 b", "v1 p3 1760 b", "v1 p4 1760 b", "v1 p4 1761 d", "v1 p4 1761 d"]
}

test "a year that's set by itself outlasts turning the page" {
  expect places_of("p3\nv1\n1760 A B\n1765\np4 C D").last() == "v1 p4 1765 b"
}

test "turning back picks up that page's year, and a volume alone goes to its last page" {
  expect places_of("v1 p3 1760 A B\np9 1770 C D\nv2 p1 1755 m E F\nv1 p4 G H\nv1 I J")[3..]
    == ["v1 p4 1760 b", "v1 p9 1770 b"]
}

test "a burial on a page before its volume's first transcribed one is filed as a burial" {
  lines = "v1 p3 1766 b A B\nv2 p10 1770 d C D\nv1 p3\nv2 p4 1764 5may Ruth d Geo Lumb"
  expect places_of(lines).last() == "v2 p4 1764 d"
}

test "a volume's first entry gives only its register, and only if she comes from another" {
  lines = "v2 p12 1775 m A B\np10 1770 d C D\nm E F\nv1 p3 1766 b G H"
  (turn, filed) = each(
    ("v2 p4", "v2 p4 1766 d"),
    ("v2 p4 m", "v2 p4 1766 m"),
    ("v2 p12\nv2 p4", "v2 p4 1775 m"),
    ("v3 p4", "v3 p4 1766 b"),
  )
  expect places_of("{lines}\n{turn}\nI J").last() == filed
}

test "an entry that's struck out doesn't give its volume's register" {
  var notebook = notebook_of("Test", "v2 p8 1770 m A B\np10 d C D\nv1 p3 b E F")
  notebook.apply(:strike(0, true))
  expect carry_forward(notebook, Heading { volume: 2, page: 4 }).kind == :burial
}

test "wherever she turns, an entry is filed in its volume's register" (
  first_pages: [PageNumber; 3],
  turns: List<(Kind, PageNumber)>,
) {
  // Each register has a volume to itself, and she only names it once.
  begun = Kind.all.map(kind => "v{Int(kind) + 1} p{first_pages[Int(kind)]} 1760 {kind.letter} A B")
  turned = turns.map(((kind, page)) => "v{Int(kind) + 1} p{page} C D")
  for entry in notebook_of("Test", (begun + turned).join("\n")).transcript.entries {
    expect entry.wording.place.kind == Kind.all[entry.wording.place.volume - 1]
  }
}

test "an entry is refused until it has a volume, a page and a year" {
  expect places_of("A B") fails :no_volume
  expect places_of("v1 A B") fails :no_page
  expect places_of("v1 p1 A B") fails :no_year
  expect places_of("v1 p7 1760 A B\nv2 C D") fails :no_page
  expect places_of("v1 p7 1760\np8a C D") fails :stray_reference
}

test "a line that can't be read is kept all the same, spaces and all" {
  expect notebook_of("Test", "v1 p1 1760\n  ??  12 +").transcript.entries[0].wording.text
    == "  ??  12 +"
}

test "a correction stays on its entry's page unless it names another" {
  var notebook = notebook_of("Test", "v1 p3 1760 A B\np4 C D")
  notebook.apply(interpret(notebook, "A C", correcting: 0))
  expect notebook.transcript.entries[0].wording.place.page == 3
  notebook.apply(interpret(notebook, "p2 A C", correcting: 0))
  expect notebook.transcript.entries[0].wording.place.page == 2 and notebook.position.page == 4
  notebook.apply(interpret(notebook, "p5 C D", correcting: 1))
  expect notebook.position.page == 5
  expect interpret(notebook, "p6", correcting: 1) fails :empty_correction
}

test "nil notes a fruitless search, and doesn't turn the page" {
  notebook = notebook_of("Test", "v1 p3 1760\nnil p12-15 any Hartley\nnil v2 p4 twice Ann, or Nan")
  expect notebook.searches().map(it => "{it.pages.reference()}|{it.times.name}|{it.sought}")
    == ["v1 p12–15|once|any Hartley", "v2 p4|twice|Ann, or Nan"]
  expect notebook.position.page == 3 and notebook.transcript.entries.is_empty()
  expect interpret(notebook, each("nil", "nil p5-3", "nil Hartley", "nil p0")) fails :bad_search
}

test "a space after the v or the p doesn't file an entry under the page before" {
  heading = each("v1 p 14", "p. 14", "v 1 p 14")
  expect places_of("v1 p3 1760\n{heading} A B\nC D") == ["v1 p14 1760 b", "v1 p14 1760 b"]
  expect places_of("v1 p3 1760\nA B p 14") fails :stray_reference
  expect places_of("v1 p3 1760\nd John P 64") == ["v1 p3 1760 d"]
}

test "a search counts as twice with a capital, or a comma after it" {
  notebook = notebook_of("Test", "nil v1 p4 {each("Twice", "twice,", "twice;", "twice:")} any Holt")
  expect notebook.searches().map(it => it.summary()) == ["v1 p4, searched twice: any Holt"]
}

const prefixes: List<(Text, Text)> = [("v", "p"), ("V", "P"), ("v.", "p."), ("v ", "p. ")]
const endings: List<Text> = ["Ann d Wm Holt", `"`, "* *", "??", ", see v7 p77", "Holt; p3 is torn"]

test "a heading is obeyed, whatever its order and spelling" (place: Place, seed: Int) {
  var chance = random.new(seed)
  (v, p) = prefixes[chance.below(prefixes.size)]
  var words: List<Text> = [
    "{v}{place.volume}",
    "{p}{place.page}",
    "{place.year}",
    place.kind.letter,
    "3 apr",
  ]
  chance.shuffle(edit words)

  notebook = notebook_of("Test", "v1 p3 1760 A B\nv2 p9 1770 d C D")
  for ending in endings {
    text = "{words.join(" ")} {ending}"
    expect interpret(notebook, text) == :add(text, place)
    expect interpret(notebook, text, correcting: 0) == :correct(0, text, place)
  }
}

test "a line is kept on the open page, whatever follows its first name" (rest: Text) {
  notebook = notebook_of("Test", "v1 p3 1760")
  text = "Ann {rest}"
  change = interpret(notebook, text) catch refusal {
    expect refusal == :stray_reference and rest.bytes.any(it => it.is_digit())
    return
  }

  expect change == :add(text, Place { volume: 1, page: 3, year: 1760, kind: :baptism })
}

test "a page that's spelled out, or comes after a comma, isn't passed over" {
  heading = each("v1, p14", "p14, 1762", "page 14", "vol. 2 page 14", "P 14", "(p14) A B")
  expect places_of("v1 p3 1760\n{heading}\nC D") fails :stray_reference
}

test "a name or a remark that only looks like a page is kept" {
  text = each("John Page 64", "Page 64y", "2may, see p4", "p3, p4 is missing", ", p4 is torn")
  expect places_of("v1 p3 1760\n{text}") == ["v1 p3 1760 b"]
}

const volume_words: List<Text> = ["v", "V", "vol", "Vol", "volume"]
const page_words: List<Text> = ["p", "P", "pg", "pp", "page", "Page", "f", "fol", "folio"]
const joints: List<Text> = ["", "", "", " ", ".", ". ", ":", ": ", "-", " #"]
const partings: List<Text> = [" ", " ", ", ", ",", "; ", "\t"]

test "however she writes a heading, the next entry goes there or the heading is refused" (
  place: Place,
  seed: Int,
) {
  var chance = random.new(seed)
  for _ in 0..50 {
    var parts: List<Text> = [
      "{one_of(edit chance, volume_words)}{one_of(edit chance, joints)}{place.volume}",
      "{one_of(edit chance, page_words)}{one_of(edit chance, joints)}{place.page}",
      "{place.year}",
      place.kind.letter,
    ]
    chance.shuffle(edit parts)

    heading = parts.join(one_of(edit chance, partings))
    filed = places_of("v1 p3 1760\n{heading}\nA B") catch refusal {
      expect (heading, refusal) == (heading, :stray_reference)
      continue
    }

    expect (heading, filed) == (heading, ["{place.reference()} {place.year} {place.kind.letter}"])
  }
}

fn draw_register(edit chance: random.Rng, kind: Kind) -> Text {
  word = one_of(edit chance, [kind.letter, kind.name, kind.plural])
  one_of(edit chance, [word, word.upper_ascii(), "{word[..1].upper_ascii()}{word[1..]}"])
}

test "a register's name or capital does just what its letter does, in a heading or a move" (
  place: Place,
  seed: Int,
) {
  var chance = random.new(seed)
  notebook = notebook_of("Test", "v1 p3 1760 m A B")
  for _ in 0..50 {
    var parts: List<Text> = ["v{place.volume}", "p{place.page}", "{place.year}"]
    parts.retain(_ => chance.below(3) > 0)
    parts.push("@")
    chance.shuffle(edit parts)

    form = one_of(edit chance, ["", "move 1 "]) + parts.join(one_of(edit chance, partings))
    text = form.replace("@", draw_register(edit chance, place.kind))
    expect (text, outcome(notebook, text))
      == (text, outcome(notebook, form.replace("@", place.kind.letter)))
  }
}

// A letter is dropped, doubled or mistyped, or the word is cut short.
fn mistype(edit chance: random.Rng, word: Str) -> Text {
  at = chance.below(word.size)
  (before, after) = (word[..at], word[at + 1..])
  one_of(edit chance, [
    "{before}{after}",
    "{word[..=at]}{word[at..]}",
    "{before}x{after}",
    word[..=at],
  ])
}

test "a heading with a slip in its last word never becomes an entry" (place: Place, seed: Int) {
  var chance = random.new(seed)
  notebook = notebook_of("Test", "v1 p3 1760")
  for _ in 0..50 {
    var parts: List<Text> = [
      "v{place.volume}",
      "p{place.page}",
      "{place.year}",
      draw_register(edit chance, place.kind),
    ]
    chance.shuffle(edit parts)
    parts[3] = mistype(edit chance, parts[3])

    // In a line that isn't all heading, a capital is someone's initial.
    if parts[..3].any(it => it is "B" | "M" | "D") { continue }

    text = parts.join(" ")
    expect (if outcome(notebook, text).0 is some(:add(kept, _)) { kept } else { "" }) == ""
  }
}

test "one other word after a volume, a page or a year is refused, even a date or in a correction" {
  notebook = notebook_of("Test", "v1 p3 1760 A B")
  text = each("p3 176", "p3 17", "v2 bur", "1763 mar", "p4 d burials", "p4 Ann,", "1763 1764")
  expect interpret(notebook, text) fails :odd_word
  expect interpret(notebook, text, correcting: 0) fails :odd_word
}

test "a register's name counts before an entry, but a capital is an initial there" {
  expect places_of("v1 p3 1760\nBURIALS 3apr Hy Lee\nM Lee\np4 B Lee 64y\n3apr M\nB, torn")
    == ["v1 p3 1760 d", "v1 p3 1760 d", "v1 p4 1760 d", "v1 p4 1760 d", "v1 p4 1760 d"]
}

test "an entry that was filed as a baptism despite its words stays one, until she retypes that word" {
  var notebook = Notebook("Test")
  notebook.apply(:add("burials Hy Lee", Place { volume: 2, page: 1, year: 1763, kind: :baptism }))
  expect readings(notebook) == ["Hy Lee, baptized 1763"]
  notebook.apply(interpret(notebook, "burials Hy Lea", correcting: 0))
  expect readings(notebook) == ["Hy Lea, baptized 1763"]
  notebook.apply(interpret(notebook, "d Hy Lea", correcting: 0))
  expect readings(notebook) == ["Hy Lea, buried 1763"]
}

test "a word with no place before it, or with a date or a remark, is still kept" {
  text = each("Ann", "b Ann", "p3 3apr Ann", "p3 Ann, torn", "p3 3 apr", "p3, burial of a stranger")
  expect places_of("v1 p3 1760\n{text}") == ["v1 p3 1760 b"]
}

test "a register that's cut off by a comma isn't passed over, though a search may name one" {
  expect places_of("v1 p3 1760\np4, burials 5may Hy Lee") fails :stray_reference
  sought = each("baptisms, 1760 to 1765", "1760, burials")
  expect notebook_of("Test", "nil v1 p4 {sought}").searches().map(it => it.sought) == [sought]
}

test "a search isn't noted for other pages than she typed, or taken for an entry" {
  notebook = notebook_of("Test", "v1 p3 1760")
  text =
    each("nil p4 twice v2", "nil p12 - 15 twice", "nil p4 p5", "nil p4 Holt twice", "p4 nil twice")
  expect interpret(notebook, text) fails :bad_search
}

test "a month before a misplaced nil doesn't make it an entry" {
  expect places_of("v1 p3 1760\np4 sep nil") fails :bad_search
}

test "what she sought may have years, and anything at all after a comma" {
  sought = each("1760-65 any Holt", "to be sure", "Ann, baptized twice says v2 p7")
  expect notebook_of("Test", "nil v1 p4 {sought}").searches().map(it => it.summary())
    == ["v1 p4, searched once: {sought}"]
}

test "however she writes a search, it's noted for just those pages or refused" (
  pages: Pages,
  times: Times,
  seed: Int,
) {
  var chance = random.new(seed)
  notebook = notebook_of("Test", "v1 p3 1760")
  for _ in 0..50 {
    dash = one_of(edit chance, ["-", "-", "–", "-p", " - ", " -", "- ", " to ", " to p"])
    var parts: List<Text> = [
      "v{pages.volume}",
      "p{pages.first}{dash}{pages.last}",
      "{one_of(edit chance, ["", "", "searched "])}{times.name}{one_of(edit chance, ["", "."])}",
      "any Holt",
    ]
    if chance.below(3) > 0 { chance.shuffle(edit parts) }

    // She may give the volume or the page first, as she does for an entry.
    parts.insert(if parts[0].bytes is ['v' | 'p', ..] { chance.below(2) } else { 0 }, "nil")

    text = parts.join(" ")
    change = interpret(notebook, text) catch _ { continue }
    noted = if change is :mark(:searched([it])) { some((it.pages, it.times)) } else { none }
    expect (text, noted) == (text, some((pages, times)))
  }
}

const four_entries = "v1 p1 1760 A B\nC D\nE F\nG H"

test "a move's numbers are the transcript's, and its place is written as in a heading" {
  notebook = notebook_of("Test", four_entries)
  text = each("move 2-4 p3 1766", "  Move  2–4 1765/6 P3 ", "MOVE\t2-4 p. 3 1766?")
  expect interpret(notebook, text)
    == :move(Move { first: 1, last: 3, to: Heading { page: 3, year: 1766 } })
  expect interpret(notebook, each("move 1 d v2", "move 1-1 v 2 d"))
    == :move(Move { first: 0, last: 0, to: Heading { volume: 2, kind: :burial } })
}

test "a move that's wrong is refused, with the reason" {
  notebook = notebook_of("Test", four_entries)
  wrong: List<(Refusal, Text)> = [
    (:no_such_entry, "move 2-5 p3|move 0 p3|move 0-2 p3|move 5-2 p3|move 1766 p3"),
    (:backward_move, "move 4-2 p3"),
    (:aimless_move, "move 2-4|move 2"),
    (:bad_move, "move|move p3|move 2- p3|move -2 p3|move 1-2-3 p3|move 2,3 p3|move 2? 1766"),
    (:bad_move, "move2-4 1766|move-2 1766|move: 2-4 1766|move, 2-4 1766|p3 move 2-4|1766 d move 2"),
    (:cluttered_move, "move 2 p0|move 2 p10000|move 2 999|move 2 p3 p4|move 2 3 p3|move 2 - 4 p3"),
    (:cluttered_move, "move 2 1766 Holt|move 2 p3 3apr|move 2 to p3|move 2 p3, 1766|move 2 p3;"),
  ]
  for (reason, lines) in wrong {
    for text in lines.split('|') { expect (text, outcome(notebook, text).1) == (text, reason) }
  }

  expect interpret(Notebook("Test"), "move 1 p3") fails :no_such_entry
  expect interpret(notebook, "move 2-4 1766", correcting: 0) fails :move_in_correction
}

test "whatever follows move, the line is a move or is refused" (rest: Text) {
  text = "move {each("", "2 ", "2-4 p3 ")}{rest}"
  expect (interpret(notebook_of("Test", four_entries), text) catch _ { return }) is :move(_)
}

test "a name or a remark that only looks like a move is kept" {
  text = each(
    "Ann d Wm Move",
    "3apr Move s Wm Holt",
    "b Move s Wm Holt 2y",
    "Mover Holt 64",
    "Move* Holt",
    ", move 1 p4",
  )
  expect places_of("v1 p3 1760\n{text}") == ["v1 p3 1760 b"]
}
