import random
import ./helpers { notebook_of, one_of, places_of }
import ./typing { interpret }

test "nil notes a fruitless search, and doesn't turn the page" {
  notebook = notebook_of("Test", "v1 p3 1760\nnil p12-15 any Hartley\nnil v2 p4 twice Ann, or Nan")
  expect notebook.searches().map(it => "{it.pages.reference()}|{it.times.name}|{it.sought}")
    == ["v1 p12–15|once|any Hartley", "v2 p4|twice|Ann, or Nan"]
  expect notebook.position.page == 3 and notebook.transcript.entries.is_empty()
  expect interpret(notebook, each("nil", "nil p5-3", "nil Hartley", "nil p0")) fails :bad_search
}

test "a search counts as twice with a capital, or a comma after it" {
  notebook = notebook_of("Test", "nil v1 p4 {each("Twice", "twice,", "twice;", "twice:")} any Holt")
  expect notebook.searches().map(it => it.summary()) == ["v1 p4, searched twice: any Holt"]
}

test "a search isn't noted for other pages than she typed, or taken for an entry" {
  notebook = notebook_of("Test", "v1 p3 1760")
  text =
    each("nil p4 twice v2", "nil p12 - 15 twice", "nil p4 p5", "nil p4 Holt twice", "p4 nil twice")
  expect interpret(notebook, text) fails :bad_search
}

test "a month before a misplaced nil doesn't make it an entry" {
  expect places_of("v1 p3 1760\np4 sep nil") fails :bad_search
}

test "what she sought may have years, and anything at all after a comma" {
  sought = each("1760-65 any Holt", "to be sure", "Ann, baptized twice says v2 p7")
  expect notebook_of("Test", "nil v1 p4 {sought}").searches().map(it => it.summary())
    == ["v1 p4, searched once: {sought}"]
}

test "however she writes a search, it's noted for just those pages or refused" (
  pages: Pages,
  times: Times,
  seed: Int,
) {
  var chance = random.new(seed)
  notebook = notebook_of("Test", "v1 p3 1760")
  for _ in 0..50 {
    dash = one_of(edit chance, ["-", "-", "–", "-p", " - ", " -", "- ", " to ", " to p"])
    var parts: List<Text> = [
      "v{pages.volume}",
      "p{pages.first}{dash}{pages.last}",
      "{one_of(edit chance, ["", "", "searched "])}{times.name}{one_of(edit chance, ["", "."])}",
      "any Holt",
    ]
    if chance.below(3) > 0 { chance.shuffle(edit parts) }

    // She may give the volume or the page first, as she does for an entry.
    parts.insert(if parts[0].bytes is ['v' | 'p', ..] { chance.below(2) } else { 0 }, "nil")

    text = parts.join(" ")
    change = interpret(notebook, text) catch _ { continue }
    noted = if change is :mark(:searched([it])) { some((it.pages, it.times)) } else { none }
    expect (text, noted) == (text, some((pages, times)))
  }
}
