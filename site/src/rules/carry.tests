import ./helpers { notebook_of, places_of }
import ./place { Kind }

test "the volume, page, year and kind carry forward" {
  expect places_of("v1 p3 1760 A B\nC D\np4\nE F\n1761 d G H\nI J")
    == ["v1 p3 1760 b", "v1 p3 1760 b", "v1 p4 1760 b", "v1 p4 1761 d", "v1 p4 1761 d"]
}

test "a year that's set by itself outlasts turning the page" {
  expect places_of("p3\nv1\n1760 A B\n1765\np4 C D").last() == "v1 p4 1765 b"
}

test "turning back picks up that page's year, and a volume alone goes to its last page" {
  expect places_of("v1 p3 1760 A B\np9 1770 C D\nv2 p1 1755 m E F\nv1 p4 G H\nv1 I J")[3..]
    == ["v1 p4 1760 b", "v1 p9 1770 b"]
}

test "a burial on a page before its volume's first transcribed one is filed as a burial" {
  lines = "v1 p3 1766 b A B\nv2 p10 1770 d C D\nv1 p3\nv2 p4 1764 5may Ruth d Geo Lumb"
  expect places_of(lines).last() == "v2 p4 1764 d"
}

test "a volume's first entry gives only its register, and only if she comes from another" {
  lines = "v2 p12 1775 m A B\np10 1770 d C D\nm E F\nv1 p3 1766 b G H"
  (turn, filed) = each(
    ("v2 p4", "v2 p4 1766 d"),
    ("v2 p4 m", "v2 p4 1766 m"),
    ("v2 p12\nv2 p4", "v2 p4 1775 m"),
    ("v3 p4", "v3 p4 1766 b"),
  )
  expect places_of("{lines}\n{turn}\nI J").last() == filed
}

test "an entry that's struck out doesn't give its volume's register" {
  var notebook = notebook_of("Test", "v2 p8 1770 m A B\np10 d C D\nv1 p3 b E F")
  notebook.apply(:strike(0, true))
  expect carry_forward(notebook, Heading { volume: 2, page: 4 }).kind == :burial
}

test "wherever she turns, an entry is filed in its volume's register" (
  first_pages: [PageNumber; 3],
  turns: List<(Kind, PageNumber)>,
) {
  // Each register has a volume to itself, and she only names it once.
  begun = Kind.all.map(kind => "v{Int(kind) + 1} p{first_pages[Int(kind)]} 1760 {kind.letter} A B")
  turned = turns.map(((kind, page)) => "v{Int(kind) + 1} p{page} C D")
  for entry in notebook_of("Test", (begun + turned).join("\n")).transcript.entries {
    expect entry.wording.place.kind == Kind.all[entry.wording.place.volume - 1]
  }
}
