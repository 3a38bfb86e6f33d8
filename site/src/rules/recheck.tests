import ./couple { Couple }
import ./dates { Date }
import ./gap_range { signpost_of }
import ./helpers { notebook_of }
import ./place { references }
import ./records

// Seeks a burial between 1 June 1762 and 1 June 1765.
fn planned(lines: Str) -> Recheck {
  notebook = notebook_of("Test", lines)
  (from, to) = (Date { year: 1762, month: 6, day: 1 }, Date { year: 1765, month: 6, day: 1 })
  gap = Gap {
    sign: :name_reused("John"),
    family: 0,
    parents: Couple { surname: "Holt" },
    from,
    to,
    entries: [],
  }

  plan(gap, records.read_all(notebook.transcript).filter_map(signpost_of), notebook.searches())
}

const burials = "v3 d p1 1758 A B\np2 1761 A B\np5 1763 A B\np7 1766 A B\np9 1770 A B"

test "the range runs from the last entry before the gap to the first after it" {
  recheck = planned("{burials}\nv1 p20 1763 b A B")
  expect references(recheck.open) == "v3 p2–7" and recheck.is_covered
}

test "a page that's searched twice is left out, but not one that's searched once" {
  expect references(planned("{burials}\nnil p1-9\nnil v1 p1-9 twice").open) == "v3 p2–7"
  expect references(planned("{burials}\nnil p1-4\nnil p3-5").open) == "v3 p2, v3 p5–7"
  expect references(planned("{burials}\nnil p6-9 twice").open) == "v3 p2–5"
  expect planned("{burials}\nnil p2-7 twice").status() == :exhausted
}

test "skipped pages are in the range" {
  expect references(planned("v3 d p2 1761 A B\np7 1766 A B").open) == "v3 p2–7"
}

test "a gap can run from one volume into the next" {
  lines = "v4 d p1 1764 A B\np3 1769 A B\np4 1770 A B\nv3 p40 1760 A B\np42 1763 A B"
  expect references(planned(lines).open) == "v3 p40–42, v4 p1–3"
}

test "the range reaches the entry on each side, even in another volume" {
  sides = "v3 d p39 1758 A B\np40 1760 A B\nv4 p2 1769 A B\np3 1770 A B"
  expect references(planned(sides).open) == "v3 p40, v4 p2"
  expect references(planned("{sides}\nv4 p1 1764 A B").open) == "v3 p40, v4 p1–2"
  expect references(planned("{sides}\nv3 p42 1764 A B").open) == "v3 p40–42, v4 p2"
  expect references(planned("{sides}\nv2 p9 1750 A B\nv5 p1 1780 A B").open) == "v3 p40, v4 p2"
}

test "volumes that overlap each have their range" {
  lines = "v3 d p2 1761 A B\np7 1766 A B\nv8 p1 1750 A B\np4 1780 A B"
  expect references(planned(lines).open) == "v3 p2–7, v8 p1–4"
}

test "an entry that the clerk wrote out of order widens the range" {
  expect references(planned("{burials}\np11 1764 A B").open) == "v3 p2–11"
}

test "years that aren't transcribed have no pages yet" {
  expect planned(each("", "v3 d p1 1758 A B", "v3 d p9 1770 A B")).status() == :not_transcribed
  half = planned("v3 d p2 1761 A B\np3 1763 A B")
  expect references(half.open) == "v3 p2–3" and not half.is_covered
}

test "a gap isn't exhausted while some of its years are still to be transcribed" {
  expect planned("v3 d p2 1761 A B\np3 1763 A B\nnil p2-3 twice").status() == :not_transcribed
}

test "an entry that's struck out doesn't date its page" {
  var notebook = notebook_of("Test", burials)
  notebook.apply(:strike(1, true))
  expect records.read_all(notebook.transcript).filter_map(signpost_of).map(it => it.at.page)
    == [1, 5, 7, 9]
}
