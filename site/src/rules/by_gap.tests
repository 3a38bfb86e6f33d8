import ./helpers { notebook_of }
import ./survey { Survey }

fn listed(lines: Str) -> List<Recheck> {
  Survey(notebook_of("Test", lines)).rechecks.filter(it => it.status() == :open)
}

// The Holts have two long pauses, and between those and the Ogdens' comes a John's missing burial.
const parish = """
  v1 p1 1750 b 3apr Ann d Wm + Mary Holt
  p3 1760 3apr John s Wm + Mary Holt
  p6 1772 3apr John s Wm + Mary Holt
  p7 1773 3apr Ann d Hy + Sue Ogden
  p9 1780 3apr Job s Hy + Sue Ogden
  v2 p1 1750 d Hy Lee
  p9 1790 Tho Lee
  """

fn chosen_after(at: Size, lines: Str) -> Text {
  now = listed("{parish}\n{lines}")
  now[chosen_index(now, listed(parish)[at..].map(it => it.gap))].gap.sought()
}

test "what's left of a pause stays chosen, and of two parts the earlier" {
  (line, years) = each(
    ("v1 p4 1761 3apr Ruth d Wm + Mary Holt", "1761–1772"),
    ("v1 p5 1771 3apr Ruth d Wm + Mary Holt", "1760–1771"),
    ("v1 p5 1766 3apr Ruth d Wm + Mary Holt", "1760–1766"),
    ("v3 p1 1749 m Wm Holt + Mary Lee", "1760–1772"),
  )
  expect chosen_after(1, line) == "Baptism of a child of Wm & Mary Holt, {years}"
}

test "a missing burial isn't confused with the pause between the same two children" {
  expect chosen_after(3, "v1 p5 1766 3apr John s Wm + Mary Holt")
    == "Burial of John, child of Wm & Mary Holt, 1760–1766"
}

test "when a gap ends, the next is chosen and not the family's one before, or else the first" {
  expect chosen_after(1, "nil v1 p3-6 twice Holt").ends_with("Ogden, 1773–1780")
  expect chosen_after(3, "1761 John s Wm + Mary Holt").ends_with("Holt, 1750–1760")
}
