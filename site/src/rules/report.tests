import random
import ./helpers { decide, lines_under, notebook_of }
import ./place { PageId, Place }
import ./sessions { Draft, Step, play }
import ./typing { interpret }

test "the export has every wording, decision, gap and fruitless search" {
  lines = """
    v1 p2 1760 1jun John s Wm Holt
    p4 1762 1jun Jon s "
    p3 1761 Ann d Wm Holt?
    a slip
    nil p1-4 twice any Lumb
    """

  var notebook = notebook_of("St Mary's, Elm", lines)
  notebook.apply(interpret(notebook, `1jun Jno  s "`, correcting: 1))
  notebook.apply(:strike(3, true))
  decide(edit notebook, :rejected, 2, 0)

  expected = """
    TRANSCRIPT
    ----------
    [no. 1, v1 p2, 1760 baptism] v1 p2 1760 1jun John s Wm Holt
        read as: John, son of Wm Holt, baptized 1 Jun 1760
    [no. 3, v1 p3, 1761 baptism] p3 1761 Ann d Wm Holt?
        read as: Ann, daughter of Wm Holt?, baptized 1761
    [no. 4, v1 p3, 1761 baptism] a slip
        struck out
    [no. 2, v1 p4, 1762 baptism] 1jun Jno  s "
        read as: Jno, son of Wm Holt, baptized 1 Jun 1762
        was, on v1 p4: p4 1762 1jun Jon s "

    FAMILIES
    --------
    Wm Holt
        John, son of Wm Holt, baptized 1 Jun 1760 [no. 1, v1 p2]
        Jno, son of Wm Holt, baptized 1 Jun 1762 [no. 2, v1 p4] (suggested, not accepted)

    REJECTED MATCHES
    ----------------
    no. 3 with no. 1

    GAPS
    ----
    Burial of John, child of Wm Holt, 1760–1762
        The name John is given twice, with no burial between. This rests on a match that's undecided. Those years aren't all transcribed yet.

    FRUITLESS SEARCHES
    ------------------
    v1 p1–4, searched twice: any Lumb
    """

  expect write(notebook) == "St Mary's, Elm\n\n{key_to_signs}\n\n{expected}\n"
  expect file_name(notebook) == "st-mary-s-elm-transcript.txt"
}

test "any text is exported as it was typed, beside its page" (typed: List<(Text, Place)>) {
  var notebook = Notebook("Test")
  for (text, place) in typed { notebook.apply(:add(text, place)) }
  report = write(notebook)
  for (text, place) in typed {
    expect report.contains(
      "v{place.volume} p{place.page}, {place.year} {place.kind.name}] {text}\n"
    )
  }
}

test "after any session, the export has all that she typed, rejected and searched" (
  opening: List<Draft>,
  steps: List<Step>,
) {
  session = play(opening, steps)
  report = write(session.notebook)

  var typed = List<Text>()
  ids = List<Size>.filled_by(session.entries.size, id => id)
  places = session.entries.map(it => it.now.place)
  for id in ids.sorted_by(id => (places[id].volume, places[id].page)) {
    (entry, at) = (session.entries[id], places[id])
    typed.push("[no. {id + 1}, v{at.volume} p{at.page}, {at.year} {at.kind.name}] {entry.now.text}")
    if entry.is_struck { typed.push("    struck out") }
    for was in entry.earlier {
      from = "v{was.place.volume} p{was.place.page}"
      if was.is_moved_from {
        typed.push("    moved from {from}, {was.place.year}, {was.place.kind.name}s")
      } else {
        typed.push("    was, on {from}: {was.text}")
      }
    }
  }

  expect lines_under("TRANSCRIPT", report).filter(it => not it.starts_with("    read as:")) == typed

  rejected = session.decisions().filter(it => it.verdict == :rejected)
  expect lines_under("REJECTED MATCHES", report)
    == rejected.map(it => "no. {it.entry + 1} with no. {it.anchor + 1}")

  var noted = List<Text>()
  for it in session.searches() {
    noted.push("{it.pages.reference()}, searched {it.times.name}: {it.sought}")
    if it.is_struck { noted.push("    struck out") }
  }

  expect lines_under("FRUITLESS SEARCHES", report) == noted

  open = Survey(session.notebook).rechecks.filter(it => not it.open.is_empty())
  expect lines_under("GAPS", report).filter_map(it => some("{try it.cut_text(" Recheck ").1}"))
    == open.map(it => "{references(it.open)}.")
}

test "a gap that runs into another volume says that its pages may not be all" {
  lines = "v1 p40 1760 Ann d Wm Holt\nv2 p20 1769 Jas s Wm Holt"
  found = Survey(notebook_of("Test", lines))
  expect found.explain(found.rechecks[0]).contains("the end of one volume")

  searches = each("", "nil v1 p40 twice\nnil v2 p20 twice")
  expect write(notebook_of("Test", "{lines}\n{searches}")).contains("the end of one volume")
}

test "the export gives the same doubts about a gap as the page does" {
  lines = "v1 p1 1760 John s Wm Holt\n1763 John s Wm Holt\nv3 p1 1760 d Job Lee"
  report = write(notebook_of("Test", lines))
  expect report.contains("undecided") and report.contains("isn't transcribed yet")
}

test "each page from a gap's years is in its range, or she's told where else to look" (seed: Int) {
  // The burials have a page for each year, and fill their first volume at some point.
  var chance = random.new(seed)
  in_first = 1 + chance.below(12)
  register = List.filled_by(12, at => {
    if at < in_first { (1760 + at, 2, at + 1) } else { (1760 + at, 3, at + 1 - in_first) }
  })

  var lines = "v1 p1 1763 1jun John s Wm Holt\n1768 1jun John s Wm Holt"
  for (year, volume, page) in register {
    if chance.below(3) == 0 { lines.add("\nv{volume} p{page} {year} d 1mar Job Lee") }
  }

  notebook = notebook_of("Test", lines)
  found = Survey(notebook)
  it = found.rechecks.first_where(other => other.gap.missing_kind() == :burial) else panic("no gap")
  for (year, volume, page) in register {
    if 1763 <= year <= 1768 and not it.open.any(range => range.has(PageId { volume, page })) {
      expect it.status() == :not_transcribed or found.explain(it).contains("It may ")
      expect write(notebook).contains(if it.open.is_empty() { "aren't all" } else { "It may " })
    }
  }
}
