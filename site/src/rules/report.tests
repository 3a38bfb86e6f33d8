import ./marks { Decision }
import ./place { Place }
import ./typing { interpret, notebook_of }

test "the export has every wording, decision, gap and fruitless search" {
  lines = """
    v1 p2 1760 1jun John s Wm Holt
    p4 1762 1jun Jon s "
    p3 1761 Ann d Wm Holt?
    a slip
    nil p1-4 twice any Lumb
    """

  var notebook = notebook_of("St Mary's, Elm", lines)
  notebook.apply(interpret(notebook, `1jun Jno  s "`, correcting: 1))
  notebook.apply(:strike(3, true))
  notebook.apply(:mark(:decided(Decision { entry: 2, anchor: 0, verdict: :rejected })))

  expected = """
    TRANSCRIPT
    ----------
    [no. 1, v1 p2, 1760 baptism] v1 p2 1760 1jun John s Wm Holt
        read as: John, son of Wm Holt, baptized 1 Jun 1760
    [no. 3, v1 p3, 1761 baptism] p3 1761 Ann d Wm Holt?
        read as: Ann, daughter of Wm Holt?, baptized 1761
    [no. 4, v1 p3, 1761 baptism] a slip
        struck out
    [no. 2, v1 p4, 1762 baptism] 1jun Jno  s "
        read as: Jno, son of Wm Holt, baptized 1 Jun 1762
        was, on v1 p4: p4 1762 1jun Jon s "

    FAMILIES
    --------
    Wm Holt
        John, son of Wm Holt, baptized 1 Jun 1760 [no. 1, v1 p2]
        Jno, son of Wm Holt, baptized 1 Jun 1762 [no. 2, v1 p4] (suggested, not accepted)

    REJECTED MATCHES
    ----------------
    no. 3 with no. 1

    GAPS
    ----
    Burial of John, child of Wm Holt, 1760–1762
        The name John is given twice, with no burial between. Those years aren't all transcribed yet.

    FRUITLESS SEARCHES
    ------------------
    v1 p1–4, searched twice: any Lumb
    """

  expect write(notebook) == "St Mary's, Elm\n\n{key_to_signs}\n\n{expected}\n"
  expect file_name(notebook) == "st-mary-s-elm-transcript.txt"
}

test "any text is exported as it was typed, beside its page" (typed: List<(Text, Place)>) {
  var notebook = Notebook("Test")
  for (text, place) in typed { notebook.apply(:add(text, place)) }
  report = write(notebook)
  for (text, place) in typed {
    expect report.contains(
      "v{place.volume} p{place.page}, {place.year} {place.kind.name}] {text}\n"
    )
  }
}
