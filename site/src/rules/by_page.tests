import ./helpers { decide, notebook_of }
import ./notebook { Notebook }
import ./parishes { five_gaps }
import ./scope
import ./sessions { Draft, Step, play }
import ./survey { Survey }
import ./typing { interpret }

fn gaps_of(lines: Str) -> List<Recheck> { Survey(notebook_of("Test", lines)).rechecks }

fn v1(page: Int) -> PageId { PageId { volume: 1, page } }

test "each page that a gap lists is counted, by volume and page" {
  expect stops(gaps_of(five_gaps)).map(it => "{it.at.reference()}: {it.gaps}").join(", ")
    == "v1 p1: 2, v1 p2: 3, v1 p3: 4, v1 p4: 2, v1 p5: 1, v2 p1: 1, v2 p2: 1"
  expect stops(gaps_of("v1 p9 1760 Ann d Wm Holt\np10 1766 Jas s Wm Holt")).map(it => it.at)
    == [v1(9), v1(10)]
  expect stops([]).is_empty()
}

test "a page's gaps are in alphabetical order, whatever their capitals and accents" {
  fathers: List<Text> = ["Abm Young", "Wm Éden", "Tho firth", "Wm O'Neil", "Jos Ogden", "Hy Ogden"]
  lines = fathers.map(it => "v1 p1 1760 Ann d {it}\np2 1766 Jas s {it}").join("\n")
  expect gaps_on(v1(1), gaps_of(lines)).map(it => it.gap.parents.title())
    == ["Wm Éden", "Tho firth", "Hy Ogden", "Jos Ogden", "Wm O'Neil", "Abm Young"]
}

test "a page is searched once only for the families that its search counts for" {
  all = gaps_of("{five_gaps}\nnil v1 p2 Holt")
  expect gaps_on(v1(2), all).map(it => it.was_searched(v1(2))) == [false, false, true]
  expect not all.any(it => it.was_searched(v1(1)))
}

test "a chosen page that has left the list gives way to the next, or else the first" {
  all = stops(gaps_of("{five_gaps}\nnil v1 p3 twice\nnil v1 p5 twice\nnil v2 p2 twice"))
  chosen = [v1(2), v1(3), v1(5), PageId { volume: 2, page: 2 }]
  expect chosen.map(at => all[chosen_index(all, at)].at.reference())
    == ["v1 p2", "v1 p4", "v2 p1", "v1 p1"]
}

test "the busiest page is the earliest in a tie" {
  expect busiest(stops(gaps_of(five_gaps))) == 2
  expect busiest(stops(gaps_of("{five_gaps}\nnil v1 p2-3 twice"))) == 0
}

test "after any session, the pages have each gap wherever it's listed, and nowhere else" (
  opening: List<Draft>,
  steps: List<Step>,
) {
  all = Survey(play(opening, steps).notebook).rechecks
  var visits = List<(PageId, Recheck)>()
  for it in all {
    for range in it.open {
      for page in range.first..=range.last {
        visits.push((PageId { volume: range.volume, page }, it))
      }
    }
  }

  listed = stops(all)
  expect listed.sum(it => it.gaps) == visits.size and listed.all(it => it.gaps > 0)
  expect listed.all(it => gaps_on(it.at, all).size == it.gaps)
  expect visits.all(((at, it)) => gaps_on(at, all).has(it))
}

fn mark_page(edit notebook: Notebook, at: PageId, times: Times) {
  notebook.apply(:mark(searched(at, gaps_on(at, Survey(notebook).rechecks), times)))
}

// Whose gaps the page has, with a 1 for each that has been searched once.
fn looks(notebook: Notebook, at: PageId) -> List<Text> {
  gaps_on(at, Survey(notebook).rechecks)
    .map(it => "{it.gap.parents.title()} {if it.was_searched(at) { 1 } else { 0 }}")
}

test "a page's search is one look for two families that become one" {
  lines =
    "v1 p1 1760 Ann d Wm Holt\np3 1766 Jas s Wm Holt\n1767 Sue d Wm Holt\np5 1773 Job s Wm Holt"
  var notebook = notebook_of("Test", lines)
  decide(edit notebook, :accepted, 1, 0)
  decide(edit notebook, :accepted, 3, 2)
  decide(edit notebook, :rejected, 2, 0)
  rejection = copy notebook.marks[2]
  mark_page(edit notebook, v1(3), :once)
  expect notebook.searches().map(it => it.sought) == ["Wm Holt, Wm Holt"]

  notebook.apply(:unmark(rejection))
  expect Survey(notebook).families.size == 1
  expect looks(notebook, v1(3)) == ["Wm Holt 1", "Wm Holt 1"]
}

test "a page's search stays with the others when one family is corrected away" {
  var notebook = notebook_of("Test", five_gaps)
  mark_page(edit notebook, v1(2), :once)
  for (id, text) in [(0, "John s Hy Uttley"), (4, "Jas s Hy Uttley")] {
    notebook.apply(interpret(notebook, text, correcting: id))
  }

  expect looks(notebook, v1(2)) == ["Jos & Alice Heartlie 1", "Tho & Eliz Holt 1", "Hy Uttley 0"]
}

test "a page's search doesn't cover a family that was there with no gap" {
  var notebook = notebook_of("Test", five_gaps)
  mark_page(edit notebook, v1(2), :twice)
  notebook.apply(interpret(notebook, "v1 p4 1770 Job s Geo + Grace Lumb"))
  notebook.apply(:strike(8, true))
  expect looks(notebook, v1(2)) == ["Geo & Grace Lumb 0"]
}

test "after any session, a page's search counts for just the families that it was made for" (
  opening: List<Draft>,
  steps: List<Step>,
) {
  found = Survey(play(opening, steps).notebook)
  for stop in stops(found.rechecks) {
    there = gaps_on(stop.at, found.rechecks)
    :searched([search]) = searched(stop.at, there, :once) else panic("it's not one search")
    counted = scope.of(search, found.families)
    for family in found.families {
      expect counted.has(family) == there.any(it => it.gap.family == family.id)
    }
  }
}

test "a page whose gaps want two registers is turned to as if it were typed" {
  lines =
    "v1 p1 1760 Ann d Wm Holt\nd Job Lee\np2 1766 b Ann d Wm Holt\nd Sue Lee\nm Hy Lee + Ann Fox"
  notebook = notebook_of("Test", "{lines}\nv2 p1 1800 b")
  all = Survey(notebook).rechecks
  expect heading_at(v1(2), all, notebook).summary() == "v1 p2, 1766, marriages"
  for it in all {
    expect heading_at(v1(2), [it], notebook).kind == it.gap.missing_kind()
  }
}

test "only typing that takes the line to another page forgets where she left off" {
  var away = notebook_of("Test", "{five_gaps}\nv3")
  was = away.position
  away.apply(:visit(heading_at(v1(2), [], away)))
  away.apply(interpret(away, "Job s Hy Lee"))
  for (text, correcting, is_kept) in [
    ("1764 d", -1, true),
    ("v1 p2 1764 Sue d Hy Lee", -1, true),
    ("nil v2 p1", -1, true),
    ("p9 John s Wm Hartley", 0, true),
    ("p3", -1, false),
    ("v2 p2", -1, false),
    ("p3 Sue d Hy Lee", -1, false),
    ("p3 Job s Hy Lee", 10, false),
  ] {
    var notebook = copy away
    notebook.apply(interpret(notebook, text, Size.of(correcting)))
    expect (text, notebook.left_off == was) == (text, is_kept)
  }

  expect away.left_off?.summary() == "v3, 1773, burials"
  away.apply(:go_back)
  expect away.position == was and away.left_off is none
}
