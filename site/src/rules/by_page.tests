import ../steps { five_gaps }
import ./sessions { Draft, Step, play }
import ./survey { Survey }
import ./typing { notebook_of }

fn gaps_of(lines: Str) -> List<Recheck> { Survey(notebook_of("Test", lines)).rechecks }

fn v1(page: Int) -> PageId { PageId { volume: 1, page } }

test "each page that a gap lists is counted, by volume and page" {
  expect stops(gaps_of(five_gaps)).map(it => "{it.at.reference()}: {it.gaps}").join(", ")
    == "v1 p1: 2, v1 p2: 3, v1 p3: 4, v1 p4: 2, v1 p5: 1, v2 p1: 1, v2 p2: 1"
  expect stops(gaps_of("v1 p9 1760 Ann d Wm Holt\np10 1766 Jas s Wm Holt")).map(it => it.at)
    == [v1(9), v1(10)]
  expect stops([]).is_empty()
}

test "a page's gaps are in alphabetical order, whatever their capitals and accents" {
  fathers: List<Text> = ["Abm Young", "Wm Éden", "Tho firth", "Wm O'Neil", "Jos Ogden", "Hy Ogden"]
  lines = fathers.map(it => "v1 p1 1760 Ann d {it}\np2 1766 Jas s {it}").join("\n")
  expect gaps_on(v1(1), gaps_of(lines)).map(it => it.gap.parents.title())
    == ["Wm Éden", "Tho firth", "Hy Ogden", "Jos Ogden", "Wm O'Neil", "Abm Young"]
}

test "a page is searched once only for the families that its search counts for" {
  all = gaps_of("{five_gaps}\nnil v1 p2 Holt")
  expect gaps_on(v1(2), all).map(it => it.was_searched(v1(2))) == [false, false, true]
  expect not all.any(it => it.was_searched(v1(1)))
}

test "a chosen page that has left the list gives way to the next, or else the first" {
  all = stops(gaps_of("{five_gaps}\nnil v1 p3 twice\nnil v1 p5 twice\nnil v2 p2 twice"))
  chosen = [v1(2), v1(3), v1(5), PageId { volume: 2, page: 2 }]
  expect chosen.map(at => all[position(all, at)].at.reference())
    == ["v1 p2", "v1 p4", "v2 p1", "v1 p1"]
}

test "the busiest page is the earliest in a tie" {
  expect busiest(stops(gaps_of(five_gaps))) == 2
  expect busiest(stops(gaps_of("{five_gaps}\nnil v1 p2-3 twice"))) == 0
}

test "after any session, the pages have each gap wherever it's listed, and nowhere else" (
  opening: List<Draft>,
  steps: List<Step>,
) {
  all = Survey(play(opening, steps).notebook).rechecks
  var visits = List<(PageId, Recheck)>()
  for it in all {
    for range in it.open {
      for page in range.first..=range.last {
        visits.push((PageId { volume: range.volume, page }, it))
      }
    }
  }

  listed = stops(all)
  expect listed.sum(it => it.gaps) == visits.size and listed.all(it => it.gaps > 0)
  expect listed.all(it => gaps_on(it.at, all).size == it.gaps)
  expect visits.all(((at, it)) => gaps_on(at, all).has(it))
}
