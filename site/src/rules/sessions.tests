// Random sessions at the archive. Beside the notebook, each keeps a plain account of what she did.
import ./by_page
import ./dates { Date }
import ./marks { Decision, Mark, Search, Times, Verdict }
import ./notebook { Notebook }
import ./place { Kind, Pages, Place }
import ./records { Record }
import ./survey { Survey }
import ./typing { interpret }

// Few choices of each, so that entries often share a family, a name or a page.
type Pick = Int where 0 <= it < 60

pub data Draft {
  kind: Pick,
  volume: Pick,
  page: Pick,
  year: Pick,
  month: Pick,
  child: Pick,
  couple: Pick,
}

pub type Step =
  | enter(Draft)
  | read_on(Draft)
  | correct(which: Pick, draft: Draft)
  | move(which: Pick, more: Pick, parts: Pick, draft: Draft)
  | strike_or_restore(which: Pick)
  | decide(which: Pick, verdict: Verdict)
  | note_search(volume: Pick, first: Pick, more: Pick, times: Times)
  | search_gap(which: Pick, times: Times)
  | search_page(which: Pick, times: Times)
  | strike_or_restore_search(which: Pick)
  | undo(which: Pick)

pub data Typed { text: Text, place: Place, date: Date, child: Text, is_moved_from: Bool = false }
pub data Copied { now: Typed, earlier: List<Typed> = [], is_struck: Bool = false }
pub data Session { notebook: Notebook, entries: List<Copied> = [], marks: List<Mark> = [] }

const last_volume = 2
const last_page = 9

const kinds: List<Kind> = [:baptism, :burial, :baptism, :marriage, :baptism]
const children: List<Text> = ["John", "Jno", "Ann", "*"]
const couples: List<Text> = ["Wm + Mary Holt", "Wm Holt", "Wm + Ann H_lt", "* + Mary *", `"`]

// The entries in `opening` come first, to give the steps something to act on.
pub fn play(opening: [Draft], steps: [Step]) -> Session {
  var session = Session { notebook: Notebook("Test") }
  for draft in opening { session.take_step(:enter(draft)) }
  for step in steps { session.take_step(step) }
  session
}

fn Session.take_step(edit self, step: Step) {
  match step {
    :enter(draft) => @add(with_heading(draft))
    :read_on(draft) => {
      typed = with_heading(draft)
      @type_line(heading(typed.place))
      @add(Typed { ..typed, text: body(draft) })
    }
    :correct(which, draft) => {
      id = choose(which, @entries.size) else return
      typed = corrected(@entries[id].now, with_heading(draft))
      before = records.read_all(@notebook.transcript)
      @type_line(typed.text, correcting: id)
      @follow_lapses(before)
      was = replace(edit @entries[id].now, typed)
      if was.text != typed.text { @entries[id].earlier.push(was) }
    }
    :move(which, more, parts, draft) => {
      first = choose(which, @entries.size) else return
      @move(
        first,
        first + more % (@entries.size - first),
        1 + parts % 15,
        with_heading(draft).place,
      )
    }
    :strike_or_restore(which) => {
      id = choose(which, @entries.size) else return
      @entries[id].is_struck = not @entries[id].is_struck
      @notebook.apply(:strike(id, @entries[id].is_struck))
    }
    :decide(which, verdict) => {
      matches = Survey(@notebook).matches
      it = matches[choose(which, matches.size) else return]
      @mark(:decided(Decision { entry: it.entry, anchor: it.anchor, verdict }))
    }
    :note_search(volume, start, more, times) => {
      first = 1 + start % last_page
      pages = Pages { volume: 1 + volume % last_volume, first, last: first + more % 4 }
      @type_line("nil v{pages.volume} p{pages.first}-{pages.last} {times.name} any Holt")
      @marks.push(:searched([Search { pages, times, sought: "any Holt" }]))
    }
    :search_gap(which, times) => {
      open = Survey(@notebook).rechecks.filter(it => not it.open.is_empty())
      it = open[choose(which, open.size) else return]
      @mark(it.searched(times))
    }
    :search_page(which, times) => {
      all = Survey(@notebook).rechecks
      stops = by_page.stops(all)
      at = stops[choose(which, stops.size) else return].at
      @mark(by_page.searched(at, by_page.gaps_on(at, all), times))
    }
    :strike_or_restore_search(which) => {
      at = choose(which, @searches().size) else return
      var passed = 0
      for edit mark in @marks {
        if edit mark is :searched(searches) {
          for edit it in searches {
            if passed == at { it.is_struck = not it.is_struck }
            passed += 1
          }
        }
      }

      @notebook.apply(:strike_search(@notebook.search_ids()[at], @searches()[at].is_struck))
    }
    :undo(which) => {
      mark = copy @marks[choose(which, @marks.size) else return]
      @notebook.apply(:unmark(mark))
      _ = @marks.remove(@marks.find_last_where(it => it == mark) else panic("it was just there"))
    }
  }
}

// `parts` has a bit for each part of the place that she gives.
fn Session.move(edit self, first: Size, last: Size, parts: Int, to: Place) {
  is_given = [1, 2, 4, 8].map(bit => (parts & bit) != 0)
  var text = "move {first + 1}-{last + 1}"
  for at, word in heading(to).words().list() {
    if is_given[at] { text.add(" {word}") }
  }

  before = records.read_all(@notebook.transcript)
  @type_line(text)
  @follow_lapses(before)
  for id in first..=last {
    var place = copy @entries[id].now.place
    if is_given[0] { place.volume = to.volume }
    if is_given[1] { place.page = to.page }
    if is_given[2] { place.year = to.year }
    if is_given[3] { place.kind = to.kind }
    if place == @entries[id].now.place { continue }

    was = copy @entries[id].now
    @entries[id].earlier.push(Typed { ..was, is_moved_from: true })
    @entries[id].now = was.filed_at(place)
  }
}

fn Typed.filed_at(self, place: Place) -> Typed {
  Typed { ..self, place, date: Date { ..@date, year: place.year } }
}

// A word of the heading that she leaves as it was doesn't undo a move.
fn corrected(was: Typed, typed: Typed) -> Typed {
  (had, has) = (was.text.words().list(), typed.text.words().list())
  if not had[0].starts_with("v") { return typed }

  var place = copy typed.place
  if has[0] == had[0] { place.volume = was.place.volume }
  if has[1] == had[1] { place.page = was.place.page }
  if has[2] == had[2] { place.year = was.place.year }
  if has[3] == had[3] { place.kind = was.place.kind }
  typed.filed_at(place)
}

// notebook.tests says which acceptances lapse. Here, no mark may go unless its entry was reworded.
fn Session.follow_lapses(edit self, before: [Record]) {
  now = records.read_all(@notebook.transcript)
  for mark in @marks.filter(it => not @notebook.marks.has(it)) {
    expect mark is :decided(lost)
      and lost.verdict == :accepted
      and [lost.entry, lost.anchor].any(id => before[id].people != now[id].people)
  }

  expect @notebook.searches() == @searches()
  @marks = @notebook.marks
}

fn choose(which: Pick, count: Size) -> Size? {
  if count == 0 { none } else { which % count }
}

fn Session.type_line(edit self, text: Str, correcting: Size? = none) {
  @notebook.apply(interpret(@notebook, text, correcting))
}

fn Session.add(edit self, typed: Typed) {
  @type_line(typed.text)
  @entries.push(Copied { now: typed })
}

fn Session.mark(edit self, mark: Mark) {
  @notebook.apply(:mark(mark))
  @marks.push(mark)
}

fn with_heading(draft: Draft) -> Typed {
  date = date_of(draft)
  place = Place {
    volume: 1 + draft.volume % last_volume,
    page: 1 + draft.page % last_page,
    year: date.year,
    kind: kinds[draft.kind % kinds.size],
  }

  Typed { text: "{heading(place)} {body(draft)}", place, date, child: child_of(draft) }
}

// A third of the entries have only a year.
fn date_of(draft: Draft) -> Date {
  year = 1760 + draft.year % 20
  if draft.month % 3 == 0 {
    Date { year }
  } else {
    Date { year, month: 1 + draft.month % 12, day: 9 }
  }
}

fn child_of(draft: Draft) -> Text { children[draft.child % children.size] }

fn heading(place: Place) -> Text {
  "v{place.volume} p{place.page} {place.year} {place.kind.letter}"
}

fn body(draft: Draft) -> Text {
  day = if date_of(draft).month is some(month) { "9.{month} " } else { "" }
  who = if kinds[draft.kind % kinds.size] == :marriage { "" } else { "{child_of(draft)} ch " }
  words = "{day}{who}{couples[draft.couple % couples.size]}"

  // After a heading, one word is refused unless it has a remark.
  if words == `"` { "{words}, as above" } else { words }
}

pub fn Session.searches(self) -> List<Search> {
  @marks.flat_map(mark => if mark is :searched(searches) { searches } else { [] })
}

pub fn Session.decisions(self) -> List<Decision> {
  @marks.filter_map(mark => if mark is :decided(decision) { some(decision) } else { none })
}
