// All that's saved about one parish, and every change that can be made to it.
import json { Json }
import ./line { Heading }
import ./marks { Decision, Mark, Search }
import ./place { Place }
import ./transcript { Transcript, keeps }

pub type Change =
  | add(text: Text, place: Place)
  | correct(id: Size, text: Text, place: Place)
  | strike(id: Size, is_struck: Bool)
  | turn_to(Heading)
  | mark(Mark)
  | unmark(Mark)

// `position` is what carries forward to the next entry.
pub type Notebook {
  pub readonly parish: Text,
  pub readonly transcript: Transcript = Transcript(),
  pub readonly position: Heading = Heading {},
  pub readonly marks: List<Mark> = [],
}
  claim every method { keeps(old @transcript, @transcript) }

pub Notebook is Json

pub fn Notebook.new(parish: Str) -> Notebook { Notebook { parish } }

pub fn Notebook.apply(edit self, change: Change) {
  // Making or undoing a match or a search doesn't touch the transcript.
  claim if change is :mark(_) | :unmark(_) | :turn_to(_) { identical(@transcript, old @transcript) }
  claim if change is :add(text, place) {
    @transcript.entries.size == old @transcript.entries.size + 1
      and @transcript.entries.last() is some(entry)
      and entry.wording.text == text
      and entry.wording.place == place
  }

  // Only a correction of an entry changes the wording or the page that it shows.
  claim every id, entry in old @transcript.entries {
    (change is :correct(corrected, _, _) and corrected == id)
      or @transcript.entries[id].wording == entry.wording
  }

  match change {
    :add(text, place) => {
      @transcript.add(text, place)
      @position = heading_of(place)
    }
    :correct(id, text, place) => {
      // A page or a year that was wrong on the newest entry shouldn't carry on to the next.
      is_newest = id == @transcript.entries.size - 1
      if is_newest and @position == heading_of(@transcript.entries[id].wording.place) {
        @position = heading_of(place)
      }

      @transcript.correct(id, text, place)
    }
    :strike(id, is_struck) => @transcript.set_struck(id, is_struck)
    :turn_to(position) => @position = position
    :mark(mark) => @marks.push(mark)
    :unmark(mark) => if @marks.find_last_where(it => it == mark) is some(at) {
      _ = @marks.remove(at)
    }
  }
}

pub fn heading_of(place: Place) -> Heading {
  Heading { volume: place.volume, page: place.page, year: place.year, kind: place.kind }
}

pub fn Notebook.decisions(self) -> List<Decision> {
  claim every mark in @marks {
    if mark is :decided(decision) { result.has(decision) }
  }

  @marks.filter_map(mark => if mark is :decided(decision) { some(decision) } else { none })
}

pub fn Notebook.searches(self) -> List<Search> {
  var all = List<Search>()
  for mark in @marks {
    if mark is :searched(searches) { all.extend(searches) }
  }

  all
}
