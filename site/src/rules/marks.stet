// What the historian has decided and searched. Marks are kept beside the transcript, never in it.
import ./couple { Couple }
import ./place { Pages, references }
import ./records { number }

pub type Verdict = accepted | rejected

// Says that two entries are about the same family, or that they aren't. It names entries and not a
// family, so it still means the same after families are regrouped.
pub data Decision { entry: Size, anchor: Size, verdict: Verdict }

pub fn Decision.is_about(self, id: Size) -> Bool { @entry == id or @anchor == id }

pub fn Decision.summary(self) -> Text {
  verb = if @verdict == :accepted { "Accepted" } else { "Rejected" }
  "{verb} {number(@entry)} with {number(@anchor)}"
}

pub table Times | count: Int {
  once          | 1
  twice         | 2
}

// A gap's family as it was when she searched: its names, its first entry and the gap's own entries.
pub data SoughtFamily { couple: Couple, entries: List<Size> }

// A search that found nothing. One with no `family`, such as a nil line, is read by its words.
// A page's search is for several gaps at once, and has those after the first in `others`.
pub data Search {
  pages: Pages,
  times: Times,
  sought: Text,
  family: SoughtFamily? = none,
  others: List<SoughtFamily> = [],
  is_struck: Bool = false,
}

pub fn Search.brief(self) -> Text { "{@pages.reference()}, searched {@times.name}" }

pub fn Search.summary(self) -> Text {
  if @sought.is_empty() { @brief() } else { "{@brief()}: {@sought}" }
}

// One keystroke can mark several ranges as searched, and is undone as one.
pub type Mark = decided(Decision) | searched(List<Search>)

pub fn Mark.summary(self) -> Text {
  match self {
    :decided(decision) => decision.summary()
    :searched(searches) => {
      times = searches.first()?.times else :once
      "Marked {references(searches.map(it => it.pages))} as searched {times.name}"
    }
  }
}
