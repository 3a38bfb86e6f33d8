// Every parish's notebook. This is the value that's saved, and nothing on it can be thrown away.
import json { Json }
import ./lapses { Lapse }
import ./notebook { Change, Notebook }
import ./transcript { keeps }

pub type Shelf { pub readonly notebooks: List<Notebook> } where notebooks.size > 0
  claim every method {
    old @notebooks.size <= @notebooks.size
      and every at, was in old @notebooks { keeps(was.transcript, @notebooks[at].transcript) }
  }

pub Shelf is Json

pub fn Shelf.new(take first: Notebook) -> Shelf { Shelf { notebooks: [first] } }

// Returns the new notebook's index.
pub fn Shelf.start_parish(edit self, name: Str) -> Size {
  claim result == old @notebooks.size and @notebooks == old @notebooks + [Notebook(name)]

  @notebooks.push(Notebook(name))
  @notebooks.size - 1
}

pub fn Shelf.apply(edit self, at: Size, change: Change) -> List<Lapse> {
  // The change is made once, to that parish alone, so all that Notebook.apply claims holds here.
  claim @notebooks.size == old @notebooks.size
  claim @notebooks[at] == changed(old @notebooks[at], change)
  claim every other, was in old @notebooks { other == at or identical(@notebooks[other], was) }

  @notebooks[at].apply(change)
}

// A claim can't call a method that edits, so it calls this.
fn changed(take notebook: Notebook, change: Change) -> Notebook {
  notebook.apply(change)
  notebook
}
