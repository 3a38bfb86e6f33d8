// The transcript's rows, and the entry that's selected among them. Selecting never moves the
// cursor.
import fields
import extra/data_table
import ./desk
import ./store

pub data Row { number: Int, page: Text, year: Text, register: Text, typed: Text }
pub Row is fields.Fields

live rows = store.open.transcript.book_order().map(id => {
  wording = store.entries[id].wording
  Row {
    number: id + 1,
    page: wording.place.reference(),
    year: "{wording.place.year}",
    register: wording.place.kind.label,
    typed: wording.text,
  }
})

// In pixels: a cell's padding, and a bold figure's width for each letter of the longest reference.
live page_width = 20 + 7 * max(7, @rows.map(row => row.page.size).max() else 0)

live columns = [
  data_table.column("page", "Page", sortable: false, width: @page_width),
  data_table.column("year", "Year", sortable: false, width: 48),
  data_table.column("register", "Kind", sortable: false, width: 48),
  data_table.column("typed", "As typed", sortable: false),
  data_table.column("number", "No.", sortable: false, width: 48, numeric: true),
]

var query = data_table.Query {}

pub live table = data_table.table(
  @rows,
  row => "{row.number}",
  @columns,
  @query,
  is_paged: false,
  on.query: @query = value,
)

var picked: Size? = none

// While an entry is being corrected, it stays selected.
pub live selected = desk.correcting else store.existing(@picked)

// The entry that keys act on: the selected one, or else the newest.
pub live current = @selected else Size.of(store.entries.size - 1)

pub fn select(id: Size) { @picked = id }

pub fn reset() {
  @picked = none
  @query = data_table.Query {}
}

// The first press selects the newest entry, or the last one that Find shows.
pub fn step(direction: Int) {
  ids = @table.matching_rows().filter_map(row => Size.of(row.number - 1))
  at = ids.find_where(id => @current == id) else {
    if ids.last() is some(id) { select(id) }
    return
  }

  select(ids[(if @selected is none { at } else { at + direction }).clamp(0, ids.size - 1)])
}
