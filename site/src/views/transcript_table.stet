// Every entry exactly as it was typed, in the order of the books.
import fields
import extra/data_table
import ../state/store

data Row { number: Int, page: Text, year: Text, register: Text, typed: Text }
Row is fields.Fields

live rows = store.open.transcript.book_order().map(id => {
  wording = store.entries[id].wording
  Row {
    number: id + 1,
    page: wording.place.reference(),
    year: "{wording.place.year}",
    register: wording.place.kind.label,
    typed: wording.text,
  }
})

live columns = [
  data_table.column("page", "Page", sortable: false, width: 68),
  data_table.column("year", "Year", sortable: false, width: 48),
  data_table.column("register", "Kind", sortable: false, width: 48),
  data_table.column("typed", "As typed", sortable: false),
  data_table.column("number", "No.", sortable: false, width: 56, numeric: true),
]

pub view TranscriptTable() {
  live table = data_table.table(@rows, row => "{row.number}", @columns, is_paged: false)

  task follow_newest {
    restart on store.entries.size

    Window.reveal_row("transcript", "{store.entries.size}")
  }

  <header>
    <h2>"Transcript"</h2>
    <p class="tally">{store.entries.size.with_noun("entry", "entries")}</p>
    <div class="find"><data_table.Search table={@table} label="Find"/></div>
  </header>
  <data_table.Table
    table={@table}
    id="transcript"
    class="transcript"
    label="Transcript"
    empty="Nothing is transcribed yet."
    cards={false}
  >
    view body() {
      shown = @table.matching_rows()
      for at, row in shown key row.number row_height 22 {
        <EntryRow row={row} starts_page={at == 0 or shown[at - 1].page != row.page}/>
      }
    }
  </data_table.Table>
}

view EntryRow(row: Row, starts_page: Bool) {
  record = store.all_records.get(row.number - 1) else return

  <tr class="entry-row kind-{record.place.kind.name}" class.starts-page={starts_page}>
    <td class="page">{row.page}</td>
    <td class="year">{row.year}</td>
    <td class="register"><abbr title={row.register}>{row.register[..3]}</abbr></td>
    <td><Typed text={row.typed}/></td>
    <td class="serial">"{row.number}"</td>
  </tr>
}

// Marks the words that aren't plain readings, and changes none of the text.
pub view Typed(text: Str) {
  <span class="typed">
    for at, word in text.split_inclusive(' ') key at {
      <span class.unsure={word.has('?') or word.has('_') or word.has('*')}>{word}</span>
    }
  </span>
}
