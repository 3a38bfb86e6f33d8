// Every entry exactly as it was typed, in the order of the books.
import extra/data_table
import ../state/browsing { Row }
import ../state/commands
import ../state/desk
import ../state/store

pub view TranscriptTable() {
  live filed_at = store.entries.get(browsing.current else -1)?.wording.place

  task follow_current {
    restart on browsing.current, browsing.table.total, @filed_at

    if browsing.current is some(id) { Window.reveal_row("transcript", "{id + 1}") }
  }

  <header>
    <h2>"Transcript"</h2>
    <p>{store.entries.size.with_noun("entry", "entries")}</p>
    <div
      class="find"
      on.keydown.up.prevent={commands.run(if event.alt { :scroll_up } else { :entry_above })}
      on.keydown.down.prevent={commands.run(if event.alt { :scroll_down } else { :entry_below })}
    >
      <data_table.Search table={browsing.table} label="Find"/>
    </div>
  </header>
  <data_table.Table
    table={browsing.table}
    id="transcript"
    class="transcript"
    label="Transcript"
    empty="Nothing is transcribed yet."
    cards={false}
  >
    view body() {
      shown = browsing.table.matching_rows()
      for at, row in shown key row.number row_height 22 {
        <EntryRow row={row} starts_page={at == 0 or shown[at - 1].page != row.page}/>
      }
    }
  </data_table.Table>
}

view EntryRow(row: Row, starts_page: Bool) {
  record = store.survey.records.get(row.number - 1) else return

  <tr
    class="entry-row kind-{record.place.kind.name}"
    class.starts-page={starts_page}
    class.struck={record.is_struck}
    aria-current={browsing.selected == record.id}
  >
    <td class="page">{row.page}</td>
    <td class="year">{row.year}</td>
    <td class="register"><abbr title={row.register}>{row.register[..3]}</abbr></td>
    <td>
      <Typed text={row.typed}/>
      if record.is_struck {
        <small class="flag">"struck out"</small>
      } else if record.problem is not none {
        <small class="flag">"not matched"</small>
      }
      for at, was in store.entries[record.id].past() key at {
        <small class="earlier">{was}</small>
      }
    </td>
    <td class="serial">
      // The arrow keys do this, so Tab needn't stop at every row.
      <button
        class="plain"
        tabindex="-1"
        aria-label="Select entry {row.number}"
        on.click={desk.point_at(record.id)}
      >
        "{row.number}"
      </button>
    </td>
  </tr>
}

// Marks the words that aren't plain readings, and changes none of the text.
view Typed(text: Str) {
  <span class="typed">
    for at, word in text.split_inclusive(' ') key at {
      <span class.unsure={word.has('?') or word.has('_') or word.has('*')}>{word}</span>
    }
  </span>
}
