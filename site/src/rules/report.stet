// The text that's exported: the transcript first, and then what has been made of it.
import ./family { Family }
import ./marks { Search }
import ./notebook { Notebook }
import ./place { references }
import ./recheck { Recheck }
import ./records { Record, number }
import ./survey { Survey }
import ./transcript { Entry, Transcript }

const key_to_signs = """
  Each entry is given exactly as it was typed, after its number, volume, page, year and kind.
  " ditto   _ one illegible letter   * several   ? doubtful   s son of   d daughter of   w wife of
  """

pub fn write(notebook: Notebook) -> Text {
  survey = Survey(notebook)
  families = survey.families.filter(it => it.members.size > 1)
  rejected = notebook.decisions().filter(it => it.verdict == :rejected)
  [
    "{notebook.parish}\n\n{key_to_signs}\n",
    section("TRANSCRIPT", transcript_lines(notebook.transcript, survey.records)),
    section("FAMILIES", families.map(it => family_text(it, survey))),
    section("REJECTED MATCHES", rejected.map(it => "{number(it.entry)} with {number(it.anchor)}")),
    section("GAPS", survey.rechecks.map(it => gap_text(it, survey))),
    section("FRUITLESS SEARCHES", survey.searches.map(search_text)),
  ].join("\n")
}

pub fn file_name(notebook: Notebook) -> Text {
  words = notebook.parish.lower_ascii().split_in(ascii_set(` ,.'"/\:*?<>|`)).map(it => "{it}")
  "{(words + ["transcript"]).filter(word => not word.is_empty()).join("-")}.txt"
}

fn section(title: Str, lines: [Text]) -> Text {
  body = if lines.is_empty() { "None." } else { lines.join("\n") }
  "{title}\n{"-".repeat(title.size)}\n{body}\n"
}

fn transcript_lines(transcript: Transcript, all: [Record]) -> List<Text> {
  transcript.book_order().map(id => entry_text(transcript.entries[id], all[id]))
}

fn entry_text(entry: Entry, record: Record) -> Text {
  place = entry.wording.place
  var text = "[{number(record.id)}, {place.reference()}, {place.year} {place.kind.name}] {entry.wording.text}"
  if entry.is_struck {
    text.add("\n    struck out")
  } else if record.people is not none {
    text.add("\n    read as: {record.sentence()}")
  }

  for was in entry.past() { text.add("\n    {was}") }

  text
}

fn family_text(family: Family, survey: Survey) -> Text {
  var text = family.title()
  for id in family.members.sorted_by(id => survey.records[id].date.middle()) {
    record = survey.records[id]
    doubt = if survey.unconfirmed.has(id) { " (suggested, not accepted)" } else { "" }
    text.add("\n    {record.sentence()} [{number(id)}, {record.place.reference()}]{doubt}")
  }

  text
}

fn gap_text(it: Recheck, survey: Survey) -> Text {
  outcome = match it.status() {
    :open => "Recheck {references(it.open)}."
    :not_transcribed => "Those years aren't all transcribed yet."
    :exhausted => "All of {references(it.pages)} has been searched twice."
  }

  "{it.gap.sought()}\n    {survey.grounds(it)} {outcome}"
}

fn search_text(search: Search) -> Text {
  if search.is_struck { "{search.summary()}\n    struck out" } else { search.summary() }
}
