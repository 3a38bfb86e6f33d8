// What each entry is taken to mean. Records are worked out from the transcript and never saved.
import ./dates { Date }
import ./line
import ./people { People, Problem }
import ./place { Place }
import ./transcript { Entry, Transcript }

// A record has people, or else the problem that kept them from being read.
pub data Record {
  key id: Size,
  place: Place,
  date: Date,
  people: People? = none,
  problem: Problem? = none,
  above: Size?,
  is_struck: Bool,
}

// Entries are numbered from 1 wherever a person sees them.
pub fn number(id: Size) -> Text { "no. {id + 1}" }

pub fn read_all(transcript: Transcript) -> List<Record> {
  claim result.size == transcript.entries.size
  claim every id, record in result {
    record.id == id
      and record.place == transcript.entries[id].wording.place
      and record.is_struck == transcript.entries[id].is_struck
  }

  var records = List<Record>()
  for entry in transcript.entries { records.push(read(entry, records)) }
  records
}

// The same as read_all(now), after a correction or a move. `before` has the records of `was`, and
// only those that could have changed are read again.
pub fn reread(was: Transcript, before: [Record], now: Transcript) -> List<Record> {
  var records = List<Record>(), disturbed = Set<Size>()
  for id, entry in now.entries {
    if entry != was.entries[id] or (entry.above is some(above) and disturbed.has(above)) {
      records.push(read(entry, records))
      if records[id] != before[id] or records[id].people is none { disturbed.add(id) }
    } else {
      records.push(before[id])
    }
  }

  records
}

// Reads the entry that was typed after those in `earlier`.
pub fn read(entry: Entry, earlier: [Record]) -> Record {
  claim result.id == earlier.size and result.place == entry.wording.place
  claim result.is_struck == entry.is_struck

  // If it's left out of the families for its names, there's a reason to show her.
  claim (result.people is none) == (result.problem is not none)

  parts = line.split(entry.wording.text)
  place = entry.wording.place
  dated =
    nearest_above(entry.above, earlier, it => it.people is not none or it.date.month is not none)
  above = nearest_above(entry.above, earlier, it => it.problem != :no_names)
  record = Record {
    id: earlier.size,
    place,
    date: dates.resolve(parts.date, place.year, dated?.date),
    above: entry.above,
    is_struck: entry.is_struck,
  }

  found = people.read(parts.words, place.kind, above?.people) catch problem {
    return Record { ..record, problem }
  }

  Record { ..record, people: found }
}

// A ditto looks past a remark such as ", foot of page torn".
fn nearest_above(first: Size?, records: [Record], suits: fn(Record) -> Bool) -> read Record? {
  var next = first, limit = records.size
  while next is some(id) and id < limit {
    if suits(records[id]) { return records[id] }
    (next, limit) = (records[id].above, id)
  }

  none
}

pub fn Record.sentence(self) -> Text {
  "{@people?.sentence() else "Someone"}, {@place.kind.verb} {@date.label()}"
}
