// Says what Enter will do with a line, before it's pressed.
import ./heading { Heading, heading_of }
import ./notebook { Notebook }
import ./records { Record }
import ./refusal { Refusal }
import ./scope
import ./survey { Survey }
import ./transcript { Entry, Wording }
import ./typing

// `position` is where the line would be filed.
pub data Preview { position: Heading, message: Text, is_warning: Bool = false }

pub fn of(notebook: Notebook, survey: Survey, text: Str, correcting: Size?) -> Preview {
  all = survey.records
  position = if correcting is some(id) { heading_of(all[id].place) } else { notebook.position }
  change = typing.interpret(notebook, text, correcting) catch refusal {
    is_unplaced = refusal == :blank and position.volume is none
    message = if is_unplaced { Refusal.no_volume.advice } else { refusal.advice }
    return Preview { position, message, is_warning: refusal != :blank }
  }

  match change {
    :add(_, place) => of_entry(notebook, all, all.size, Wording { text, place })
    :correct(id, _, place) => of_entry(notebook, all, id, Wording { text, place })
    :move(it) => Preview {
      position,
      message: it.sentence("Enter moves", notebook.transcript.count_moving(it)),
    }
    :turn_to(next) => Preview { position: next, message: "Enter turns to here." }
    :mark(:searched([search])) => {
      whom = scope.of(search, survey.families).sentence(survey.families)
      Preview { position, message: "Nothing found on {search.summary().trim_suffix(".")}. {whom}" }
    }
    else => panic("no line makes this change")
  }
}

pub fn of_selected(notebook: Notebook, record: Record) -> Preview {
  position = notebook.position
  problem = record.problem else return Preview { position, message: "{record.sentence()}." }
  Preview { position, message: "This is kept, but not matched. {problem.advice}", is_warning: true }
}

fn of_entry(notebook: Notebook, all: [Record], id: Size, take wording: Wording) -> Preview {
  position = heading_of(wording.place)
  above = notebook.transcript.entry_above(id, wording.place)
  record = records.read(Entry { wording, above }, all[..id])
  if record.problem is some(problem) {
    Preview {
      position,
      message: "So far, this would be kept but not matched. {problem.advice}",
      // Every line lacks its names while it's being typed, so that's no cause for alarm.
      is_warning: problem is not :no_names | :no_surname,
    }
  } else if all.first_where(other => is_repeat(record, other)) is some(other) {
    message = "{record.sentence()}. That's the same as {records.number(other.id)}."
    Preview { position, message, is_warning: true }
  } else {
    Preview { position, message: "{record.sentence()}." }
  }
}

// It's easy to copy an entry again while rechecking its page.
fn is_repeat(record: Record, other: Record) -> Bool {
  other.id != record.id
    and not other.is_struck
    and other.date == record.date
    and other.sentence() == record.sentence()
}
