// The notebooks that are saved in the browser, and which one this tab has open.
import storage
import ../rules/notebook { Change }
import ../rules/sample
import ../rules/shelf { Shelf }
import ../rules/survey { Survey }

// The :unsent area outlasts a crash, which matters for work that took a day's travel.
live saved = storage.slot("shelf", Shelf(sample.notebook()), area: :unsent)

pub live open = @saved.value.notebooks[0]
pub live entries = @open.transcript.entries
pub live survey = Survey(@open)

pub fn apply(change: Change) { @saved.change(it => it.apply(0, change)) }
