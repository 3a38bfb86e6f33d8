// The notebooks that are saved in the browser, and which one this tab has open.
import router
import storage
import ../rules/lapses { Lapse }
import ../rules/notebook { Change }
import ../rules/sample
import ../rules/shelf { Shelf }
import ../rules/survey { Survey }

// The :unsent area outlasts a crash, which matters for work that took a day's travel.
live saved = storage.slot("shelf", Shelf(sample.notebook()), area: :unsent, shows_notice: false)

pub live has_save_failed = @saved.has_failed
pub live is_unreadable = @saved.is_unreadable

task guard_unsaved_work {
  run while @has_save_failed

  await router.ask_before_leaving("Your latest work isn't saved. Leave without it?")
}

// A new tab starts at the parish that was opened last, and from then on keeps to its own.
live last_opened = storage.slot("last-parish", 0)
live opened_here = storage.slot<Int?>("parish", none, area: :tab)

task keep_to_own_parish {
  if @opened_here.value is none { @opened_here.set(@last_opened.value) }
}

live notebooks = @saved.value.notebooks

pub live parishes = @notebooks.map(it => it.parish)

// If the saved notebooks have been cleared, only the sample is left.
pub live index: Size = match @opened_here.value else @last_opened.value {
  at if 0 <= at < @notebooks.size => at
  else => 0
}

pub live is_sample = @index == 0
pub live open = @notebooks[@index]
pub live entries = @open.transcript.entries
pub live survey = Survey(@open)

// An id that a tab is holding can outlive its entry, if the browser's storage is cleared.
pub fn existing(id: Size?) -> Size? {
  if (try id) < @entries.size { id } else { none }
}

// Returns the acceptances that the change has ended.
pub fn apply(change: Change) -> ignorable List<Lapse> {
  at = @index
  @saved.change(it => it.apply(at, change))
}

pub fn open_parish(at: Int) {
  @opened_here.set(at)
  @last_opened.set(at)
}

pub fn add_parish(name: Str) -> Size { @saved.change(it => it.start_parish(name)) }
