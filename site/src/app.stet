import extra/panes { Pane, Panes }
import widgets/shortcuts
import widgets/tooltips
import ./state/commands
import ./state/store
import ./views/entry_line { EntryLine }
import ./views/export_dialog { ExportDialog }
import ./views/families { Families }
import ./views/help_dialog { HelpDialog }
import ./views/parish_dialog { ParishDialog }
import ./views/practice_slip { PracticeSlip }
import ./views/rechecks { Rechecks }
import ./views/surnames_dialog { SurnamesDialog }
import ./views/top_bar { TopBar }
import ./views/transcript_table { TranscriptTable }

const layout = [
  Pane { label: "Transcription", least: 380 },
  Pane { label: "Families", least: 340 },
  Pane { label: "Recheck", size: 300, least: 280 },
]

// Below this width, the columns are stacked.
const wide_window = "(min-width: 1010px)"

view Page() {
  var is_wide = Window.matches_media(wide_window)

  task follow_width {
    loop {
      await Window.wait_for(["resize"])
      @is_wide = Window.matches_media(wide_window)
    }
  }

  <div class="desk" class.stacked={not @is_wide} on.keydown={commands.press(event)}>
    <TopBar/>
    <StorageWarning/>
    <main>
      if @is_wide {
        <Panes panes={layout}>
          view pane(index) { <Column index={index}/> }
        </Panes>
      } else {
        for index in 0..layout.size { <Column index={index}/> }
      }
    </main>
    <OpenSheet/>
    <tooltips.Tooltips/>
  </div>
}

view Column(index: Int) {
  <section class="column" aria-label={layout[index].label}>
    match index {
      0 => {
        <TranscriptTable/>
        <PracticeSlip/>
        <EntryLine/>
      }
      1 => <Families/>
      else => <Rechecks/>
    }
  </section>
}

view StorageWarning() {
  if store.has_save_failed {
    <p class="alert danger" role="alert">
      "This browser hasn't saved your latest work. Export it before you close the page."
    </p>
  } else if store.is_unreadable {
    <p class="alert danger" role="alert">
      "The work that was saved here can't be read, so this is the sample. It hasn't been erased."
    </p>
  }
}

view OpenSheet() {
  sheet = commands.sheet else return

  match sheet {
    :export_text => <ExportDialog on.close={commands.close_sheet()}/>
    :parishes => <ParishDialog on.close={commands.close_sheet()}/>
    :surnames => <SurnamesDialog on.close={commands.close_sheet()}/>
    :help => <HelpDialog on.close={commands.close_sheet()}/>
    :palette => {
      <shortcuts.Palette
        commands={commands.listed}
        on.run={commands.run(value)}
        on.close={commands.close_sheet()}
      />
    }
  }
}
