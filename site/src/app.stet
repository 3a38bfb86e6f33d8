import extra/panes { Pane, Panes }
import widgets/tooltips
import ./state/commands
import ./views/entry_line { EntryLine }
import ./views/families { Families }
import ./views/transcript_table { TranscriptTable }

const layout = [Pane { label: "Transcription", least: 380 }, Pane { label: "Families", least: 340 }]

view Page() {
  <div class="desk" on.keydown={commands.press(event)}>
    <main>
      <Panes panes={layout} class="thirds">
        view pane(index) {
          <section class="column" aria-label={layout[index].label}>
            match index {
              0 => { <TranscriptTable/><EntryLine/> }
              else => <Families/>
            }
          </section>
        }
      </Panes>
    </main>
    <tooltips.Tooltips/>
  </div>
}
