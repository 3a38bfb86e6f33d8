import ./state/commands
import ./views/entry_line { EntryLine }
import ./views/transcript_table { TranscriptTable }

view Page() {
  <main style.height="100dvh" on.keydown={commands.press(event)}>
    <section class="column" aria-label="Transcription"><TranscriptTable/><EntryLine/></section>
  </main>
}
