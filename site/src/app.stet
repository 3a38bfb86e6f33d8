import ./views/entry_line { EntryLine }
import ./views/transcript_table { TranscriptTable }

view Page() {
  <main style.height="100dvh">
    <section class="column" aria-label="Transcription"><TranscriptTable/><EntryLine/></section>
  </main>
}
