import browser
import widgets/dialog
import ../rules/report
import ../state/store

pub view ExportDialog(on.close) {
  live text = report.write(store.open)
  var outcome = ""

  fn download() {
    name = report.file_name(store.open)
    Files.download(File([@text], name))
    @outcome = "Downloading {name}."
  }

  action copy_text() {
    skip if running

    @outcome = if await Clipboard.write(@text) {
      "Copied."
    } else {
      "This browser wouldn't copy it."
    }
  }

  <dialog.Dialog aria-label="Export as text" class="roomy" on.close={on.close()}>
    <h2>"Export as text"</h2>
    <pre tabindex="0" role="group" aria-label="Exported text">{@text}</pre>
    <footer>
      <p role="status" class="muted">{@outcome}</p>
      <button class="primary" autofocus on.click={download()}>"Download"</button>
      <button on.click={copy_text()}>"Copy"</button>
      <button on.click={on.close()}>"Close"</button>
    </footer>
  </dialog.Dialog>
}
