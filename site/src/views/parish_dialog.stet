import widgets/dialog
import ../state/desk
import ../state/store

pub view ParishDialog(on.close) {
  var name = ""

  fn open(at: Size) {
    desk.open_parish(at)
    on.close()
  }

  <dialog.Dialog aria-label="Parishes" on.close={on.close()}>
    <div class="stack">
      <h2>"Parishes"</h2>
      <form on.submit={if not @name.is_blank() { open(store.add_parish(@name.trim())) }}>
        <label>
          "Name of a new parish"
          <input autofocus autocomplete="off" value={edit @name}/>
        </label>
        <footer>
          <button class="primary" disabled={@name.is_blank()}>"Start an empty transcript"</button>
          <button type="button" on.click={on.close()}>"Close"</button>
        </footer>
      </form>
      <p class="muted">"Or open one that's kept in this browser:"</p>
      <div class="row">
        for at, parish in store.parishes key at {
          <button aria-current={at == store.index} on.click={open(at)}>
            if at == 0 { "{parish} (sample)" } else { {parish} }
          </button>
        }
      </div>
    </div>
  </dialog.Dialog>
}
