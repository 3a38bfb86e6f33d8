import widgets/dialog
import ../state/lists
import ../state/store

pub view SurnamesDialog(on.close) {
  var text = store.open.surnames.join(", ")

  fn submit() {
    lists.narrow(@text)
    on.close()
  }

  <dialog.Dialog aria-label="My surnames" on.close={on.close()}>
    <div class="stack">
      <h2>"My surnames"</h2>
      <form on.submit={submit()}>
        <label>
          "Surnames"
          <input
            id="surnames"
            autofocus
            autocomplete="off"
            spellcheck="false"
            value={edit @text}
            on.mount={Window.place_caret("surnames", @text)}
          />
          <small>"Put spaces or commas between them. With none, every gap is shown."</small>
        </label>
        <footer>
          <button class="primary">"Show their gaps"</button>
          <button type="button" on.click={on.close()}>"Cancel"</button>
        </footer>
      </form>
    </div>
  </dialog.Dialog>
}
