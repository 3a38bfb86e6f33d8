import icons { Icon }
import ./key_button { KeyButton }

pub view TopBar() {
  <header class="top-bar">
    <h1><Icon name={icons.feather}/>"Parish Register Rapid Entry"</h1>
    <div class="tools">
      <KeyButton command={:undo} label="Undo" class="ghost"/>
      <KeyButton command={:export_text} label="Export" class="ghost"/>
    </div>
  </header>
}
