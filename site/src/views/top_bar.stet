import icons { Icon }
import ../state/store
import ./countdown { Countdown }
import ./key_button { KeyButton }

pub view TopBar() {
  <header class="top-bar">
    <h1><Icon name={icons.feather}/><span>"Parish Register Rapid Entry"</span></h1>
    <div class="parish">
      <span class="name">{store.open.parish}</span>
      if store.is_sample { <span class="badge">"sample"</span> }
      <KeyButton
        command={:parishes}
        label={if store.parishes.size == 1 { "Start your own" } else { "Parishes" }}
        class="ghost"
      />
    </div>
    <Countdown/>
    <div class="tools">
      <KeyButton command={:undo} label="Undo decision" class="ghost"/>
      <KeyButton command={:export_text} label="Export" class="ghost"/>
      <KeyButton command={:help} label="Help" class="ghost"/>
    </div>
  </header>
}
