import widgets/shortcuts
import ../state/commands { Command }

// A button that shows its key. Clicking it leaves the cursor where it was.
pub view KeyButton(command: Command, label: Str, ...button) {
  <button
    type="button"
    class="small"
    aria-label={label}
    on.mousedown={event.prevent_default()}
    on.click={commands.run(command)}
    ...
  >
    {label}
    <span class="keys wide-only"><shortcuts.KeyCaps keys={command.keys}/></span>
  </button>
}
