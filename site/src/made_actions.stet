// The buttons in a made hole's heading.
import ./current
import ./editor

pub view MadeActions() {
  <div class="made-actions">
    <button class="small" class.primary={current.is_editing} on.click={editor.switch_mode()}>
      if current.is_editing { "Play" } else { "Edit" }
    </button>
  </div>
}
