// The buttons in a made hole's heading, and the links that they give out.
import widgets/dialog
import widgets/toasts
import ./activity
import ./address
import ./current
import ./editor
import ./game
import ./my_holes
import ./replay
import ./rules/link
import ./rules/made { MadeHole }

fn keep_a_copy(hole: MadeHole) {
  id = my_holes.add(hole) else return
  game.go_to(:playing(id))
  toasts.show("It's in My holes now.", kind: :success)
}

pub view MadeActions(hole: MadeHole) {
  var uncopied: Text? = none

  action copy_link() {
    skip if running

    text = address.link_to(link.code_for(hole) else return)
    if await Clipboard.write(text) {
      toasts.show("Copied.", kind: :success)
    } else {
      @uncopied = text
    }
  }

  <div class="made-actions">
    if current.open_hole is :visiting(_) {
      <button class="small" on.click={keep_a_copy(hole)}>"Keep a copy"</button>
    } else {
      <button class="small" class.primary={current.is_editing} on.click={editor.switch_mode()}>
        if current.is_editing { "Play" } else { "Edit" }
      </button>
    }
    if hole.par is not none {
      <button
        class="small"
        disabled={not replay.can_start}
        on.click={if activity.is_watching { activity.call_off() } else { replay.start() }}
      >
        if activity.is_watching { "Stop" } else { "Show me" }
      </button>
      <button class="small" on.click={copy_link()}>"Copy link"</button>
    }
  </div>
  if @uncopied is some(text) {
    <dialog.Dialog aria-label="Link" on.close={@uncopied = none}>
      <label>
        "This browser wouldn't copy the link, so here it is." <input readonly value={text}/>
      </label>
      <footer class="row">
        <button class="primary end" on.click={@uncopied = none}>"Close"</button>
      </footer>
    </dialog.Dialog>
  }
}
