// A button that shows a trip's invitation link.
import browser
import icons { Icon }
import widgets/dialog
import widgets/toasts
import ../../src/joining

pub view InviteButton(trip_id: Str, label: Str, ...button) {
  var is_open = false

  <button on.click={@is_open = true} ...><Icon name={icons.user_plus}/>{label}</button>
  if @is_open {
    <dialog.Dialog aria-label="Share this trip" on.close={@is_open = false}>
      <div class="stack">
        <h2>"Share this trip"</h2>
        <p>
          "Anyone with this link can see the costs and join. If people are waiting to be replaced, each newcomer needs the organizer's approval, and releases the first of them."
        </p>
        <InviteLink trip_id={trip_id}/>
        <div class="row"><button class="end" on.click={@is_open = false}>"Done"</button></div>
      </div>
    </dialog.Dialog>
  }
}

pub view InviteLink(trip_id: Str) {
  live code = Server.joining.link_code(trip_id)
  var origin = ""
  live link = if @code is some(code) { "{@origin}/join/{trip_id}/{code}" } else { "" }

  // This is in a task since the server, which draws the first screen, has no window.
  task find_origin { @origin = window.origin }

  fn copy_link() {
    if await Clipboard.write(@link) {
      toasts.show("Link copied", kind: :success)
    } else {
      toasts.show(
        "Your browser wouldn't copy it. Select the link and copy it by hand.",
        kind: :warning,
      )
    }
  }

  <div class="invite-link">
    <input aria-label="Invitation link" value={@link} readonly/>
    <button class="primary" disabled={@code is none} on.click={await copy_link()}>"Copy"</button>
  </div>
}
