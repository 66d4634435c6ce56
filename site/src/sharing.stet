// Hands the player a link to a made room.
import browser { window }
import icons { Icon }
import ./dialogs
import ./links
import ./made { MadeRoom }

var shared: MadeRoom? = none

pub fn share(room: MadeRoom) {
  @shared = room
  dialogs.open(:share)
}

pub view Share() {
  if @shared is some(room) { <Link room={room}/> }
}

view Link(room: MadeRoom) {
  var page_address = "{window.origin}{window.location.pathname}"
  var report = ""
  live link = "{@page_address}#{links.write(room.design())}"

  action copy_link() {
    skip if running

    is_copied = await Clipboard.write(@link)
    @report = if is_copied {
      "Copied."
    } else {
      "This browser wouldn't copy it, so select it above."
    }
  }

  <p>
    "This link holds the whole of “" <bdi>{room.title}</bdi> "”, "
    "whose {room.passed.target.name()} is {room.passed.target.spells}. "
    "Anyone who opens it can play the room and save it."
  </p>
  <textarea aria-label="Link" readonly value={@link}></textarea>
  <div class="row">
    <button class="primary" autofocus on.click={copy_link()}>
      <Icon name={icons.clipboard_copy}/>"Copy the link"
    </button>
    <span aria-live="polite">{@report}</span>
  </div>
}
