// Checks a room that was written down, before anything is done with it.
import router
import widgets/dialog
import ./checking { Check }
import ./dialogs
import ./game
import ./links
import ./made { Design, MadeRoom }
import ./narration
import ./pacing
import ./screens
import ./sharing
import ./shelf_storage

// To resume a room is to enter it without leaving the Workshop, if that's what is showing.
pub type Request = play(Design) | resume(Design) | share(Design) | follow_link(fragment: Text)

type Stage = checking(title: Text) | refused(why: Text)

var stage: Stage? = none

// As the page loads, a link waits for the last room to be resumed, so a bad one changes nothing.
pub action open(request: Request) {
  queue if running

  design = match request {
    :play(design) | :resume(design) | :share(design) => design
    :follow_link(fragment) => links.read(fragment) catch bad {
      @stage = :refused(narration.bad_link(bad))
      return
    }
  }

  @stage = :checking(design.title)
  var check = Check(design.blueprint)
  match await pacing.until_answered(() => check.advance(1)) {
    :refused(flaw) => @stage = :refused("“{design.title}” fails the check. {narration.flaw(flaw)}")
    :passed(passed) => grant(request, MadeRoom { title: design.title, passed })
  }
}

fn grant(request: Request, room: MadeRoom) {
  @stage = none
  shelf_storage.update_target(room.passed)
  if request is :share(_) { return sharing.share(room) }

  game.enter(:made(room))
  if request is :resume(_) { return }

  dialogs.close()
  screens.show_game()
  clear_link()
}

task resume_last_room { open(:resume(shelf_storage.last_room else return)) }

task follow_links {
  restart on router.fragment()

  if links.is_link(router.fragment()) { open(:follow_link(router.fragment())) }
}

// Otherwise a reload would open the link again, whichever room the player had gone on to.
fn clear_link() {
  if links.is_link(router.fragment()) { router.replace("/") }
}

fn dismiss() {
  open.stop()
  @stage = none
  clear_link()

  // A made room that wasn't resumed is no longer the one that the player is in.
  if game.place is :journey(_) { shelf_storage.remember_room(none) }
}

pub view Opening() {
  match @stage {
    none => {}
    some(:checking(title)) => <dialog.AlertDialog
      class="checking"
      aria-label="Checking"
      on.close={dismiss()}
    >
      <h2>"Checking the room…"</h2>
      <p><span class="spinner" aria-hidden="true"></span>" " <bdi>{title}</bdi></p>
      <button on.click={dismiss()}>"Stop"</button>
    </dialog.AlertDialog>
    some(:refused(why)) => <dialog.AlertDialog
      aria-label="This room can't be opened"
      on.close={dismiss()}
    >
      <h2>"This room can't be opened"</h2>
      <p role="alert">{why}</p>
      <button class="primary" on.click={dismiss()}>"Close"</button>
    </dialog.AlertDialog>
  }
}
