// Checks a room that was written down, before anything is done with it.
import widgets/dialog
import ./checking { Check }
import ./game
import ./made { Design, MadeRoom }
import ./my_rooms
import ./narration
import ./pacing
import ./screens

// To resume a room is to enter it without leaving the Workshop, if that's what is showing.
pub type Purpose = play | resume

type Stage = checking(title: Text) | refused(why: Text)

var stage: Stage? = none

pub action open(design: Design, purpose: Purpose) {
  queue if running

  @stage = :checking(design.title)
  var check = Check(design.blueprint)
  match await pacing.until_answered(() => check.advance(1)) {
    :refused(flaw) => @stage = :refused("“{design.title}” fails the check. {narration.flaw(flaw)}")
    :passed(passed) => {
      @stage = none
      my_rooms.update_par(passed)
      game.enter(:made(MadeRoom { title: design.title, passed }))
      if purpose == :play { screens.show_game() }
    }
  }
}

task resume_last_room {
  open(my_rooms.last_room else return, :resume)
}

fn dismiss() {
  open.stop()
  @stage = none

  // A made room that wasn't resumed is no longer the one that the player is in.
  if game.place is :journey(_) { my_rooms.remember_room(none) }
}

pub view Opening() {
  match @stage {
    none => {}
    some(:checking(title)) => <dialog.AlertDialog class="checking" aria-label="Checking" on.close={dismiss()}>
      <h2>"Checking the room…"</h2>
      <p><span class="spinner" aria-hidden="true"></span>" " <bdi>{title}</bdi></p>
      <button on.click={dismiss()}>"Stop"</button>
    </dialog.AlertDialog>
    some(:refused(why)) => <dialog.AlertDialog aria-label="This room can't be opened" on.close={dismiss()}>
      <h2>"This room can't be opened"</h2>
      <p role="alert">{why}</p>
      <button class="primary" on.click={dismiss()}>"Close"</button>
    </dialog.AlertDialog>
  }
}
