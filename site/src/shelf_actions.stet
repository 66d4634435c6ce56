// Save, Edit and Delete for "My rooms". They keep the room that's in play in step with the shelf.
import widgets/dialog
import ./dialogs
import ./drafting
import ./game
import ./made { Design, MadeRoom }
import ./progress
import ./screens
import ./shelf_storage

// Returns what to tell the player.
pub fn save(id: Str, room: MadeRoom) -> Text {
  before = copy shelf_storage.shelf
  if not shelf_storage.save(id, room) { return "This browser couldn't store the room." }

  game.follow_renaming(room)
  match before.saving(id, room.blueprint()) {
    :adds => "It's saved under My rooms."
    :renames(_) => "This layout is already under My rooms, and is listed with this title."
    :replaces(i) => {
      if game.is_in(before.entries[i].design.blueprint) { game.enter(:made(room)) }
      "It's saved under My rooms, in place of the old layout."
    }
  }
}

pub action ask_to_edit(id: Text) {
  skip if running

  if drafting.has_unsaved_squares() {
    is_sure = await dialog.confirm(
      "Replace your draft?",
      detail: "The draft in the Workshop isn't saved. Undo can bring it back, until you reload.",
      accept: "Replace",
      is_destructive: true,
    )

    if not is_sure { return }
  }

  // Another tab may have changed the room meanwhile.
  entry = shelf_storage.shelf.entries.first_where(it => it.id == id) else return
  drafting.start_editing(entry)
  screens.show_workshop()
  dialogs.close()
}

pub action ask_to_delete(design: Design) {
  skip if running

  is_sure = await dialog.confirm(
    "Delete “{design.title}”?",
    detail: "The room and its stars will be gone for good.",
    accept: "Delete",
    is_destructive: true,
  )

  if not is_sure { return }
  shelf_storage.delete(design.blueprint)
  if game.is_in(design.blueprint) { game.enter(:journey(progress.last_room())) }
}
