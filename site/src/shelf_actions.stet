// Changes "My rooms", and keeps the room that's in play in step with it.
import widgets/dialog
import ./game
import ./made { Design, MadeRoom }
import ./progress
import ./shelf_storage

// Returns what to tell the player.
pub fn save(id: Str, room: MadeRoom) -> Text {
  before = copy shelf_storage.shelf
  if not shelf_storage.save(id, room) { return "This browser couldn't store the room." }

  match before.saving(id, room.blueprint()) {
    :replaces(i) if game.is_in(before.entries[i].design.blueprint) => game.enter(:made(room))
    else => game.follow_renaming(room)
  }

  match before.saving(id, room.blueprint()) {
    :adds => "It's saved under My rooms."
    :replaces(_) => "It's saved under My rooms, in place of the old layout."
    :renames(_) => "This layout is already under My rooms, and is listed with this title."
  }
}

pub action ask_to_delete(design: Design) {
  skip if running

  is_sure = await dialog.confirm(
    "Delete “{design.title}”?",
    detail: "The room and its stars will be gone for good.",
    accept: "Delete",
    is_destructive: true,
  )

  if not is_sure { return }
  shelf_storage.delete(design.blueprint)
  if game.is_in(design.blueprint) { game.enter(:journey(progress.last_room())) }
}
