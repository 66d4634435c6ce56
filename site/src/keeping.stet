// Changes "My rooms", and keeps the room that's in play in step with it.
import ./game
import ./made { MadeRoom }
import ./my_rooms

// Returns what to tell the player.
pub fn save(id: Str, room: MadeRoom) -> Text {
  before = copy my_rooms.shelf
  if not my_rooms.save(id, room) { return "This browser couldn't store the room." }

  match before.saving(id, room.blueprint()) {
    :replaces(i) if game.is_in(before.entries[i].design.blueprint) => game.enter(:made(room))
    else => game.follow_renaming(room)
  }

  match before.saving(id, room.blueprint()) {
    :adds => "It's saved under My rooms."
    :replaces(_) => "It's saved under My rooms, in place of the old layout."
    :renames(_) => "This layout is already under My rooms, and is listed with this title."
  }
}
