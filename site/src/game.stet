// The room that's being played, and what the player can do in it.
import ./levels
import ./things { Direction }

pub var level_index = 0
pub live level = levels.all[@level_index]

pub var room = levels.all[0].room()
pub live status = @room.status()

pub fn step(direction: Direction) {
  if @status != :playing { return }
  _ = @room.step(direction)
}
