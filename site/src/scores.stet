// The fewest spells with which the player has left each room.
import json { Json }
import ./levels { Level }

// The keys are the rooms' titles.
pub data Scores { best: Map<Text, Size> = Map() }
pub Scores is Json

pub fn Scores.record(edit self, title: Str, spells: Size) {
  claim @best.get(title) == min(spells, (old @best).get(title) else spells)

  // Playing a room never loses or worsens a score, for that room or another.
  claim every room, before in old @best { @best.get(room) is some(now) and now <= before }

  // No other room's score changes, so none appears for a room that was never played.
  claim every room: Text {
    if room != title { @best.get(room) == (old @best).get(room) }
  }

  @best[title] = min(spells, @best.get(title) else spells)
}

pub fn Scores.stars_for(self, level: Level) -> Int {
  claim (result == 0) == not @best.has(level.title)
  claim if @best.get(level.title) is some(spells) { result == level.target().stars_for(spells) }

  level.target().stars_for(@best.get(level.title) else return 0)
}

// The first room after `current` that hasn't been solved, going around to the start if need be.
pub fn Scores.next_unsolved(self, rooms: [Level], current: Int) -> Int? {
  require 0 <= current < rooms.size

  // The curse is lifted just when every room has a score.
  claim (result is none) == rooms.all(room => @best.has(room.title))
  claim if result is some(index) {
    0 <= index < rooms.size and not @best.has(rooms[index].title)
  }

  for offset in 1..=rooms.size {
    invariant every i, room in rooms {
      ahead = if i > current { i - current } else { i - current + rooms.size }
      if ahead < offset { @best.has(room.title) }
    }

    index = (current + offset) % rooms.size
    if not @best.has(rooms[index].title) { return index }
  }

  none
}
