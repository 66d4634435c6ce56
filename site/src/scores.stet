// The fewest spells with which the player has left each room.
import json { Json }
import ./levels { Level }

// The keys are the rooms' titles.
pub data Scores { best: Map<Text, Size> = Map() }
pub Scores is Json

pub fn Scores.record(edit self, title: Str, spells: Size) {
  claim @best.get(title) == min(spells, (old @best).get(title) else spells)

  // Playing a room never loses or worsens a score, for that room or another.
  claim every room, before in old @best { @best.get(room) is some(now) and now <= before }

  @best[title] = min(spells, @best.get(title) else spells)
}

pub const max_stars = 3

pub fn stars(spells: Int, par: Int) -> Int {
  if spells <= par { 3 } else if spells - 1 == par { 2 } else { 1 }
}

pub fn Scores.stars_for(self, level: Level) -> Int {
  stars(@best.get(level.title) else return 0, level.par)
}

// The first room after `current` that hasn't been solved, going around to the start if need be.
pub fn Scores.next_unsolved(self, rooms: [Level], current: Int) -> Int? {
  for offset in 1..=rooms.size {
    index = (current + offset) % rooms.size
    if not @best.has(rooms[index].title) { return index }
  }

  none
}
