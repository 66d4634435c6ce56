// Rooms and positions that are made by chance.
import random
import ../blueprint { Blueprint, Brush }
import ../room { Room }
import ../spells { Spell }
import ../things { Direction }
import ../words { Noun, Rhyme }
import ./samples { copy_of_room }

// One of the eighteen with a few squares changed, which often leaves it a puzzle.
pub fn altered_room(edit dice: random.Rng) -> Blueprint {
  var made = copy_of_room(1 + dice.below(18))
  for _ in 0..=dice.below(6) {
    brush: Brush = match dice.below(8) {
      0..=2 => :thing(Noun.all[dice.below(Noun.all.size)])
      3 => :ground(:wall)
      4 => :ground(:water)
      5 => :ground(:floor)
      6 => :traveler
      else => :eraser
    }

    made = made.painted(dice.below(40), brush) catch _ { continue }
  }

  made
}

// Where a player has got to, and the script for `play` that leads there.
pub data Detour { room: Room, script: Text }

// Wanders at random until that many spells, pushes or rows have changed the room. It leaves out any
// move that would end the game.
pub fn stray(start: Room, seed: u32, changes: Int) -> Detour {
  var room = start, script = "", dice = random.new(seed), made = 0
  for _ in 0..1000 {
    if made == changes { break }
    var next = copy room
    rhymes = room.rhymes()
    word = if dice.below(8) == 0 and not rhymes.is_empty() {
      (from, to) = (rhymes[dice.below(rhymes.size)], Rhyme.all[dice.below(Rhyme.all.size)])
      if from == to { continue }
      next.cast(Spell { from, to }) catch _ { continue }
      " {from.name}>{to.name} "
    } else {
      direction = Direction.all[dice.below(4)]
      if next.step(direction) is :blocked(_) { continue }
      "{direction.name[..1]}"
    }

    if next.status() != :playing { continue }
    if next.things != room.things { made += 1 }
    room = next
    script.add(word)
  }

  Detour { room, script }
}
