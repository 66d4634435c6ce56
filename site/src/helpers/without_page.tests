// Plays and checks rooms by calling the rules directly.
import ../blueprint { Blueprint }
import ../checking { Check, Verdict }
import ../plans { Move }
import ../room { Room, Step }
import ../route
import ../things { Direction }

// Takes a step for each letter, as in "rrd" for right, right and down. Returns the last one.
pub fn walk(edit room: Room, letters: Str) -> ignorable Step {
  var last = Step.walked
  for letter in letters.bytes { last = room.step(direction_of(letter)) }
  last
}

pub fn direction_of(letter: u8) -> Direction {
  Direction.all.first_where(way => way.name[0] == letter) else panic("no such way")
}

// Plays a move with real steps, so that a plan can't pass by jumping a wall.
pub fn play_move(edit room: Room, move: Move) {
  for direction in route.find(room, move.from) else panic("the square can't be reached") {
    expect room.step(direction) == :walked
  }

  match move.deed {
    :step(direction) => expect room.step(direction) is not :blocked(_)
    :cast(spell) => room.cast(spell)
    :leave => {}
  }
}

// Runs a check to its end.
pub fn verdict_on(drawn: Blueprint, limit: Int = checking.max_positions) -> Verdict {
  var check = Check(drawn, limit: limit)
  check.advance(1_000_000) else panic("a check always ends")
}
