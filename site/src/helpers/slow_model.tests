// The plain search that the solver is compared with. It must never share the solver's code.
import ../checking { Passed }
import ../room { Room }
import ../spells { Spell }
import ../things { Direction, Square, Thing }
import ../words { Rhyme }
import ./without_page { play_move }

// The fewest spells in all with which the room can be left, found the slow and obvious way: by
// trying every step and every spell, from every square.
pub fn model_spells_needed(start: Room) -> Int? {
  var queue = Deque<Room>(), seen = Set<(List<Thing>, Square)>()
  queue.push_back(start)
  while queue.pop_front() is some(room) {
    if seen.has((room.things, room.traveler)) or room.status() is :in_trouble(_) { continue }
    if room.status() == :escaped { return room.spells.size }
    seen.add((room.things, room.traveler))
    for direction in Direction.all {
      var next = copy room
      _ = next.step(direction)
      queue.push_front(next)
    }

    for thing in room.things {
      for to in Rhyme.all {
        var next = copy room
        next.cast(Spell { from: thing.noun.rhyme, to }) catch _ { continue }
        queue.push_back(next)
      }
    }
  }

  none
}

// The way out can be played in the spells shown, and they're only called a par if they're the
// fewest.
pub fn expect_to_be_fair(passed: Passed) {
  var room = Room(passed.blueprint.layout())
  if passed.target.is_par { expect model_spells_needed(room) == passed.target.spells }
  for move in passed.way_out { play_move(edit room, move) }
  expect room.status() == :escaped and room.spells.size == passed.target.spells
}
