// Finds the steps to a square that someone has pointed at.
import ./room { Room }
import ./things { Direction, Square }

// A route never pushes anything, and only rows when the square can't be reached on foot.
pub fn find(room: Room, goal: Square) -> List<Direction>? {
  if shortest(room, goal, may_row: false) is some(steps) { return steps }
  shortest(room, goal, may_row: true)
}

fn shortest(start: Room, goal: Square, may_row: Bool = false) -> List<Direction>? {
  var queue = Deque<(Room, List<Direction>)>(), seen = Set.of([start.traveler])
  queue.push_back((start, []))
  while queue.pop_front() is some((room, steps)) {
    if room.traveler == goal { return steps }

    // Walking through the door would end the room on the way.
    if room.status() != :playing { continue }
    for direction in Direction.all {
      var next = copy room
      step = next.step(direction)
      is_allowed = step == :walked or (may_row and step == :rowed)
      if is_allowed and not seen.has(next.traveler) {
        seen.add(next.traveler)
        queue.push_back((next, steps + [direction]))
      }
    }
  }

  none
}
