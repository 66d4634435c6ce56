import ./helpers/random_rooms { stray }
import ./helpers/samples { room_of }
import ./layout
import ./levels
import ./room { Step }
import ./things { Thing }

fn route_to(x: Int, y: Int, rows: [Str]) -> Text? {
  (try find(room_of(rows), Square { x, y })).map(direction => "{direction.name[..1]}").join("")
}

test "a route goes around a hat, and never pushes it" {
  expect route_to(2, 0, ["@ hat . .", ". . ."]) == "drru"
  expect route_to(2, 0, ["@ hat . ."]) is none
}

test "a route rows across water, but leaves the boat alone if there's a way by land" {
  expect route_to(3, 0, ["@ ~boat ~ ."]) == "rrr"
  expect route_to(3, 0, ["@ ~boat ~ .", ". . . ."]) is some("rdrru" | "drrru")
}

test "a route doesn't pass through the door" {
  expect route_to(2, 0, ["@ door ."]) is none
  expect route_to(1, 0, ["@ door ."]) == "r"
}

// Every square that such steps can reach. Unlike `find`, it tries each place that a boat can be
// left.
fn reachable(start: Room, allowed: [Step]) -> Set<Square> {
  var pending: List<Room> = [start], seen = Set<(List<Thing>, Square)>()
  while pending.pop() is some(room) {
    if seen.has((room.things, room.traveler)) { continue }
    seen.add((room.things, room.traveler))
    if room.status() != :playing { continue }
    for direction in Direction.all {
      var next = copy room
      if allowed.has(next.step(direction)) { pending.push(next) }
    }
  }

  Set.of(seen.keys().map(state => state.1))
}

test "in every room, a route leads to just the squares that walking and rowing can reach" {
  set_time_limit(120s)
  for level in levels.all {
    for changes in 0..=4 {
      start = stray(level.room(), u32(changes), changes).room
      (on_foot, by_boat) = (reachable(start, [:walked]), reachable(start, [:walked, :rowed]))
      for goal in layout.squares {
        found = find(start, goal)
        expect (found is not none) == by_boat.has(goal)
        steps = found else continue

        var room = copy start
        for direction in steps {
          expect room.status() == :playing
          step = room.step(direction)
          expect step == :walked or (step == :rowed and not on_foot.has(goal))
        }

        expect room.traveler == goal
      }
    }
  }
}
