import ./helpers/random_rooms { stray }
import ./helpers/samples { room_of }
import ./helpers/slow_model { model_spells_needed }
import ./levels
import ./search { Search, positions_needed }
import ./things { Square }
import ./words { Noun }

fn solve(room: Room) -> Answer? {
  var solver = Solver(room)
  solver.advance(1_000_000)
}

fn spells_needed(room: Room) -> Int? {
  :solved(moves) = try solve(room) else return none
  moves.count(move => move.deed is :cast(_))
}

test "the solver needs as few spells as a search of every step does" (
  a: Noun,
  b: Noun,
  is_wet: Bool,
) {
  gap = if is_wet { "~" } else { "." }
  room = room_of(["@ . {a.name} {gap} {b.name} door"])
  expect spells_needed(room) == model_spells_needed(room)
}

test "a search of every step and spell agrees with each room's par" {
  set_time_limit(120s)
  for level in levels.all {
    expect (level.title, model_spells_needed(level.room())) == (level.title, some(level.par))
  }
}

test "the solver agrees with a search of every step in each room after the player has strayed" {
  set_time_limit(300s)
  var solved = 0, hopeless = 0
  for level in levels.all {
    for changes in 1..=4 {
      room = stray(level.room(), u32(changes), changes).room
      total = spells_needed(room).map(more => room.spells.size + more)
      expect (level.title, changes, total) == (level.title, changes, model_spells_needed(room))
      if total is none { hopeless += 1 } else { solved += 1 }
    }
  }

  // The detours have to try both answers.
  expect solved >= 30 and hopeless >= 15
}

test "a plan says where to stand and what to do" {
  plan = Answer.solved([
    Move { from: Square { x: 1, y: 0 }, deed: :step(:right) },
    Move { from: Square { x: 2, y: 1 }, deed: :leave },
  ])

  expect solve(room_of(["@ . hat .", "# # door #"])) == plan
}

test "an open door takes no spells, and a walled one is hopeless" {
  expect spells_needed(room_of(["@ . door"])) == 0
  expect solve(room_of(["@ # door"])) == Answer.hopeless
}

test "a search that's cut short gives no answer, and can go on" {
  var solver = Solver(room_of(["@ cat ~bat door"]))
  expect solver.advance(1) is none
  expect solver.advance(100) is some(:solved(_))
}

test "a way out that's found by the very last trial is given" {
  var solver = Solver(room_of(["@ hat .", "# door #"]))
  expect solver.advance(1) is some(:solved(_))
}

test "a search that reaches its limit gives up, and never calls the room hopeless" {
  room = room_of(["@ . . . # door", ". hat . . # #", ". . . ."])
  expect solve(room) == Answer.hopeless

  var solver = Solver(room, max_positions: 10)
  expect solver.advance(1_000_000) == Answer.too_tangled
  expect solver.advance(1) == Answer.too_tangled
}

// With the original nouns, the trial that finds this room's way out also finds its 83rd position.
test "a limit gives the full answer or none, however the work is split up" {
  room = levels.all[5].room()
  (max_positions, burst) = (each(1, 40, 82, 83, 84, 500), each(1, 7, 1000))
  var solver = Solver(room, max_positions: max_positions), answer: Answer? = none
  while answer is none { answer = solver.advance(burst) }
  expect answer == if max_positions >= 83 { solve(room) } else { some(Answer.too_tangled) }
}

// Room 2 needed a limit of 31, and needs more now that its gale can be pushed about as ghee.
test "a room over the limit is solved just when the original nouns solve it within the limit" {
  room = levels.all[1].room()
  expect positions_needed(room, :whole_book) > 40
  (max_positions, burst) = (each(30, 31), each(1, 7, 1000))
  var solver = Solver(room, max_positions: max_positions), answer: Answer? = none
  while answer is none { answer = solver.advance(burst) }
  expect answer == if max_positions == 31 { solve(room) } else { some(Answer.too_tangled) }
}

test "a way out that's no longer the shortest isn't said to be" {
  room = room_of([
    ". @    .    ~ ~ . . .",
    ". .    bale ~ ~ . . .",
    "~ ~    ~    ~ ~ # # .",
    "~ pail .    . . ~ # nail",
    "~ .    .    . ~ ~ # door",
  ])

  // It used to take four spells.
  expect positions_needed(room, :whole_book) > 170 and model_spells_needed(room) == 3
  var solver = Solver(room, max_positions: 150)
  some(:solved(plan)) = solver.advance(1_000_000) else panic("the old way out wasn't found")
  expect plans.spells_in(plan) == 4 and solver.fewest_possible <= 3
}

// Only a seer can open this gate.
test "a room isn't called hopeless just because the original nouns have no way out" {
  room = room_of(["@ . sole gate door"])
  expect spells_needed(room) == 2
  var solver = Solver(room)
  solver.search = Search(room, :original_nouns)
  expect solver.advance(1_000_000) == Answer.too_tangled
}
