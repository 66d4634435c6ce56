import ./helpers/without_page { play_move }
import ./physics
import ./solver { Solver }

test "the solver's shortest way out of each room can be played, and takes exactly par" {
  for level in all {
    var room = level.room(), solver = Solver(level.room())
    some(:solved(moves)) = solver.advance(2000) else panic("no way out was found")
    for move in moves {
      expect room.status() is :playing or move.deed == :leave
      play_move(edit room, move)
    }

    expect (level.title, room.status(), room.spells.size) == (level.title, :escaped, level.par)
  }
}

test "someone who follows one hint after another gets out at par" {
  set_time_limit(120s)
  for level in all {
    var room = level.room()
    for _ in 0..40 {
      var solver = Solver(room)
      some(:solved(moves)) = solver.advance(2000) else panic("no way out was found")
      play_move(edit room, moves[0])
      if room.status() != :playing { break }
    }

    expect (level.title, room.status(), room.spells.size) == (level.title, :escaped, level.par)
  }
}

test "each room starts at rest, with the traveler safe" {
  for level in all {
    room = level.room()
    expect room.status() == :playing
    expect physics.settle(room.terrain.value, room.things) == room.things
  }
}

test "no two rooms share a title" {
  expect Set.of(all.map(level => level.title)).size == all.size
}
