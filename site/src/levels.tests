import ./physics
import ./solver { Search }

test "each room's par is the fewest spells that solve it" {
  for level in all {
    var search = Search(level.room())
    some(:solved(moves)) = search.advance(2000) else panic("no way out was found")
    expect (level.title, moves.count(move => move.deed is :cast(_))) == (level.title, level.par)
  }
}

test "each room starts at rest, with the traveler safe" {
  for level in all {
    room = level.room()
    expect room.status() == :playing
    expect physics.settle(room.terrain.value, room.things) == room.things
  }
}

test "no two rooms share a title" {
  expect Set.of(all.map(level => level.title)).size == all.size
}
