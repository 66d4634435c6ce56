import ./levels

test "a copy of each of the eighteen is that very room" {
  for level in levels.all { expect copy_of(level.layout()).layout() == level.layout() }
}

// What the brush leaves on a square that had `tile`.
fn outcome(tile: Tile, brush: Brush) -> Tile {
  var tiles = copy empty_floor.tiles
  index = if tile == :traveler { 16 } else { 9 }
  tiles[index] = tile
  Blueprint { tiles }.painted(index, brush).tiles[index]
}

test outcome {
  :floor, :ground(:wall)           => :wall
  :wall, :ground(:water)           => :water
  :water, :ground(:floor)          => :floor
  :floor, :thing(:cat)             => :on_floor(:cat)
  :water, :thing(:cat)             => :on_water(:cat)
  :on_water(:bat), :thing(:cat)    => :on_water(:cat)
  :on_floor(:cat), :ground(:water) => :on_water(:cat)
  :on_water(:cat), :ground(:floor) => :on_floor(:cat)
  :on_floor(:cat), :ground(:wall)  => :wall
  :on_water(:cat), :eraser         => :water
  :on_floor(:cat), :eraser         => :floor
  :wall, :eraser                   => :wall
  :floor, :traveler                => :traveler
  :traveler, :eraser               => :traveler
  :traveler, :ground(:floor)       => :traveler
}

expect outcome(:wall, :thing(:cat)) fails Misfit.in_wall

test "the traveler stays on empty floor" {
  for brush in [Brush.ground(:wall), :ground(:water), :thing(:mat)] {
    expect outcome(:traveler, brush) fails Misfit.on_traveler
  }

  for tile in [Tile.wall, :water, :on_floor(:mat), :on_water(:boat)] {
    expect outcome(tile, :traveler) fails Misfit.not_empty_floor
  }
}

test "a ninth thing is refused, but one of the eight can be replaced" {
  var full = empty_floor
  for index in 0..8 { full = full.painted(index, :thing(:hat)) }
  expect full.painted(8, :thing(:cat)) fails Misfit.too_many_things
  expect full.painted(7, :thing(:cat)).tiles[7] == :on_floor(:cat)
  expect full.painted(7, :eraser).painted(8, :thing(:cat)).thing_count() == 8
}

type Index = Int where 0 <= it < 40

test "whatever is painted, the room that's played has the same squares" (
  strokes: List<(Index, Brush)>,
) {
  var drawn = empty_floor
  for (index, brush) in strokes {
    drawn = drawn.painted(index, brush) catch _ { continue }
  }

  expect copy_of(drawn.layout()) == drawn
  expect drawn.layout().things.size == drawn.thing_count()
}

test "saved squares are refused unless they're forty, with one traveler and eight things at most" {
  saved = json.encode(empty_floor)
  expect json.try_decode<Blueprint>(saved) == empty_floor
  eight_hats = saved.replace("[{`".",`.repeat(8)}", "[{`{"f":"hat"},`.repeat(8)}")
  expect json.try_decode<Blueprint>(eight_hats)?.thing_count() == 8
  expect json.try_decode<Blueprint>(eight_hats.replace(`"."]`, `{"w":"bat"}]`)) is none
  for (was, now) in [(`"@"`, `"."`), (`"@","."`, `"@","@"`), (`"@",`, `"@",".",`)] {
    expect json.try_decode<Blueprint>(saved.replace(was, now)) is none
  }
}
