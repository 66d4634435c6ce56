// A made room's forty squares, and the edits that can be made to them.
import json { Json }
import ./layout { Ground, Layout, Terrain }
import ./things { Square, Thing }
import ./words { Noun }

pub const max_things = 8

// There's no way to write two things on a square, a thing in a wall, or a traveler who's wet.
pub type Tile = floor | wall | water | traveler | on_floor(Noun) | on_water(Noun)

// Links hold this, so it's kept short. A noun is written by name, which new nouns can't disturb.
pub Tile is Json {
  floor as "."
  wall as "#"
  water as "~"
  traveler as "@"
  on_floor as "f"
  on_water as "w"
}

pub table ground_of(tile: Tile) -> Ground {
  :wall                  => :wall
  :water or :on_water(_) => :water
  else                   => :floor
}

pub fn Tile.noun(self) -> Noun? {
  match self {
    :on_floor(noun) | :on_water(noun) => noun
    else => none
  }
}

// The tiles are in the order of `layout.squares`, so two rooms that look alike are equal.
pub data Blueprint { tiles: List<Tile> }
  where tiles.size == layout.width * layout.height
    and tiles.count(tile => tile == :traveler) == 1
    and tiles.count(tile => tile.noun() is not none) <= max_things

pub Blueprint is Json

pub const empty_floor = Blueprint {
  tiles: layout.squares.map(square => if square == Square { x: 0, y: 2 } {
    :traveler
  } else {
    :floor
  }),
}

pub fn copy_of(found: Layout) -> Blueprint {
  Blueprint {
    tiles: layout.squares.map(square => if square == found.start {
      :traveler
    } else {
      tile_with(found.terrain.at(square), found.things.first_where(it => it.at == square)?.noun)
    }),
  }
}

fn tile_with(ground: Ground, noun: Noun?) -> Tile {
  match (ground, noun) {
    (:wall, _) => :wall
    (:floor, none) => :floor
    (:water, none) => :water
    (:floor, some(it)) => :on_floor(it)
    (:water, some(it)) => :on_water(it)
  }
}

pub fn Blueprint.layout(self) -> Layout {
  // The room that's checked and played has just the ground, the things and the start that were
  // drawn.
  claim every i, tile in @tiles { result.terrain.at(layout.squares[i]) == ground_of(tile) }
  claim any i, tile in @tiles { tile == :traveler and result.start == layout.squares[i] }
  claim every i, tile in @tiles {
    if tile.noun() is some(noun) { result.things.has(Thing { noun, at: layout.squares[i] }) }
  }

  claim result.things.size == @thing_count() and result.things.all(thing => thing.fate == :here)

  var things = List<Thing>()
  for i, tile in @tiles {
    invariant every j in 0..i {
      if @tiles[j].noun() is some(noun) { things.has(Thing { noun, at: layout.squares[j] }) }
    }

    if tile.noun() is some(noun) { things.push(Thing { noun, at: layout.squares[i] }) }
  }

  Layout { terrain: Terrain(@tiles.map(ground_of)), things, start: layout.squares[@start()] }
}

fn Blueprint.start(self) -> Int {
  @tiles.find(:traveler) else panic("every blueprint has a traveler")
}

pub type Brush = ground(Ground) | thing(Noun) | traveler | eraser

// Why a brush can't be used on a square.
pub type Misfit = on_traveler | in_wall | not_empty_floor | too_many_things

pub fn Blueprint.painted(self, index: Int, brush: Brush) -> Blueprint {
  require 0 <= index < @tiles.size

  // Only that square changes, and the one that the traveler leaves.
  claim if succeeds {
    every i, before in @tiles {
      if i != index {
        result.tiles[i] == if brush == :traveler and before == :traveler { :floor } else { before }
      }
    }
  }

  // An edit is refused just when it would break one of the rules for a room's squares.
  spec was = @tiles[index]
  claim fails == match brush {
    :ground(ground) => was == :traveler and ground != :floor
    :thing(_) => was is :wall | :traveler or (was is :floor | :water and @thing_count() == 8)
    :traveler => was is not :floor | :traveler
    :eraser => false
  }

  tile = @tiles[index]
  if tile == :traveler {
    if brush is :traveler | :eraser | :ground(:floor) { return self }
    fail Misfit.on_traveler
  }

  var tiles = copy @tiles
  match brush {
    :ground(ground) => tiles[index] = tile_with(ground, tile.noun())
    :eraser => tiles[index] = tile_with(ground_of(tile), none)
    :thing(noun) => {
      if tile == :wall { fail Misfit.in_wall }
      if tile.noun() is none and @thing_count() == max_things { fail Misfit.too_many_things }
      tiles[index] = tile_with(ground_of(tile), noun)
    }
    :traveler => {
      if tile != :floor { fail Misfit.not_empty_floor }
      tiles.swap(index, @start())
    }
  }

  Blueprint { tiles }
}

pub fn Blueprint.thing_count(self) -> Int { @tiles.count(tile => tile.noun() is not none) }
