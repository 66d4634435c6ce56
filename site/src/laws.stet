// How things have to behave, in the words that the claims use. None of this runs, and it's kept
// apart from physics.stet and room.stet on purpose, so that a slip there can't change it too.
import ./layout { Terrain }
import ./physics { Hazard }
import ./things { Fate, Square, Thing }
import ./words { Behavior }

pub spec fn stands_on(thing: Thing, square: Square) -> Bool {
  thing.fate == :here and thing.at == square
}

// The thing is on the square, or on one of the four beside it.
pub spec fn is_near(thing: Thing, square: Square) -> Bool {
  (across, down) = ((thing.at.x - square.x).abs(), (thing.at.y - square.y).abs())
  thing.fate == :here and across <= 1 and down <= 1 and (across == 0 or down == 0)
}

// The square is part of a river, or has something like a moat on it.
pub spec fn has_water(terrain: Terrain, things: [Thing], square: Square) -> Bool {
  terrain.at(square) == :water
    or things.any(thing => stands_on(thing, square) and thing.noun.behavior == :water)
}

pub spec fn sinks(terrain: Terrain, things: [Thing], thing: Thing) -> Bool {
  thing.noun.behavior is not :floats | :flies | :water and has_water(terrain, things, thing.at)
}

// Something with this behavior is near the square, and isn't about to sink.
pub spec fn is_in_reach(
  terrain: Terrain,
  things: [Thing],
  square: Square,
  behavior: Behavior,
) -> Bool {
  things.any(thing => {
    thing.noun.behavior == behavior and is_near(thing, square) and not sinks(terrain, things, thing)
  })
}

// There are three reasons for a thing to go, and it stays if it has none of them.
pub spec fn due_fate(terrain: Terrain, things: [Thing], thing: Thing) -> Fate {
  if thing.fate != :here { return thing.fate }
  if sinks(terrain, things, thing) { return :sunk }

  match thing.noun.behavior {
    :plant if is_in_reach(terrain, things, thing.at, :grazes) => :eaten
    :locked if is_in_reach(terrain, things, thing.at, :unlocks) => :opened
    else => :here
  }
}

pub spec fn settled(terrain: Terrain, things: [Thing]) -> [Thing] {
  things.map(thing => Thing { ..thing, fate: due_fate(terrain, things, thing) })
}

pub spec fn is_at_rest(terrain: Terrain, things: [Thing]) -> Bool {
  every thing in things { due_fate(terrain, things, thing) == thing.fate }
}

// Only a door, something flat, water, or a boat that's on water can share the traveler's square.
pub spec fn is_in_the_way(terrain: Terrain, things: [Thing], thing: Thing) -> Bool {
  match thing.noun.behavior {
    :exit | :flat | :water => false
    :floats => not has_water(terrain, things, thing.at)
    else => true
  }
}

pub spec fn is_open_water(terrain: Terrain, things: [Thing], square: Square) -> Bool {
  has_water(terrain, things, square)
    and not things.any(thing => stands_on(thing, square) and thing.noun.behavior == :floats)
}

pub spec fn is_safe(terrain: Terrain, things: [Thing], square: Square) -> Bool {
  terrain.at(square) != :wall
    and not is_open_water(terrain, things, square)
    and not things.any(thing => stands_on(thing, square) and is_in_the_way(terrain, things, thing))
    and not things.any(thing => is_near(thing, square) and thing.noun.behavior == :fierce)
}

// The square really has this hazard, though it may have others too.
pub spec fn has_hazard(terrain: Terrain, things: [Thing], square: Square, hazard: Hazard) -> Bool {
  match hazard {
    :wall => terrain.at(square) == :wall
    :water => is_open_water(terrain, things, square)
    :occupied(noun) => things.any(thing => {
      thing.noun == noun and stands_on(thing, square) and is_in_the_way(terrain, things, thing)
    })
    :guarded(noun) => noun.behavior == :fierce
      and things.any(thing => thing.noun == noun and is_near(thing, square))
  }
}

pub spec fn is_movable_on(thing: Thing, square: Square) -> Bool {
  stands_on(thing, square) and thing.noun.behavior is :loose | :floats | :grazes | :unlocks
}

// What's movable on `from` has gone to `to`, all else has stayed put, and things have settled.
pub spec fn moved(terrain: Terrain, things: [Thing], from: Square, to: Square) -> [Thing] {
  settled(terrain, things.map(thing => if is_movable_on(thing, from) {
    Thing { ..thing, at: to }
  } else {
    thing
  }))
}

// A boat is rowed from water to water that has nothing solid in it, if that leaves the rower safe.
pub spec fn can_row(terrain: Terrain, things: [Thing], from: Square, to: Square) -> Bool {
  has_water(terrain, things, from)
    and is_open_water(terrain, things, to)
    and not things.any(thing => stands_on(thing, to) and is_in_the_way(terrain, things, thing))
    and is_safe(terrain, moved(terrain, things, from, to), to)
}

// A thing is pushed onto bare floor, something flat or water, if the square that it leaves is safe.
pub spec fn can_push(terrain: Terrain, things: [Thing], from: Square, to: Square) -> Bool {
  things.any(thing => is_movable_on(thing, from) and is_in_the_way(terrain, things, thing))
    and terrain.at(to) != :wall
    and things.all(thing => not stands_on(thing, to) or thing.noun.behavior is :flat | :water)
    and is_safe(terrain, moved(terrain, things, from, to), from)
}
