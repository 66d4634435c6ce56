// What things do, now that they are whatever their names say.
import ./laws { is_near }
import ./layout { Terrain }
import ./things { Fate, Square, Thing }
import ./words { Behavior, Noun }

// Why the traveler can't be on a square.
pub type Hazard = wall | water | occupied(Noun) | guarded(Noun)

pub fn can_be_pushed(behavior: Behavior) -> Bool {
  behavior is :loose | :floats | :grazes | :unlocks
}

fn stays_above_water(behavior: Behavior) -> Bool { behavior is :floats | :flies | :water }

pub fn has_at(things: [Thing], square: Square, behavior: Behavior) -> Bool {
  things.any(thing => thing.is_on(square) and thing.noun.behavior == behavior)
}

pub fn is_wet(terrain: Terrain, things: [Thing], square: Square) -> Bool {
  terrain.at(square) == :water or has_at(things, square, :water)
}

// Whether something can be pushed onto the square.
pub fn has_space(terrain: Terrain, things: [Thing], square: Square) -> Bool {
  terrain.at(square) != :wall
    and things.all(thing => not thing.is_on(square) or thing.noun.behavior is :flat | :water)
}

pub fn hazard_at(terrain: Terrain, things: [Thing], square: Square) -> Hazard? {
  claim (result is none) == laws.is_safe(terrain, things, square)
  claim if result is some(hazard) { laws.has_hazard(terrain, things, square, hazard) }

  // A safe square is no wall, has a boat if it has water, and has nothing fierce beside it.
  spec here = things.filter(thing => thing.fate == :here and thing.at == square)
  claim if result is none {
    terrain.at(square) != :wall
      and (if terrain.at(square) == :water or here.any(thing => thing.noun.behavior == :water) {
        here.any(thing => thing.noun.behavior == :floats)
      })
      and not things.any(thing => is_near(thing, square) and thing.noun.behavior == :fierce)
  }

  if terrain.at(square) == :wall { return :wall }

  wet = is_wet(terrain, things, square)
  obstacle =
    things.first_where(thing => thing.is_on(square) and is_obstacle(thing.noun.behavior, wet))
  if obstacle is some(thing) { return :occupied(thing.noun) }
  if wet and not has_at(things, square, :floats) { return :water }

  guard = try things.first_where(thing => acts_on(thing, square, :fierce))
  :guarded(guard.noun)
}

table is_obstacle(behavior: Behavior, is_in_water: Bool) -> Bool {
  :exit or :flat or :water | _    => false
  :floats                  | true => false
  _                        | _    => true
}

// A thing acts on its own square and the four beside it.
pub fn acts_on(thing: Thing, square: Square, behavior: Behavior) -> Bool {
  thing.is_here() and thing.noun.behavior == behavior and thing.at.distance_to(square) <= 1
}

// Lets things sink, eat and unlock. Sinking comes first, so a goat gets no last bite.
pub fn settle(terrain: Terrain, things: [Thing]) -> List<Thing> {
  // A thing goes just when there's a reason for it to, and one round leaves no more to go.
  claim result == laws.settled(terrain, things)
  claim laws.is_at_rest(terrain, result)

  // Nothing is renamed, moved or brought back.
  claim result.size == things.size
  claim every i, before in things {
    result[i].noun == before.noun
      and result[i].at == before.at
      and (before.fate == :here or result[i].fate == before.fate)
  }

  // Away from water, nothing is ever lost but a plant or a gate.
  claim every i, before in things {
    if before.noun.behavior is not :plant | :locked
        and not laws.has_water(terrain, things, before.at) {
      result[i].fate == before.fate
    }
  }

  // Boats float, and no plant is left standing beside a goat.
  claim every i, before in things {
    if before.noun.behavior == :floats { result[i].fate == before.fate }
  }

  claim every plant in result {
    every goat in result {
      if plant.noun.behavior == :plant
          and goat.noun.behavior == :grazes
          and is_near(goat, plant.at) {
        plant.fate != :here
      }
    }
  }

  afloat = things.map(thing => Thing { ..thing, fate: fate_in_water(terrain, things, thing) })
  afloat.map(thing => Thing { ..thing, fate: fate_among(afloat, thing) })
}

fn fate_in_water(terrain: Terrain, things: [Thing], thing: Thing) -> Fate {
  if not thing.is_here() or stays_above_water(thing.noun.behavior) { return thing.fate }
  if is_wet(terrain, things, thing.at) { :sunk } else { :here }
}

fn fate_among(things: [Thing], thing: Thing) -> Fate {
  if not thing.is_here() { return thing.fate }

  match thing.noun.behavior {
    :plant if things.any(other => acts_on(other, thing.at, :grazes)) => :eaten
    :locked if things.any(other => acts_on(other, thing.at, :unlocks)) => :opened
    else => :here
  }
}
