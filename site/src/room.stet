// A room in play, and the two things that the traveler can do in it: step, and cast a spell.
import ./laws
import ./layout { Layout, Terrain }
import ./physics { Hazard }
import ./spells { Spell }
import ./things { Direction, Square, Thing }
import ./words { Noun, Rhyme }

// Only a spell can get the traveler into trouble, as by sinking the boat that they're in.
pub type Status = playing | escaped | in_trouble(Hazard)

pub type Step = walked | rowed | pushed(Noun) | blocked(Hazard)

// Other files can't write these fields, so only `step` and `cast` ever change a room's things.
pub type Room {
  pub readonly terrain: Frozen<Terrain>,
  pub readonly things: List<Thing>,
  pub readonly traveler: Square,
  pub readonly spells: List<Spell> = [],
}

pub fn Room.new(layout: Layout) -> Room {
  Room { terrain: Frozen.of(layout.terrain), things: layout.things, traveler: layout.start }
}

pub fn Room.hazard_at(self, square: Square) -> Hazard? {
  physics.hazard_at(@terrain.value, @things, square)
}

pub fn Room.is_wet(self, square: Square) -> Bool { physics.is_wet(@terrain.value, @things, square) }

// Whether something fierce is beside the square. `hazard_at` may name another hazard first.
pub fn Room.is_guarded(self, square: Square) -> Bool {
  @terrain.value.at(square) != :wall
    and @things.any(thing => thing.at != square and physics.acts_on(thing, square, :fierce))
}

pub fn Room.status(self) -> Status {
  spec is_safe = laws.is_safe(@terrain.value, @things, @traveler)
  spec is_at_door =
    @things.any(thing => laws.stands_on(thing, @traveler) and thing.noun.behavior == :exit)
  claim (result == :playing) == (is_safe and not is_at_door)
  claim (result == :escaped) == (is_safe and is_at_door)

  if @hazard_at(@traveler) is some(hazard) { return :in_trouble(hazard) }
  if physics.has_at(@things, @traveler, :exit) { :escaped } else { :playing }
}

pub fn Room.things_here(self) -> List<Thing> { @things.filter(thing => thing.is_here()) }

// The rhymes that a spell could change.
pub fn Room.rhymes(self) -> List<Rhyme> {
  claim every rhyme: Rhyme {
    result.has(rhyme) == @things.any(thing => spells.is_in_group(thing, rhyme))
  }

  Rhyme.all.filter(rhyme => @things.any(thing => thing.is_here() and thing.noun.rhyme == rhyme))
}

// The same room, as it would be if the traveler had walked to `square`.
pub fn Room.with_traveler_at(self, square: Square) -> Room {
  Room { ..copy self, traveler: square }
}

pub fn Room.cast(edit self, spell: Spell) {
  // The spell goes ahead just when the book has every new word, or the first missing one is named.
  claim succeeds == spells.is_allowed(spell, old @things)
  claim if fails refusal { spells.is_fair(refusal, spell, old @things) }

  // Either nothing changes, or the whole group takes the new ending and nothing else does.
  claim if fails { identical(self, old self) }
  claim @things.size == (old @things).size
  claim if succeeds {
    every i, before in old @things {
      @things[i].noun.rhyme
        == if spells.is_in_group(before, spell.from) { spell.to } else { before.noun.rhyme }
    }
  }

  claim if succeeds { @spells == old @spells + [spell] }

  // Things then settle under their new names, and nothing goes for any other reason.
  claim if succeeds {
    @things == laws.settled(@terrain.value, spells.renamed(spell, old @things))
  }

  claim if succeeds { laws.is_at_rest(@terrain.value, @things) }

  // Whatever happens, nothing loses its opening sound or moves, and no rhyme is split.
  claim @traveler == old @traveler and @terrain == old @terrain
  claim every i, before in old @things {
    @things[i].noun.opening == before.noun.opening and @things[i].at == before.at
  }

  claim every i, a in old @things {
    every j, b in old @things {
      if a.fate == :here and b.fate == :here and a.noun.rhyme == b.noun.rhyme {
        @things[i].noun.rhyme == @things[j].noun.rhyme
      }
    }
  }

  // Only a step can get the traveler out.
  claim if (old self).status() == :playing { @status() != :escaped }

  proof nothing_underfoot_becomes_a_door()
  @things = physics.settle(@terrain.value, spell.rename(@things))
  @spells.push(spell)
}

// If a new noun makes this false, a spell can win a room, and `game.cast` has to score that.
proof fn nothing_underfoot_becomes_a_door() {
  claim every noun: Noun {
    if noun.behavior == :exit { noun.opening == :d }
  }

  claim every noun: Noun {
    if noun.behavior is :flat | :water | :floats { noun.opening != :d }
  }
}

pub fn Room.step(edit self, direction: Direction) -> Step {
  spec terrain = old @terrain.value
  spec found = old @things
  spec here = old @traveler
  spec ahead = here.next(direction)
  spec beyond = ahead.next(direction)

  // The traveler walks, rows or pushes whenever they can, so a step is only blocked if they can't.
  claim (result == :walked) == laws.is_safe(terrain, found, ahead)
  claim (result == :rowed) == laws.can_row(terrain, found, here, ahead)
  claim (result is :pushed(_)) == laws.can_push(terrain, found, ahead, beyond)

  // Only what's rowed or pushed moves, and nothing goes except by settling afterward.
  claim match result {
    :walked | :blocked(_) => @things == found
    :rowed => @things == laws.moved(terrain, found, here, ahead)
    :pushed(_) => @things == laws.moved(terrain, found, ahead, beyond)
  }

  claim if result is :blocked(_) {
    identical(self, old self)
  } else {
    @traveler == (old @traveler).next(direction) and @hazard_at(@traveler) is none
  }

  // The traveler never ends up on a hedge, a gate, a cat or anything else that's solid.
  claim if result is not :blocked(_) {
    every thing in @things {
      if laws.stands_on(thing, @traveler) {
        thing.noun.behavior is :exit | :flat | :water | :floats
      }
    }
  }

  // Nothing across the room is touched. The farthest is a plant beyond a goat that's been pushed.
  claim if laws.is_at_rest(terrain, found) { laws.is_at_rest(terrain, @things) }
  claim if laws.is_at_rest(terrain, found) {
    every i, before in found {
      if (before.at.x - here.x).abs() + (before.at.y - here.y).abs() > 3 { @things[i] == before }
    }
  }

  // Only a spell changes a name, and steps are free.
  claim @things.size == (old @things).size
  claim every i, before in old @things { @things[i].noun == before.noun }
  claim @spells == old @spells and @terrain == old @terrain

  to = @traveler.next(direction)
  (step, moved) = @things_after_step(direction)
  things = if step == :walked { moved } else { physics.settle(@terrain.value, moved) }
  if physics.hazard_at(@terrain.value, things, to) is some(hazard) { return :blocked(hazard) }

  (@things, @traveler) = (things, to)
  step
}

// What a step would push or row along, before asking whether the traveler would then be safe.
fn Room.things_after_step(self, direction: Direction) -> (Step, List<Thing>) {
  to = @traveler.next(direction)
  match @hazard_at(to) {
    some(:water) if @is_wet(@traveler) => (:rowed, @shifted(@traveler, direction))
    some(:occupied(noun)) if @can_push(to, direction) => (:pushed(noun), @shifted(to, direction))
    else => (:walked, @things)
  }
}

fn Room.can_push(self, square: Square, direction: Direction) -> Bool {
  @things.any(thing => is_movable_on(thing, square))
    and physics.has_space(@terrain.value, @things, square.next(direction))
}

fn Room.shifted(self, from: Square, direction: Direction) -> List<Thing> {
  to = from.next(direction)
  @things.map(thing => if is_movable_on(thing, from) { Thing { ..thing, at: to } } else { thing })
}

fn is_movable_on(thing: Thing, square: Square) -> Bool {
  thing.is_on(square) and physics.can_be_pushed(thing.noun.behavior)
}
