// Puts what happened into words.
import ./blueprint { Misfit }
import ./checking { Flaw }
import ./hints { Hint }
import ./links { BadLink }
import ./physics { Hazard }
import ./room { Room }
import ./spells { Refusal }
import ./targets { Target }
import ./things { Direction, Square, Thing }
import ./words { Noun }

// Lists the new names, and then whatever sank, was eaten or opened. It's empty for a plain step.
pub fn changes(before: Room, after: Room) -> Text {
  var renamings = List<Text>(), sentences = List<Text>()
  for i, was in before.things {
    now = after.things[i]
    if now.noun != was.noun { renamings.push("{was.noun.name} → {now.noun.name}") }
    if now.fate != was.fate { sentences.push(departure(now)) }
  }

  if not renamings.is_empty() {
    sentences.insert(0, "{without_repeats(renamings).join(", ")}.")
  }

  without_repeats(sentences).join(" ")
}

fn without_repeats(texts: [Text]) -> List<Text> { Set.of(texts).keys() }

fn departure(thing: Thing) -> Text {
  match thing.fate {
    :sunk => "The {thing.noun.name} sinks."
    :eaten => "The {thing.noun.name} is eaten."
    :opened => "The {thing.noun.name} swings open."
    :here => panic("a thing never comes back")
  }
}

pub fn refusal(refused: Refusal) -> Text {
  "The {refused.noun.name} would become “{refused.word}”, which isn't in the book. Nothing changes."
}

pub fn obstacle(hazard: Hazard) -> Text {
  match hazard {
    :wall => "That's a wall."
    :water => "You can't swim. You need something that floats."
    :guarded(noun) => "The {noun.name} won't let you that close."
    :occupied(noun) if physics.can_be_pushed(noun.behavior) =>
      "The {noun.name} can't be pushed that way."
    :occupied(noun) if noun.behavior == :plant =>
      "The {noun.name} is in the way. Something could eat it."
    :occupied(noun) if noun.behavior == :locked =>
      "The {noun.name} is locked. It needs a key or a seer beside it."
    :occupied(noun) => "The {noun.name} is in the way, and won't be pushed."
  }
}

pub fn out_of_reach(noun: Noun) -> Text {
  if physics.can_be_pushed(noun.behavior) {
    "To move the {noun.name}, get beside it first."
  } else {
    "You can't get to the {noun.name} from here."
  }
}

pub fn trouble(hazard: Hazard) -> Text {
  match hazard {
    :water => "Splash! You're in the water."
    :guarded(noun) => "The {noun.name} has caught you!"
    :occupied(noun) => "The {noun.name} has knocked you off your feet!"
    :wall => panic("a spell can't move a wall or the traveler")
  }
}

pub fn hint(given: Hint, room: Room) -> Text {
  outlook = if given.spells_left == 0 {
    "You need no more spells."
  } else {
    "It takes {given.spells_left.with_noun("more spell", "more spells")}."
  }

  start = if room.traveler == given.move.from { "From here" } else { "From the marked square" }
  match given.move.deed {
    :leave => "{outlook} Walk to the door."
    :step(direction) => "{outlook} {start}, {hinted_step(room, given.move.from, direction)}."
    :cast(spell) if given.tells_ending =>
      "{outlook} {start}, change -{spell.from.name} to -{spell.to.name}."
    :cast(spell) => "{outlook} {start}, change -{spell.from.name}. Ask again for the ending."
  }
}

fn hinted_step(room: Room, from: Square, direction: Direction) -> Text {
  var trial = room.with_traveler_at(from)
  match trial.step(direction) {
    :pushed(noun) => "push the {noun.name} {direction.name}"
    else => "row {direction.name}"
  }
}

pub fn comparison(spells: Int, target: Target) -> Text {
  if spells > target.spells { return "It can be done in {target.spells}." }
  if target.is_par { return "It can't be done in fewer." }
  verb = if spells < target.spells { "beats" } else { "matches" }
  "That {verb} the best known, which is {target.spells}."
}

pub fn place(square: Square) -> Text { "column {square.x + 1}, row {square.y + 1}" }

pub fn misfit(reason: Misfit) -> Text {
  match reason {
    :on_traveler => "The traveler is standing there. Move them first."
    :in_wall => "A thing needs floor or water, and that's a wall."
    :not_empty_floor => "The traveler has to start on empty floor."
    :too_many_things => "A room can have {blueprint.max_things} things at most. Remove one first."
  }
}

pub fn flaw(found: Flaw) -> Text {
  match found {
    :unsettled(thing) => {
      end = match thing.fate {
        :sunk => "sink"
        :eaten => "be eaten"
        :opened => "swing open"
        :here => panic("a thing that stays isn't unsettled")
      }

      "The {thing.noun.name} at {place(thing.at)} would {end} before the first move."
    }
    :danger(thing) => "The {thing.noun.name} at {place(thing.at)} puts the traveler in danger."
    :needs_no_spell => "This room needs no spell, so it isn't a puzzle yet."
    :no_way_out => "There's no way out of this room."
    :too_tangled =>
      "This room is too tangled to check. Fewer things to push, or more walls, would help."
  }
}

pub table bad_link(reason: BadLink) -> Str {
  :damaged    => "The link was cut short or changed on its way here. Ask for it to be sent again."
  :not_a_room => "The link can't be read as a room. It may be from a newer version of the game."
}
