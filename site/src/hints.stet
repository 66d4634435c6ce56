// Turns the solver's plan into a nudge.
import ./plans { Move }
import ./room { Room }
import ./things { Direction }

// A hint first keeps the new ending to itself, and tells it if it's asked again.
pub data Hint { move: Move, spells_left: Int, tells_ending: Bool = false }

pub fn from_plan(plan: [Move]) -> Hint {
  Hint { move: plan[0], spells_left: plans.spells_in(plan) }
}

pub fn Hint.wording(self, room: Room) -> Text {
  outlook = if @spells_left == 0 {
    "You need no more spells."
  } else {
    "It takes {@spells_left.with_noun("more spell", "more spells")}."
  }

  start = if room.traveler == @move.from { "From here" } else { "From the marked square" }
  match @move.deed {
    :leave => "{outlook} Walk to the door."
    :step(direction) => "{outlook} {start}, {@step_wording(room, direction)}."
    :cast(spell) if @tells_ending =>
      "{outlook} {start}, change -{spell.from.name} to -{spell.to.name}."
    :cast(spell) => "{outlook} {start}, change -{spell.from.name}. Ask again for the ending."
  }
}

fn Hint.step_wording(self, room: Room, direction: Direction) -> Text {
  var trial = room.with_traveler_at(@move.from)
  match trial.step(direction) {
    :pushed(noun) => "push the {noun.name} {direction.name}"
    else => "row {direction.name}"
  }
}
