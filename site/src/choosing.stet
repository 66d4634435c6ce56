// Which rhyme the next spell will change. The choice stays with its things, and never passes to
// others unasked, or an ending would cast a spell on things that the player never chose.
import ./room { Room }
import ./words { Noun, Rhyme }

// The rhyme is remembered even when its things have gone, since Undo may bring them back.
pub type Choice { remembered: Rhyme? }

// The player's own choice.
pub fn Choice.of(rhyme: Rhyme) -> Choice { Choice { remembered: rhyme } }

// A room opens with a rhyme that leaves the door alone, where there's a choice.
pub fn Choice.at_start(fresh: Room) -> Choice {
  first = fresh.things.min_by(thing => thing.noun.rhyme == Noun.door.rhyme)
  Choice { remembered: first?.noun.rhyme }
}

// What's shown as chosen. That's nothing while the room has none of its things.
pub fn Choice.rhyme_in(self, room: Room) -> Rhyme? {
  room.rhymes().first_where(rhyme => rhyme == @remembered)
}

// Takes the ending that the chosen things have come to have. If they've all gone, it's forgotten,
// since other things may have that ending.
pub fn Choice.follow_things(edit self, before: Room, after: Room) {
  chosen = @rhyme_in(before) else return
  @remembered = ending_after(chosen, before, after)
}

// Someone who takes back a spell usually wants to try another on the same things.
pub fn Choice.follow_undo(edit self, before: Room, after: Room) {
  if before.spells.get(after.spells.size) is some(undone) {
    @remembered = undone.from
  } else {
    @follow_things(before, after)
  }
}

fn ending_after(rhyme: Rhyme, before: Room, after: Room) -> Rhyme? {
  for i, was in before.things {
    now = after.things[i]
    if was.is_here() and was.noun.rhyme == rhyme and now.is_here() { return now.noun.rhyme }
  }

  none
}
