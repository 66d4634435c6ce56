// A way out of a room, written as the moves that change something.
import ./regions
import ./room { Room }
import ./spells { Spell }
import ./things { Direction, Square }

// Walking is free and changes nothing, so a plan leaves it out, and says where to stand instead.
pub type Deed = step(Direction) | cast(Spell) | leave
pub data Move { from: Square, deed: Deed }

// The room as it is after the move.
pub fn Move.made_in(self, before: Room) -> Room {
  var room = before.with_traveler_at(@from)
  match @deed {
    :step(direction) => _ = room.step(direction)
    :cast(spell) => room.cast(spell) catch _ { panic("a plan has no spell that's refused") }
    :leave => {}
  }

  room
}

pub fn spells_in(plan: [Move]) -> Int { plan.count(move => move.deed is :cast(_)) }

// Takes up a plan that was made when the things were as they are now, unless the traveler is cut
// off from where it begins. If it begins with a spell, that's cast from the nearest square that
// will do.
pub fn resumed(take plan: List<Move>, room: Room) -> List<Move>? {
  first = copy plan[0]
  around = regions.around(room, room.traveler)
  if not around.squares.has(first.from) { return none }

  if first.deed is :cast(_) {
    afterward = regions.around(first.made_in(room), first.from).squares
    plan[0].from = around.in_order.first_where(square => afterward.has(square))
      else panic("its own square will do")
  }

  plan
}
