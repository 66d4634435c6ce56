// One search for the way out that takes the fewest spells, among those that a scope allows.
//
// Old links and saved rooms depend on the order in which this tries things. A room was passed
// because its way out came up before the limit, and in another order it might not. So this may be
// made faster, but it has to find the same positions in the same order.
import ./editions { Scope }
import ./layout { SquareSet }
import ./physics
import ./plans { Deed, Move }
import ./regions { Region }
import ./room { Room }
import ./spells { Spell }
import ./things { Direction, Square, Thing }
import ./words { Rhyme }

// A way that the room can be, with all the squares that the traveler can then walk to.
type Position { room: Room, squares: SquareSet, moves: List<Move> }

// A search holds too many positions to keep this list for each.
fn Position.nearest_first(self) -> List<Square> {
  regions.spread(@room.traveler, square => @squares.has(square)).in_order
}

fn Position.followed_by(self, from: Square, deed: Deed) -> List<Move> {
  (copy @moves) + [Move { from, deed }]
}

// A position is tried twice: for its steps, and later for its spells. There are many spells, and
// this way none is tried until every way out that's a spell shorter has been ruled out. `spells`
// counts the one that would be cast.
type Trial { position: Frozen<Position>, tries_spells: Bool, spells: Int, moves: Int }

fn Trial.new(position: Frozen<Position>, tries_spells: Bool) -> Trial {
  spells = position.room.spells.size + if tries_spells { 1 } else { 0 }
  Trial { position, tries_spells, spells, moves: position.moves.size }
}

// Old links depend on this order, and on how the heap breaks its ties.
fn is_cheaper(a: Trial, b: Trial) -> Bool {
  if a.spells == b.spells { a.moves < b.moves } else { a.spells < b.spells }
}

pub type Search {
  pub readonly scope: Scope,
  trials: Heap<Trial> = Heap(),
  visited: Map<List<Thing>, SquareSet> = Map(),
  pub readonly positions_found: Int = 0,
  pub readonly plan: List<Move>? = none,

  // No way out in this scope takes fewer spells, counting any that were cast before the search.
  pub readonly fewest_possible: Int = 0,
}

pub fn Search.new(room: Room, scope: Scope) -> Search {
  var search = Search { scope }
  search.visit(room, [room.traveler], _ => [])
  search
}

pub fn Search.has_tried_everything(self) -> Bool { @trials.is_empty() }

pub fn Search.make_trial(edit self) {
  trial = @trials.pop(is_cheaper) else panic("everything has been tried")
  @fewest_possible = trial.spells
  if trial.tries_spells {
    @try_spells(trial.position.value)
  } else {
    @try_steps(trial.position.value)
  }
}

// A step can only change the room if something that moves is ahead or underfoot.
fn Search.try_steps(edit self, position: Position) {
  var movable = SquareSet()
  for thing in position.room.things {
    if thing.is_here() and physics.can_be_pushed(thing.noun.behavior) { movable.add(thing.at) }
  }

  // Old links depend on the order of both loops.
  for from in position.nearest_first() {
    for direction in Direction.all {
      to = from.next(direction)
      if position.squares.has(to) or not (movable.has(to) or movable.has(from)) { continue }
      var room = position.room.with_traveler_at(from)
      if room.step(direction) is :blocked(_) { continue }
      @visit(room, [to], _ => position.followed_by(from, :step(direction)))
    }
  }
}

fn Search.try_spells(edit self, position: Position) {
  squares = position.nearest_first()

  // Old links depend on the order of both loops, and of the squares.
  for from in position.room.rhymes() {
    group = position.room.things.filter(thing => thing.is_here() and thing.noun.rhyme == from)
    for to in Rhyme.all {
      if to == from or not group.all(it => @scope.can_rename(it.noun, to)) { continue }
      spell = Spell { from, to }
      var room = copy position.room
      room.cast(spell) catch _ { panic("the book has every new name") }
      if not @scope.admits(room) { continue }

      // A spell can cut the region in two, so it matters where the traveler stands.
      @visit(room, squares, square => position.followed_by(square, :cast(spell)))
    }
  }
}

// Takes note of the room with the traveler at each of `starts`, unless that's unsafe or isn't new.
fn Search.visit(edit self, room: Room, starts: [Square], moves_to: fn(Square) -> List<Move>) {
  edit visited = @visited.get_or_insert(room.things_here(), SquareSet())
  for start in starts {
    if @plan is not none or visited.has(start) or room.hazard_at(start) is not none { continue }

    Region { in_order, squares } = regions.around(room, start)
    for square in in_order { visited.add(square) }
    moves = moves_to(start)
    if in_order.first_where(square => physics.has_at(room.things, square, :exit)) is some(door) {
      @plan = moves + [Move { from: door, deed: :leave }]
      return
    }

    // Old links depend on what counts as a position, and on which trial is pushed first.
    @positions_found += 1
    position = Frozen.of(Position { room: room.with_traveler_at(start), squares, moves })
    for tries_spells in [false, true] { @trials.push(Trial(position, tries_spells), is_cheaper) }
  }
}
