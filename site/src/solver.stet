// Finds a way out that takes the fewest spells, or failing that, one that an earlier version found.
// It gives the hints and the pars of made rooms, and tests hold the other pars to it.
import ./editions { Scope }
import ./layout { SquareSet }
import ./physics
import ./plans { Deed, Move }
import ./regions { Region }
import ./room { Room }
import ./spells { Spell }
import ./things { Direction, Square, Thing }
import ./words { Rhyme }

pub type Answer = solved(List<Move>) | hopeless | too_tangled

// A way that the room can be, with all the squares that the traveler can then walk to.
type Position { room: Room, squares: SquareSet, moves: List<Move> }

// A search holds too many positions to keep this list for each.
fn Position.nearest_first(self) -> List<Square> {
  regions.spread(@room.traveler, square => @squares.has(square)).in_order
}

fn Position.followed_by(self, from: Square, deed: Deed) -> List<Move> {
  (copy @moves) + [Move { from, deed }]
}

// A position is tried twice: for its steps, and later for its spells. There are many spells, and
// this way none is tried until every way out that's a spell shorter has been ruled out. `spells`
// counts the one that would be cast.
type Trial { position: Frozen<Position>, tries_spells: Bool, spells: Int, moves: Int }

fn Trial.new(position: Frozen<Position>, tries_spells: Bool) -> Trial {
  spells = position.room.spells.size + if tries_spells { 1 } else { 0 }
  Trial { position, tries_spells, spells, moves: position.moves.size }
}

fn is_cheaper(a: Trial, b: Trial) -> Bool {
  if a.spells == b.spells { a.moves < b.moves } else { a.spells < b.spells }
}

// A search goes a little at a time, so that a page can keep drawing while it thinks.
pub type Search {
  start: Room,
  max_positions: Int?,
  scope: Scope = :whole_book,
  trials: Heap<Trial> = Heap(),
  visited: Map<List<Thing>, SquareSet> = Map(),
  positions_found: Int = 0,
  plan: List<Move>? = none,

  // No way out takes fewer spells than this, counting any that were cast before the search.
  pub readonly fewest_possible: Int = 0,
}

// It gives up on a scope once it has found `max_positions` there. Each is tried twice at most, so
// that bounds both its time and its memory.
pub fn Search.new(room: Room, max_positions: Int? = none) -> Search {
  var search = Search { start: room, max_positions }
  search.begin(:whole_book)
  search
}

fn Search.begin(edit self, scope: Scope) {
  (@scope, @trials, @visited, @positions_found) = (scope, Heap(), Map(), 0)
  start = copy @start
  @visit(start, [start.traveler], _ => [])
}

// Makes up to `trials` more trials, and returns none if that wasn't enough to tell.
pub fn Search.advance(edit self, trials: Int) -> Answer? {
  for _ in 0..trials {
    if @plan is not none { break }
    if @trials.is_empty() and @scope == :whole_book { return :hopeless }
    if @trials.is_empty() or (@max_positions is some(limit) and @positions_found >= limit) {
      @begin(@scope.fallback(@start) else return :too_tangled)
      continue
    }

    trial = @trials.pop(is_cheaper) else panic("there's a trial left")
    if @scope == :whole_book { @fewest_possible = trial.spells }
    if trial.tries_spells {
      @try_spells(trial.position.value)
    } else {
      @try_steps(trial.position.value)
    }
  }

  :solved(try @plan)
}

// A step can only change the room if something that moves is ahead or underfoot.
fn Search.try_steps(edit self, position: Position) {
  var movable = SquareSet()
  for thing in position.room.things {
    if thing.is_here() and physics.can_be_pushed(thing.noun.behavior) { movable.add(thing.at) }
  }

  for from in position.nearest_first() {
    for direction in Direction.all {
      to = from.next(direction)
      if position.squares.has(to) or not (movable.has(to) or movable.has(from)) { continue }
      var room = position.room.with_traveler_at(from)
      if room.step(direction) is :blocked(_) { continue }
      @visit(room, [to], _ => position.followed_by(from, :step(direction)))
    }
  }
}

fn Search.try_spells(edit self, position: Position) {
  squares = position.nearest_first()
  for from in position.room.rhymes() {
    group = position.room.things.filter(thing => thing.is_here() and thing.noun.rhyme == from)
    for to in Rhyme.all {
      if to == from or not group.all(it => @scope.can_rename(it.noun, to)) { continue }
      spell = Spell { from, to }
      var room = copy position.room
      room.cast(spell) catch _ { panic("the book has every new name") }
      if not @scope.admits(room) { continue }

      // A spell can cut the region in two, so it matters where the traveler stands.
      @visit(room, squares, square => position.followed_by(square, :cast(spell)))
    }
  }
}

// Takes note of the room with the traveler at each of `starts`, unless that's unsafe or isn't new.
fn Search.visit(edit self, room: Room, starts: [Square], moves_to: fn(Square) -> List<Move>) {
  edit visited = @visited.get_or_insert(room.things_here(), SquareSet())
  for start in starts {
    if @plan is not none or visited.has(start) or room.hazard_at(start) is not none { continue }

    Region { in_order, squares } = regions.around(room, start)
    for square in in_order { visited.add(square) }
    moves = moves_to(start)
    if in_order.first_where(square => physics.has_at(room.things, square, :exit)) is some(door) {
      @plan = moves + [Move { from: door, deed: :leave }]
      return
    }

    @positions_found += 1
    position = Frozen.of(Position { room: room.with_traveler_at(start), squares, moves })
    for tries_spells in [false, true] { @trials.push(Trial(position, tries_spells), is_cheaper) }
  }
}
