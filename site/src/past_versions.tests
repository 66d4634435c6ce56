// Whatever an earlier version of the page passed has to pass now. Their search is kept here as it
// was, and must never be tuned or shared with search.stet. A version that adds nouns, or changes
// what passes, is added to `lowest_old_limit`.
import random
import ./blueprint { Blueprint }
import ./checking { Passed }
import ./helpers/random_rooms { altered_room }
import ./helpers/samples { blueprint_of }
import ./helpers/slow_model { expect_to_be_fair }
import ./helpers/without_page { verdict_on }
import ./physics
import ./room { Room }
import ./spells { Spell }
import ./things { Direction, Square, Thing }
import ./words { Noun, Rhyme }

const added: List<Noun> = [:ghee, :knee, :mere, :mite, :seer]

test "the book has no noun that these versions don't know" {
  expect Noun.all.size == 62 + added.size
}

// The version with 67 nouns also had a search that let a new one be made if it sank at once.
type Book = of_62 | of_67 | of_62_and_what_sinks

type Trial { room: Room, region: List<Square>, moves: Int, tries_spells: Bool }

fn Trial.cost(self) -> (Int, Int) {
  (@room.spells.size + if @tries_spells { 1 } else { 0 }, @moves)
}

fn is_cheaper(a: Trial, b: Trial) -> Bool { a.cost() < b.cost() }

type OldSearch {
  trials: Heap<Trial> = Heap(),
  visited: Set<(List<Thing>, Square)> = Set(),
  positions: Int = 0,
  is_solved: Bool = false,
}

fn OldSearch.visit(edit self, room: Room, start: Square, moves: Int) {
  things = room.things.filter(it => it.is_here())
  if @is_solved or @visited.has((things, start)) or room.hazard_at(start) is not none { return }

  var region: List<Square> = [start], done = 0
  while done < region.size {
    for direction in Direction.all {
      next = region[done].next(direction)
      if not region.has(next) and room.hazard_at(next) is none { region.push(next) }
    }

    @visited.add((things, region[done]))
    done += 1
  }

  @is_solved = region.any(square => physics.has_at(room.things, square, :exit))
  @positions += 1
  for tries_spells in [false, true] {
    @trials.push(Trial { room, region, moves, tries_spells }, is_cheaper)
  }
}

fn OldSearch.try_steps(edit self, trial: Trial) {
  for from in trial.region {
    for direction in Direction.all {
      var room = trial.room.with_traveler_at(from)
      if room.step(direction) is :pushed(_) | :rowed {
        @visit(room, room.traveler, trial.moves + 1)
      }
    }
  }
}

fn OldSearch.try_spells(edit self, trial: Trial, book: Book) {
  for from in trial.room.rhymes() {
    for to in Rhyme.all.filter(it => it != from) {
      var room = copy trial.room
      room.cast(Spell { from, to }) catch _ { continue }
      made = room.things.filter(it => added.has(it.noun))
      if book == :of_62 and not made.is_empty() { continue }
      if book == :of_62_and_what_sinks and made.any(it => it.is_here()) { continue }
      for square in trial.region { @visit(room, square, trial.moves + 1) }
    }
  }
}

// The lowest limit at which the search finds a way out, unless that's over `most`.
fn limit_needed(start: Room, book: Book, most: Int) -> Int? {
  if book != :of_67 and start.things.any(it => added.has(it.noun)) { return none }

  var search = OldSearch {}, limit = 1
  search.visit(start, start.traveler, 0)
  while not search.is_solved {
    limit = search.positions + 1
    if limit > most { return none }
    trial = try search.trials.pop(is_cheaper)
    if trial.tries_spells { search.try_spells(trial, book) } else { search.try_steps(trial) }
  }

  limit
}

// The lowest limit at which some version would have passed the room, and the search that did it.
// The real limit was 50,000 in each, and a small one stands in for it.
fn lowest_old_limit(start: Room) -> (Int, Book)? {
  var limits = List<(Int, Book)>()
  if limit_needed(start, :of_62, 300) is some(limit) { limits.push((limit, :of_62)) }
  if limit_needed(start, :of_67, 1000) is some(whole) {
    limits.push((whole, :of_67))

    // If this search found a way out, the other one was given 20 times the limit.
    if limit_needed(start, :of_62_and_what_sinks, 300) is some(limit) {
      limits.push((max(limit, whole.ceil_div(20)), :of_62_and_what_sinks))
    }
  }

  limits.min_by(((limit, _)) => limit)
}

// Half of these have a thing on water that a spell can turn into a new noun, which then sinks.
fn drawn_room(edit dice: random.Rng) -> Blueprint {
  drawn = altered_room(edit dice)
  if dice.below(2) == 0 { return drawn }

  (index, noun) = (dice.below(40), [Noun.gale, :gnat, :moat, :sea][dice.below(4)])
  drawn.painted(index, :ground(:water)).painted(index, :thing(noun)) catch _ { drawn }
}

// Returns what the check makes of the room, and the search that passed it before, if any did.
fn expect_to_pass_again(drawn: Blueprint) -> (Passed, Book)? {
  (limit, book) = try lowest_old_limit(Room(drawn.layout()))
  verdict = verdict_on(drawn, limit: limit)
  if verdict is :refused(:unsettled(_) | :danger(_) | :needs_no_spell) { return none }

  :passed(passed) = verdict else panic("a room that once passed is refused")
  expect_to_be_fair(passed)
  (passed, book)
}

test "a room that any version only just passed still passes, with a way out in the spells shown" {
  set_time_limit(300s)
  var dice = random.new(3), tried = List<Book>()
  for _ in 0..400 {
    tried.push(expect_to_pass_again(drawn_room(edit dice))?.1 else continue)
  }

  expect tried.count(it => it == :of_62) >= 100 and tried.count(it => it == :of_67) >= 20
}

// Few drawn rooms need the third search, or are left with a best known. These were picked from
// many.
test "a room that was only passed because a new noun sinks still passes" {
  (top, gap, label) = each(
    ("@ . . . . # . ~gale", ". . . . kale gnat . door", "best known 2"),
    ("@ . . . . # ~gale .", ". . . . . moat kale door", "best known 2"),
    ("@ . . . sail # . ~gale", ". . . . . pear . door", "par 4"),
    ("@ . . . . # troll ~gale", ". . . . . rat sail door", "par 3"),
  )

  row = ". . . . . # . ."
  some((passed, book)) =
    expect_to_pass_again(blueprint_of([top, row, gap, row, row])) else panic("it once passed")
  expect (book, passed.target.label()) == (:of_62_and_what_sinks, label)
}
