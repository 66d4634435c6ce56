// Decides whether a made room can be played, and how few spells it takes.
import ./blueprint { Blueprint }
import ./laws
import ./layout { Layout }
import ./physics
import ./plans { Move }
import ./room { Room }
import ./solver { Solver }
import ./targets { Target }
import ./things { Square, Thing }

// The work after which a search gives up. Rooms that passed depend on it, so it's never lowered.
// The most that one of the eighteen takes is under 800.
pub const max_positions = 50_000

// Only a check can make one of these, and it's never read from a link or from storage. Playing,
// saving and sharing all need one.
pub type Passed {
  pub readonly blueprint: Blueprint,
  pub readonly target: Target,
  pub readonly way_out: List<Move>,
}
  claim @target.spells >= 1 and @target.spells == plans.spells_in(@way_out)

// An unsettled thing has the fate that it would meet.
pub type Flaw = unsettled(Thing) | danger(Thing) | needs_no_spell | no_way_out | too_tangled

pub type Verdict = passed(Passed) | refused(Flaw)

pub fn Flaw.culprit(self) -> Thing? {
  match self {
    :unsettled(thing) | :danger(thing) => thing
    else => none
  }
}

pub type Check { blueprint: Blueprint, flaw: Flaw?, solver: Solver }

pub fn Check.new(blueprint: Blueprint, limit: Int = max_positions) -> Check {
  claim result.blueprint == blueprint and result.flaw == flaw_at_start(blueprint.layout())

  found = blueprint.layout()
  Check { blueprint, flaw: flaw_at_start(found), solver: Solver(Room(found), max_positions: limit) }
}

// Makes up to `trials` more trials, and returns none if that wasn't enough to tell.
pub fn Check.advance(edit self, trials: Int) -> Verdict? {
  claim if result is some(:passed(passed)) {
    passed.blueprint == old @blueprint and old @flaw is none
  }

  claim @blueprint == old @blueprint and @flaw == old @flaw

  if @flaw is some(flaw) { return :refused(flaw) }

  match try @solver.advance(trials) {
    :hopeless => :refused(:no_way_out)
    :too_tangled => :refused(:too_tangled)
    :solved(plan) => {
      spells = plans.spells_in(plan)
      if spells == 0 { return :refused(:needs_no_spell) }
      target = Target { spells, is_par: spells == @solver.fewest_possible }
      :passed(Passed { blueprint: @blueprint, target, way_out: plan })
    }
  }
}

fn flaw_at_start(found: Layout) -> Flaw? {
  proved require found.things.all(thing => thing.fate == :here)
  claim (result is none)
    == (laws.is_at_rest(found.terrain, found.things)
      and not found.things.any(thing => threatens(thing, found.start)))

  // The thing that's named really is on that square, and really is at fault.
  claim if result is some(:unsettled(named)) {
    any thing in found.things {
      thing.noun == named.noun
        and thing.at == named.at
        and named.fate != :here
        and named.fate == laws.due_fate(found.terrain, found.things, thing)
    }
  }

  claim if result is some(:danger(named)) {
    found.things.has(named) and threatens(named, found.start)
  }

  settled = physics.settle(found.terrain, found.things)
  if settled.first_where(thing => not thing.is_here()) is some(thing) { return :unsettled(thing) }

  :danger(try found.things.first_where(thing => physics.acts_on(thing, found.start, :fierce)))
}

spec fn threatens(thing: Thing, square: Square) -> Bool {
  thing.noun.behavior == :fierce and laws.is_near(thing, square)
}
