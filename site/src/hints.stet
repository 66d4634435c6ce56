// Decides which move to hint at. narration.stet puts it into words.
import ./checking { Passed }
import ./pacing
import ./plans { Move }
import ./room { Room }
import ./solver { Answer, Solver }
import ./things { Thing }

// A hint first keeps the new ending to itself, and tells it if it's asked again.
pub data Hint { move: Move, spells_left: Int, tells_ending: Bool = false }

// A guide gives the hints for as long as the player is in one room. A search can give up partway
// along a way out that an earlier one found. So each way out that a hint has begun is kept, with a
// signpost before every move of it.
pub type Guide { max_positions: Int?, signposts: List<Signpost> = [] }

type Signpost { things: List<Thing>, plan: List<Move> }

// The eighteen need no limit, since they're small enough, and the next move stops the search.
pub fn Guide.for_journey() -> Guide { Guide { max_positions: none } }

pub fn Guide.for_made(passed: Passed, limit: Int = checking.max_positions) -> Guide {
  var guide = Guide { max_positions: limit }
  guide.signpost(Room(passed.blueprint.layout()), passed.way_out)
  guide
}

// It only searches where no signpost shows the way.
pub fn Guide.find_way_out(self, room: Room) -> Answer {
  if @signposted_plan(room) is some(plan) { return :solved(plan) }

  var solver = Solver(room, max_positions: @max_positions)
  await pacing.until_answered(() => solver.advance(1))
}

// Where ways out cross, it takes the shortest, so that no hint goes back on an earlier one.
fn Guide.signposted_plan(self, room: Room) -> List<Move>? {
  things = room.things_here()
  @signposts
    .filter(post => post.things == things)
    .filter_map(post => plans.resumed(post.plan, room))
    .sorted_by(plan => (plans.spells_in(plan), plan.size))
    .first()
}

pub fn Guide.hint(edit self, room: Room, plan: [Move]) -> Hint {
  @signpost(room, plan)
  Hint { move: plan[0], spells_left: plans.spells_in(plan) }
}

fn Guide.signpost(edit self, take room: Room, plan: [Move]) {
  for i, move in plan {
    post = Signpost { things: room.things_here(), plan: plan[i..] }
    if not @signposts.has(post) { @signposts.push(post) }
    room = move.made_in(room)
  }
}
