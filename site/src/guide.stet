// Decides which way out the hints follow, for as long as the player is in one room.
import ./checking { Passed }
import ./hints { Hint }
import ./room { Room }
import ./solver { Move, Search }

pub type Guide { max_positions: Int? }

// The eighteen need no limit, since they're small enough, and the next move stops the search.
pub fn Guide.for_journey() -> Guide { Guide { max_positions: none } }

pub fn Guide.for_made(_passed: Passed, limit: Int = checking.max_positions) -> Guide {
  Guide { max_positions: limit }
}

pub fn Guide.search_from(self, room: Room) -> Search { Search(room, max_positions: @max_positions) }

pub fn Guide.hint(edit self, _room: Room, plan: [Move]) -> Hint { hints.from_plan(plan) }
