// Finds a way out that takes the fewest spells, or failing that, one that an earlier version found.
// It gives the hints and the pars of made rooms, and tests hold the other pars to it.
import ./plans { Move }
import ./room { Room }
import ./search { Search }

pub type Answer = solved(List<Move>) | hopeless | too_tangled

// It makes a search in one scope after another, beginning with the whole book. It goes a little at
// a time, so that a page can keep drawing while it thinks.
pub type Solver {
  start: Room,
  max_positions: Int?,
  search: Search,

  // No way out takes fewer spells than this, counting any that were cast before the search.
  pub readonly fewest_possible: Int = 0,
}

// It gives up on a search once that has found `max_positions`. Each is tried twice at most, so that
// bounds both its time and its memory.
pub fn Solver.new(room: Room, max_positions: Int? = none) -> Solver {
  Solver { start: room, max_positions, search: Search(room, :whole_book) }
}

// Makes up to `trials` more trials, and returns none if that wasn't enough to tell.
pub fn Solver.advance(edit self, trials: Int) -> Answer? {
  for _ in 0..trials {
    if @search.plan is not none { break }

    // The player has the whole book, so no narrower search can rule anything out.
    has_whole_book = @search.scope == :whole_book
    if @can_go_on() {
      @search.make_trial()
      if has_whole_book { @fewest_possible = @search.fewest_possible }
    } else if has_whole_book and @search.has_tried_everything() {
      return :hopeless
    } else {
      scope = @search.scope.fallback(@start) else return :too_tangled
      @search = Search(@start, scope)
    }
  }

  :solved(try @search.plan)
}

fn Solver.can_go_on(self) -> Bool {
  is_at_limit = @max_positions is some(limit) and @search.positions_found >= limit
  not is_at_limit and not @search.has_tried_everything()
}
