// The objects in a room, and the squares that they stand on.
import ./words { Noun }

// A search tries these in this order, so old links depend on it (see search.stet).
pub table Direction | dx: Int | dy: Int {
  up                | 0       | -1
  down              | 0       | 1
  left              | -1      | 0
  right             | 1       | 0
}

// Columns count from the left, and rows from the top.
pub data Square { x: Int, y: Int }

pub fn Square.next(self, direction: Direction) -> Square {
  claim match direction {
    :up => result.x == @x and result.y == @y - 1
    :down => result.x == @x and result.y == @y + 1
    :left => result.x == @x - 1 and result.y == @y
    :right => result.x == @x + 1 and result.y == @y
  }

  Square { x: @x + direction.dx, y: @y + direction.dy }
}

pub fn Square.distance_to(self, other: Square) -> Int {
  (@x - other.x).abs() + (@y - other.y).abs()
}

// A thing that's gone keeps its place in the room's list, so that a position in that list always
// means the same thing, and the page can show how it went.
pub type Fate = here | sunk | eaten | opened

pub data Thing { noun: Noun, at: Square, fate: Fate = :here }

pub fn Thing.is_here(self) -> Bool { @fate == :here }

pub fn Thing.is_on(self, square: Square) -> Bool { @is_here() and @at == square }
