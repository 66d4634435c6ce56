// The squares that the traveler can walk to without moving anything.
import ./layout { SquareSet }
import ./room { Room }
import ./things { Direction, Square }

// `in_order` has the nearest first.
pub data Region { in_order: List<Square>, squares: SquareSet }

pub fn around(room: Room, start: Square) -> Region {
  spread(start, square => room.hazard_at(square) is none)
}

// A search tries squares in this order, so old links depend on it (see search.stet).
pub fn spread(start: Square, is_open: fn(Square) -> Bool) -> Region {
  var in_order: List<Square> = [start], squares = SquareSet(), done = 0
  squares.add(start)
  while done < in_order.size {
    for direction in Direction.all {
      next = in_order[done].next(direction)
      if squares.has(next) or not is_open(next) { continue }
      in_order.push(next)
      squares.add(next)
    }

    done += 1
  }

  Region { in_order, squares }
}
