// A room as it's first found, and the notation that rooms are written in.
import ./things { Square, Thing }
import ./words { Noun }

pub const width = 8
pub const height = 5

pub const squares: List<Square> =
  List.filled_by(width * height, i => Square { x: i % width, y: i / width })

// Some of a room's squares, with a byte for each row. One number for all forty would be slow in a
// browser, which works on 32 bits at a time.
pub type SquareSet { rows: [u8; height] = [0; height] }

pub fn SquareSet.new() -> SquareSet { SquareSet {} }

pub fn SquareSet.has(self, square: Square) -> Bool {
  is_inside(square) and @rows[square.y] & (u8(1) << square.x) != 0
}

pub fn SquareSet.add(edit self, square: Square) {
  if is_inside(square) { @rows[square.y] |= u8(1) << square.x }
}

fn is_inside(square: Square) -> Bool { 0 <= square.x < width and 0 <= square.y < height }

pub type Ground = floor | wall | water

pub type Terrain { cells: List<Ground> } where cells.size == width * height

pub fn Terrain.new(take cells: List<Ground>) -> Terrain { Terrain { cells } }

// Everything outside the room is wall.
pub fn Terrain.at(self, square: Square) -> Ground {
  claim every i, cell in @cells {
    if square.x == i % width and square.y == i / width { result == cell }
  }

  claim if square.x < 0 or square.y < 0 or square.x >= width or square.y >= height {
    result == :wall
  }

  if is_inside(square) { @cells[square.y * width + square.x] } else { :wall }
}

pub data Layout { terrain: Terrain, things: List<Thing>, start: Square }

// Reads a drawing that has a word for each square: "." is floor, "#" is wall, "~" is water and "@"
// is the traveler. Anything else is a noun, which is over water if it begins with "~".
pub fn parse(drawing: Str) -> Layout? {
  marks = drawing.words().list()
  if marks.size != squares.size { return none }

  var cells = List<Ground>(), things = List<Thing>(), start: Square? = none
  for i, mark in marks {
    cells.push(if mark == "#" { :wall } else if mark.starts_with("~") { :water } else { :floor })
    if mark == "@" {
      start = squares[i]
    } else if mark is not "." | "#" | "~" {
      noun = try Noun.from_name(mark.strip_prefix("~") else mark)
      things.push(Thing { noun, at: squares[i] })
    }
  }

  Layout { terrain: Terrain { cells }, things, start: try start }
}
