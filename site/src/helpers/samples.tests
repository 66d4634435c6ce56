// Rooms for tests to use, and ways to draw more.
import ../blueprint { Blueprint, Brush }
import ../layout
import ../levels
import ../room { Room }

// A room that has up to five short rows at its top left, and is otherwise all wall.
pub fn room_of(rows: [Str]) -> Room {
  var drawing = ""
  for y in 0..layout.height {
    row = rows.get(y) else ""
    drawing.add("{row} {"# ".repeat(layout.width - row.words().list().size)}")
  }

  Room(layout.parse(drawing) else panic("a bad drawing"))
}

pub fn blueprint_of(rows: [Str]) -> Blueprint {
  blueprint.copy_of(layout.parse(rows.join(" ")) else panic("a bad drawing"))
}

// A copy of one of the eighteen, or an empty floor for 0, with some squares painted. Columns and
// rows count from 1.
pub fn made_from(number: Int, strokes: [(Brush, Int, Int)]) -> Blueprint {
  var drawn = if number == 0 {
    blueprint.empty_floor
  } else {
    blueprint.copy_of(levels.all[number - 1].layout())
  }

  for (brush, column, row) in strokes {
    drawn = drawn.painted((row - 1) * 8 + column - 1, brush) catch _ { panic("it doesn't fit") }
  }

  drawn
}

// Room 1 with a hat at the top right, whose par is 2.
pub const hat_room = made_from(1, [(:thing(:hat), 7, 1)])
pub const hat_room_solution = "rr at>og r og>ole rrrr"

pub const pea = blueprint_of([
  ". .   . . #   . . .",
  ". .   . . #   . . .",
  "@ pea ~ . cat . . door",
  ". .   . . #   . . .",
  ". .   . . #   . . .",
])

pub const kale = blueprint_of([
  "@ . .    .    . . #     ~gale",
  ". . kale .    . . #     #",
  ". . .    kale . . hedge door",
  ". . kale .    . . #     #",
  ". . .    .    . . .     #",
])

pub const soles = blueprint_of([
  "@    .    .    .    .    # .   .",
  "gear .    .    .    .    # .   .",
  ".    .    .    .    .    # .   ~sea",
  ".    tree sole sole kale # .   .",
  ".    .    .    .    .    . bee door",
])

pub const six_sails = blueprint_of([
  ". .    sail .    sail #    . .",
  ". .    .    .    .    #    . .",
  "@ .    .    sail .    pear . door",
  ". .    sail .    sail #    . .",
  ". sail .    .    .    #    . .",
])

// It can be left in four spells, by way of a seer, or in five with the original nouns.
pub const hog = blueprint_of([
  ". .   .   . . #   .    pier",
  ". .   hog . . #   .    .",
  "@ .   .   . . #   .    .",
  ". sea .   . . #   ~sea .",
  ". .   .   . . bee .    door",
])

// Seven things to push around an open floor, and a door that's walled in.
pub const tangle: List<(Brush, Int, Int)> = [
  (:traveler, 1, 1),
  (:thing(:door), 8, 5),
  (:ground(:wall), 7, 5),
  (:ground(:wall), 8, 4),
  (:thing(:hat), 2, 2),
  (:thing(:cog), 3, 2),
  (:thing(:coal), 4, 2),
  (:thing(:roll), 5, 2),
  (:thing(:pea), 2, 4),
  (:thing(:gear), 3, 4),
  (:thing(:beer), 4, 4),
]
