// Rooms for tests to use, and ways to draw more.
import ../blueprint { Blueprint, Brush }
import ../layout { Layout }
import ../levels
import ../room { Room }
import ../words { Noun }

// Up to five rows in the notation of layout.stet, which may be short. The rest is all wall.
pub fn layout_of(rows: [Str]) -> Layout {
  var drawing = ""
  for y in 0..layout.height {
    row = rows.get(y) else ""
    drawing.add("{row} {"# ".repeat(layout.width - row.words().list().size)}")
  }

  layout.parse(drawing) else panic("a bad drawing")
}

pub fn room_of(rows: [Str]) -> Room { Room(layout_of(rows)) }

pub fn blueprint_of(rows: [Str]) -> Blueprint { blueprint.copy_of(layout_of(rows)) }

// A brush, and the column and row to use it on, which count from 1.
pub type Stroke = (Brush, Int, Int)

// A copy of one of the eighteen, with any squares painted.
pub fn copy_of_room(number: Int, strokes: [Stroke] = []) -> Blueprint {
  painted(blueprint.copy_of(levels.all[number - 1].layout()), strokes)
}

pub fn empty_floor_with(strokes: [Stroke]) -> Blueprint { painted(blueprint.empty_floor, strokes) }

fn painted(take drawn: Blueprint, strokes: [Stroke]) -> Blueprint {
  for (brush, column, row) in strokes {
    drawn = drawn.painted((row - 1) * 8 + column - 1, brush) catch _ { panic("it doesn't fit") }
  }

  drawn
}

// Room 1 with a hat at the top right, whose par is 2.
pub const hat_room = copy_of_room(1, [(:thing(:hat), 7, 1)])
pub const hat_room_solution = "rr at>og r og>ole rrrr"

pub const pea = blueprint_of([
  ". .   . . #   . . .",
  ". .   . . #   . . .",
  "@ pea ~ . cat . . door",
  ". .   . . #   . . .",
  ". .   . . #   . . .",
])

pub const kale = blueprint_of([
  "@ . .    .    . . #     ~gale",
  ". . kale .    . . #     #",
  ". . .    kale . . hedge door",
  ". . kale .    . . #     #",
  ". . .    .    . . .     #",
])

pub const soles = blueprint_of([
  "@    .    .    .    .    # .   .",
  "gear .    .    .    .    # .   .",
  ".    .    .    .    .    # .   ~sea",
  ".    tree sole sole kale # .   .",
  ".    .    .    .    .    . bee door",
])

pub const six_sails = blueprint_of([
  ". .    sail .    sail #    . .",
  ". .    .    .    .    #    . .",
  "@ .    .    sail .    pear . door",
  ". .    sail .    sail #    . .",
  ". sail .    .    .    #    . .",
])

// It can be left in four spells, by way of a seer, or in five with the original nouns.
pub const hog = blueprint_of([
  ". .   .   . . #   .    pier",
  ". .   hog . . #   .    .",
  "@ .   .   . . #   .    .",
  ". sea .   . . #   ~sea .",
  ". .   .   . . bee .    door",
])

// Seven things to push around an open floor, and a door that's walled in.
pub const tangle: List<Stroke> = [
  (:traveler, 1, 1),
  (:thing(:door), 8, 5),
  (:ground(:wall), 7, 5),
  (:ground(:wall), 8, 4),
  (:thing(:hat), 2, 2),
  (:thing(:cog), 3, 2),
  (:thing(:coal), 4, 2),
  (:thing(:roll), 5, 2),
  (:thing(:pea), 2, 4),
  (:thing(:gear), 3, 4),
  (:thing(:beer), 4, 4),
]

// Some nouns, with the opening, the ending and the meaning that the book shows for each.
pub const book_entries: List<(Noun, Text, Text, Text)> = [
  (:ghee, "g-", "-ee", "pushable You can push it, even into water."),
  (:knee, "n-", "-ee", "won't budge It blocks the way."),
  (:mere, "m-", "-eer", "water It blocks the way, unless you have something that floats."),
  (:mite, "m-", "-ite", "eats plants It eats every plant beside it, and you can push it."),
  (:seer, "s-", "-eer", "opens gates It opens every gate beside it, and you can push it."),
]
