const drawing = """
  # # # # # # # #
  . . . ~ . . . .
  @ cat . ~bat . . . door
  . . . ~ . . . .
  . . . ~ . . . .
  """

test "a drawing gives the ground, the things and the start" {
  layout = parse(drawing) else panic("it's well formed")
  expect layout.start == Square { x: 0, y: 2 }
  expect layout.things.map(thing => (thing.noun, thing.at.x, thing.at.y))
    == [(:cat, 1, 2), (:bat, 3, 2), (:door, 7, 2)]
  expect layout.terrain.at(Square { x: 3, y: 0 }) == :wall
  expect layout.terrain.at(Square { x: 3, y: 2 }) == :water
  expect layout.terrain.at(Square { x: 1, y: 2 }) == :floor
}

test "a row doesn't wrap around into the next one" {
  layout = parse(drawing) else panic("it's well formed")
  expect layout.terrain.at(Square { x: 8, y: 1 }) == :wall
  expect layout.terrain.at(Square { x: -1, y: 2 }) == :wall
}

expect parse(drawing.replace("cat", "hoat")) is none
expect parse(drawing.replace("@", ".")) is none
expect parse(drawing.replace("cat", "")) is none

test "a set of squares has just the two that were added, and none outside the room" {
  (first, second) = (squares[each(0..40)], squares[each(0, 31, 32, 39)])
  var added = SquareSet()
  for square in [first, second] { added.add(square) }
  for x in -1..=width {
    for y in -1..=height {
      expect added.has(Square { x, y }) == [first, second].has(Square { x, y })
    }
  }
}
