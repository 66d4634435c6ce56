import ./helpers { room_of }

fn route_to(x: Int, y: Int, rows: [Str]) -> Text? {
  (try find(room_of(rows), Square { x, y })).map(direction => "{direction.name[..1]}").join("")
}

test "a route goes around a hat, and never pushes it" {
  expect route_to(2, 0, ["@ hat . .", ". . ."]) == "drru"
  expect route_to(2, 0, ["@ hat . ."]) is none
}

test "a route rows across water, but leaves the boat alone if there's a way by land" {
  expect route_to(3, 0, ["@ ~boat ~ ."]) == "rrr"
  expect route_to(3, 0, ["@ ~boat ~ .", ". . . ."]) is some("rdrru" | "drrru")
}

test "a route doesn't pass through the door" {
  expect route_to(2, 0, ["@ door ."]) is none
  expect route_to(1, 0, ["@ door ."]) == "r"
}
