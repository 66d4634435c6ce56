test "the next room skips those that are solved, and wraps around" {
  rooms = levels.all[..4]
  var scores = Scores {}
  for index in [1, 3] { scores.record(rooms[index].title, 1) }
  expect scores.next_unsolved(rooms, 0) == 2
  expect scores.next_unsolved(rooms, 3) == 0
  for index in [0, 2] { scores.record(rooms[index].title, 1) }
  expect scores.next_unsolved(rooms, 2) is none
}
