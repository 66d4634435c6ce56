import ./levels

// How many positions a search finds on its way to the door.
pub fn positions_needed(room: Room, scope: Scope) -> Int {
  var search = Search(room, scope)
  while search.plan is none {
    expect not search.has_tried_everything()
    search.make_trial()
  }

  search.positions_found
}

// These were counted by the last version that had 62 nouns. If they change, some room that it
// passed no longer opens.
test "with the original nouns, a search does the same work that it did before there were others" {
  expect levels.all.map(level => positions_needed(level.room(), :original_nouns))
    == [13, 30, 71, 18, 13, 83, 4, 170, 340, 568, 378, 477, 306, 281, 180, 161, 156, 483]
}

test "with every noun, each of the eighteen takes under 800 positions" {
  for level in levels.all { expect positions_needed(level.room(), :whole_book) < 800 }
}
