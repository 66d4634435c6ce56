import ./helpers/samples { layout_of }
import ./layout { Layout }

fn fates(scene: Layout) -> List<Fate> {
  settle(scene.terrain, scene.things).map(thing => thing.fate)
}

fn hazard(scene: Layout, x: Int, y: Int) -> Hazard? {
  hazard_at(scene.terrain, scene.things, Square { x, y })
}

test "boats float and bats hover, while coats and doors sink" {
  expect fates(layout_of(["~boat ~bat ~coat ~door @"])) == [:here, :here, :sunk, :sunk]
}

test "a moat swallows what's on its square, and stays" {
  var stacked = layout_of(["moat hat . . @"])
  stacked.things[1].at = stacked.things[0].at
  expect fates(stacked) == [:here, :sunk]
}

test "a goat eats the plants beside it, but not one that's diagonal or farther off" {
  expect fates(layout_of(["hedge goat tree kale @", "pear bale . ."]))
    == [:eaten, :here, :eaten, :here, :here, :eaten]
}

test "a goat that sinks eats nothing" {
  expect fates(layout_of(["~goat hedge . . @"])) == [:sunk, :here]
}

test "a key opens a gate and a goat doesn't, and the key isn't used up" {
  expect fates(layout_of(["key gate goat gate @", "hedge . . ."]))
    == [:here, :opened, :here, :here, :here]
}

test "moats and rivers block the way, but not where there's a boat" {
  river = layout_of(["moat ~ ~boat boat @"])
  expect hazard(river, 0, 0) == Hazard.water
  expect hazard(river, 1, 0) == Hazard.water
  expect hazard(river, 2, 0) is none
  expect hazard(river, 3, 0) == Hazard.occupied(:boat)
}

test "a coat or a door can be stood on, and a wall or a cat can't" {
  hall = layout_of(["coat door # cat @"])
  expect hazard(hall, 0, 0) is none and hazard(hall, 1, 0) is none
  expect hazard(hall, 2, 0) == Hazard.wall
  expect hazard(hall, 3, 0) == Hazard.occupied(:cat)
}

test "a bear guards the squares beside it, and no others" {
  den = layout_of([". bear . .", ". . . .", ". . . @"])
  for (x, y) in [(0, 0), (2, 0), (1, 1)] { expect hazard(den, x, y) == Hazard.guarded(:bear) }
  for (x, y) in [(3, 0), (0, 1), (2, 1), (1, 2)] { expect hazard(den, x, y) is none }
}

test "one round of settling is enough" (placed: [(Noun, Bool, Bool)]) {
  terrain = layout_of(["~ . @", ". ."]).terrain
  things = placed.map(((noun, is_right, is_below)) => {
    Thing { noun, at: Square { x: if is_right { 1 } else { 0 }, y: if is_below { 1 } else { 0 } } }
  })

  settled = settle(terrain, things)
  expect settle(terrain, settled) == settled
}
