// Hints in rooms that only just pass the check. A small limit makes such rooms easy to come by.
import random
import ./blueprint { Blueprint }
import ./checking { Check }
import ./helpers { altered_room, follow, stray }
import ./things { Direction }

fn passed_within(drawn: Blueprint, limit: Int) -> Passed? {
  var check = Check(drawn, limit: limit)
  some(:passed(passed)) = check.advance(1_000_000) else return none
  passed
}

fn lowest_limit(drawn: Blueprint) -> Int? {
  var too_low = 0, enough = 512
  _ = try passed_within(drawn, enough)
  while enough - too_low > 1 {
    middle = (too_low + enough) / 2
    if passed_within(drawn, middle) is none { too_low = middle } else { enough = middle }
  }

  enough
}

fn ask(edit guide: Guide, room: Room) -> Hint? {
  :solved(plan) = guide.find_way_out(room) else return none
  guide.hint(room, plan)
}

// Asks from wherever a few idle steps lead, since a player needn't stand still between hints.
fn expect_hints_to_lead_out(
  edit guide: Guide,
  take room: Room,
  spells: Int,
  edit dice: random.Rng,
) {
  var promised = room.spells.size + spells
  for _ in 0..100 {
    for _ in 0..dice.below(6) {
      var next = copy room
      if next.step(Direction.all[dice.below(4)]) == :walked { room = next }
    }

    if room.status() != :playing { break }
    hint = ask(edit guide, room) else panic("the hints have run out")
    expect room.spells.size + hint.spells_left <= promised
    promised = room.spells.size + hint.spells_left
    follow(edit room, hint.move)
  }

  expect room.status() == :escaped and room.spells.size <= promised
}

test "a room that passes has a hint at its start, and obeying any hint leads out as promised" {
  set_time_limit(300s)
  var dice = random.new(2), rooms = 0, detours = 0
  for _ in 0..300 {
    drawn = altered_room(edit dice)
    limit = lowest_limit(drawn) else continue
    passed = passed_within(drawn, limit) else panic("that limit is enough")
    start = Room(drawn.layout())
    var guide = Guide.for_made(passed, limit: limit)
    for changes in 1..=3 {
      lost = stray(start, u32(dice.below(1000)), changes).room
      hint = ask(edit guide, lost) else continue
      expect_hints_to_lead_out(edit guide, lost, hint.spells_left, edit dice)
      detours += 1
    }

    expect_hints_to_lead_out(edit guide, start, passed.target.spells, edit dice)
    rooms += 1
  }

  expect rooms >= 100 and detours >= 100
}
