import random
import ./helpers/random_rooms { altered_room }
import ./helpers/samples { copy_of_room, empty_floor_with, tangle }
import ./helpers/slow_model { expect_to_be_fair, model_spells_needed }
import ./helpers/without_page { verdict_on }
import ./levels
import ./narration

fn said_of(drawn: Blueprint) -> Text {
  match verdict_on(drawn) {
    :passed(passed) => passed.target.label()
    :refused(flaw) => narration.flaw(flaw)
  }
}

test "a copy of each of the eighteen passes with its own par, on a small part of the limit" {
  for i, level in levels.all {
    made = copy_of_room(i + 1)
    :passed(passed) = verdict_on(made, limit: 600) else panic("it doesn't pass")
    expect (passed.blueprint, passed.target.label()) == (made, "par {level.par}")
  }
}

test "one more thing in a far corner can change the par, or leave no way out" {
  expect said_of(copy_of_room(1, [(:thing(:gnat), 7, 1)])) == "par 1"
  expect said_of(copy_of_room(1, [(:thing(:hat), 7, 1)])) == "par 2"
  expect said_of(copy_of_room(1, [(:thing(:rat), 7, 1)])) == "There's no way out of this room."
}

test "a room that isn't at rest, or whose traveler is in danger, is refused by name" {
  expect said_of(copy_of_room(1, [(:thing(:hat), 5, 2)]))
    == "The hat at column 5, row 2 would sink before the first move."
  expect said_of(copy_of_room(2, [(:thing(:goat), 4, 3)]))
    == "The hedge at column 5, row 3 would be eaten before the first move."
  expect said_of(copy_of_room(6, [(:thing(:key), 6, 3)]))
    == "The gate at column 7, row 3 would swing open before the first move."
  expect said_of(copy_of_room(1, [(:thing(:bear), 2, 3)]))
    == "The bear at column 2, row 3 puts the traveler in danger."
}

test "a room that needs no spell is refused, even if it needs a push" {
  refusal = "This room needs no spell, so it isn't a puzzle yet."
  expect said_of(copy_of_room(1, [(:thing(:door), 3, 1)])) == refusal
  expect said_of(copy_of_room(6, [(:thing(:key), 3, 3)])) == refusal
}

test "a room needn't start with a door" {
  expect said_of(empty_floor_with([(:traveler, 1, 1), (:thing(:dog), 8, 5)])) == "par 1"
  expect said_of(empty_floor_with([(:traveler, 1, 1), (:thing(:cat), 8, 5)]))
    == "There's no way out of this room."
  expect said_of(blueprint.empty_floor) == "There's no way out of this room."
}

test "a check that gives up says so, and not that there's no way out" {
  expect verdict_on(empty_floor_with(tangle), limit: 500) == :refused(:too_tangled)
  expect verdict_on(copy_of_room(18), limit: 100) == :refused(:too_tangled)
}

test "on rooms made at random, a par can be played, and a plain search finds none lower" {
  set_time_limit(300s)
  var dice = random.new(1), passed = 0, hopeless = 0, spell_free = 0
  for _ in 0..300 {
    made = altered_room(edit dice)
    room = Room(made.layout())
    match verdict_on(made, limit: 600) {
      :passed(found) => {
        expect found.blueprint == made
        expect_to_be_fair(found)
        passed += 1
      }
      :refused(:no_way_out) => {
        expect model_spells_needed(room) is none
        hopeless += 1
      }
      :refused(:needs_no_spell) => {
        expect model_spells_needed(room) == 0
        spell_free += 1
      }
      :refused(_) => {}
    }
  }

  expect passed >= 100 and hopeless >= 10 and spell_free >= 3
}
