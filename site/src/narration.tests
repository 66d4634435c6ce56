import ./helpers/samples { room_of }
import ./helpers/without_page { walk }
import ./spells { Spell }

fn told(rows: [Str], spell: Spell) -> Text {
  var after = room_of(rows)
  after.cast(spell)
  changes(room_of(rows), after)
}

test "a spell is told with its consequences, and twins only once" {
  expect told(["@ mat mat ~gnat"], Spell { from: :at, to: :oat })
    == "mat → moat, gnat → note. The note sinks."
  expect told(["@ gale hedge"], Spell { from: :ail, to: :oat })
    == "gale → goat. The hedge is eaten."
  expect told(["@ kite gate"], Spell { from: :ite, to: :ee }) == "kite → key. The gate swings open."
}

test "what's said of a gate names everything that opens one" {
  for noun in Noun.all.filter(noun => noun.behavior == :unlocks) {
    expect obstacle(:occupied(:gate)).contains("a {noun.name} ")
    expect Noun.gate.behavior.meaning.contains("a {noun.name} ")
  }
}

test "a plain step isn't told" {
  var after = room_of(["@ . cat"])
  walk(edit after, "r")
  expect changes(room_of(["@ . cat"]), after) == ""
}

expect obstacle(:occupied(:hat)) == "The hat can't be pushed that way."
expect obstacle(:occupied(:cat)) == "The cat is in the way, and won't be pushed."
expect obstacle(:occupied(:hedge)) == "The hedge is in the way. Something could eat it."
expect obstacle(:occupied(:gate)) == "The gate is locked. It needs a key or a seer beside it."
expect obstacle(:wall) == "That's a wall."
expect obstacle(:water) == "You can't swim. You need something that floats."
expect obstacle(:guarded(:bear)) == "The bear won't let you that close."
expect out_of_reach(:hat) == "To move the hat, get beside it first."
expect trouble(:guarded(:bear)) == "The bear has caught you!"
expect trouble(:occupied(:cat)) == "The cat has knocked you off your feet!"

test "only a par is said to be the fewest spells" {
  (par, best_known) = (Target { spells: 4, is_par: true }, Target { spells: 4, is_par: false })
  expect comparison(4, par) == "It can't be done in fewer."
  expect comparison(3, best_known) == "That beats the best known, which is 4."
  expect comparison(4, best_known) == "That matches the best known, which is 4."
  expect comparison(5, each(par, best_known)) == "It can be done in 4."
}
