import ./things { Square }

fn things_named(nouns: [Noun]) -> List<Thing> {
  nouns.map(noun => Thing { noun, at: Square { x: 0, y: 0 } })
}

fn after(from: Rhyme, to: Rhyme, nouns: [Noun]) -> List<Noun> {
  Spell { from, to }.rename(things_named(nouns)).map(thing => thing.noun)
}

test "a cat and a bat become a coat and a boat, and the door stays a door" {
  expect after(:at, :oat, [:cat, :door, :bat]) == [:coat, :door, :boat]
}

test "a spell goes by sound, and not by spelling" {
  expect after(:oat, :at, [:note, :boat]) == [:gnat, :bat]
  expect after(:air, :og, [:bear, :gear, :hare, :lair]) == [:bog, :gear, :hog, :log]
}

test "one missing word refuses the whole spell, and is named" {
  expect after(:at, :oat, [:cat, :hat, :bat]) fails Refusal { noun: :hat, word: "hoat" }
}

test "of several missing words, the first is named" {
  expect after(:at, :ite, [:cat, :mat, :hat, :rat]) fails Refusal { noun: :hat, word: "height" }
  expect after(:at, :ite, [:door, :rat, :hat, :mat]) fails Refusal { noun: :rat, word: "rite" }
}

test "a thing that's gone neither changes nor stops a spell" {
  var things = things_named([:cat, :hat])
  things[1].fate = :sunk
  expect Spell { from: :at, to: :oat }.rename(things).map(thing => thing.noun) == [:coat, :hat]
}
