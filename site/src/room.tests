import ./helpers/samples { room_of }
import ./helpers/without_page { walk }
import ./spells { Refusal }

// Lists what's still in the room, as in "cat 1,0".
fn contents(room: Room) -> List<Text> {
  room.things.filter(it => it.is_here()).map(it => "{it.noun.name} {it.at.x},{it.at.y}")
}

test "a cat and a bat become a coat to walk over and a boat to cross in" {
  var room = room_of(["@ cat ~bat ~ door"])
  expect walk(edit room, "r") == :blocked(:occupied(:cat))
  room.cast(Spell { from: :at, to: :oat })
  expect walk(edit room, "rr") == :walked
  expect walk(edit room, "r") == :rowed
  expect room.status() == :playing
  expect walk(edit room, "r") == :walked
  expect room.status() == :escaped
  expect contents(room) == ["coat 1,0", "boat 3,0", "door 4,0"]
  expect room.spells.size == 1
}

test "a refused spell changes nothing, until the hat has been sunk" {
  var room = room_of(["~ hat @ cat"])
  expect room.cast(Spell { from: :at, to: :oat }) fails Refusal { noun: :hat, word: "hoat" }
  expect contents(room) == ["hat 1,0", "cat 3,0"] and room.spells.is_empty()
  expect walk(edit room, "l") == :pushed(:hat)
  room.cast(Spell { from: :at, to: :oat })
  expect contents(room) == ["coat 3,0"]
}

test "a goat eats a hedge once it's pushed beside it" {
  var room = room_of(["@ goat . . hedge"])
  walk(edit room, "r")
  expect contents(room) == ["goat 2,0", "hedge 4,0"]
  walk(edit room, "r")
  expect contents(room) == ["goat 3,0"]
}

test "a moat blocks the way until a boat is pushed in" {
  var dry = room_of(["@ moat"]), room = room_of(["@ boat moat moat ."])
  expect walk(edit dry, "r") == :blocked(:water)
  expect walk(edit room, "r") == :pushed(:boat)
  expect walk(edit room, "rr") == :rowed
  expect contents(room) == ["boat 3,0", "moat 2,0", "moat 3,0"]
}

test "nothing is pushed into a wall, a door or another thing" {
  for beyond in ["#", "door", "hat", "~boat"] {
    var room = room_of(["@ hat {beyond} ."])
    expect walk(edit room, "r") == :blocked(:occupied(:hat))
  }
}

test "a thing can be pushed over something flat, which stays put" {
  var room = room_of(["@ hat mat ."])
  walk(edit room, "rr")
  expect contents(room) == ["hat 3,0", "mat 2,0"]
}

test "a push onto a guarded square is refused, and the thing stays put" {
  var room = room_of(["@ hat .", ". dog ."])
  expect walk(edit room, "r") == :blocked(:guarded(:dog))
  expect contents(room) == ["hat 1,0", "dog 1,1"]
}

test "a boat can't be rowed through a bat, but the next boat can be stepped into" {
  var room = room_of(["@ ~boat ~bat", ". ~log ."])
  expect walk(edit room, "rr") == :blocked(:occupied(:bat))
  expect walk(edit room, "d") == :walked
  expect contents(room) == ["boat 1,0", "bat 2,0", "log 1,1"]
}

test "a spell can sink the traveler's boat, or wake something fierce beside them" {
  var afloat = room_of(["@ ~boat"]), ashore = room_of(["@ boat"])
  walk(edit afloat, "r")
  afloat.cast(Spell { from: :oat, to: :air })
  expect afloat.status() == :in_trouble(:water)
  ashore.cast(Spell { from: :oat, to: :air })
  expect ashore.status() == :in_trouble(:guarded(:bear))
}

test "a door is a word like any other" {
  var room = room_of(["@ . dog"])
  room.cast(Spell { from: :og, to: :oar })
  walk(edit room, "rr")
  expect room.status() == :escaped
}
