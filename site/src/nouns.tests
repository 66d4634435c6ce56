// Each test tries one thing on every noun in the book, and lists those that it worked on. None of
// them reads the book's column of behaviors.
import ./helpers/samples { room_of }
import ./helpers/without_page { walk }
import ./room { Room }
import ./things { Fate }
import ./words { Noun }

// Each noun in turn takes the place of the "?" in `row`, and the traveler takes `steps`.
fn nouns_where(row: Str, steps: Str, holds: fn(Room) -> Bool) -> Text {
  var names = List<Text>()
  for noun in Noun.all {
    var room = room_of([row.replace("?", noun.name), "hat", "."])
    walk(edit room, steps)
    if holds(room) { names.push(noun.name) }
  }

  names.sorted().join(" ")
}

// Pushing the hat that's below the traveler lets things settle.
fn nouns_that_leave_first(row: Str, fate: Fate) -> Text {
  nouns_where(row, "d", room => room.things[0].fate == fate)
}

test "only a door is a way out" {
  expect nouns_where("@ ?", "r", room => room.status() == :escaped) == "door"
}

test "only a door and the flat nouns can be walked over" {
  expect nouns_where("@ ?", "r", room => room.traveler.x == 1)
    == "coat door ledge mat note sole trail"
}

test "only the nouns that are loose, float, graze or open gates can be pushed" {
  expect nouns_where("@ ? .", "r", room => room.things[0].at.x == 2)
    == "bait beer boat bowl coal cog deer gear ghee goat hare hat hog key log mail mare mite pail "
      + "pea pier roll seer"
}

test "only the nouns that float can be rowed across a river" {
  expect nouns_where("@ ~? ~ .", "rrr", room => room.traveler.x == 3) == "boat bowl log pail pier"
}

test "every noun sinks unless it floats, hovers or is water" {
  expect nouns_that_leave_first("@ ~?", :here)
    == "bat bee boat bog bowl gale gnat hail hole kite light log mere moat pail pier sea"
}

test "only the nouns that are water swallow what's pushed in" {
  expect nouns_where("@ ?", "", room => room.hazard_at(room.things[0].at) is some(:water))
    == "bog hole mere moat sea"
  expect nouns_where("@ cog ?", "r", room => room.things[0].fate == :sunk)
    == "bog hole mere moat sea"
}

test "only the nouns that graze eat a hedge" {
  expect nouns_that_leave_first("@ hedge ?", :eaten) == "deer goat hare hog mare mite"
}

test "a goat eats just the nouns that are plants" {
  expect nouns_that_leave_first("@ ? goat", :eaten) == "bale core date hedge kale pear sedge tree"
}

test "only a key or a seer opens a gate, and they open nothing else" {
  expect nouns_that_leave_first("@ gate ?", :opened) == "key seer"
  expect nouns_that_leave_first("@ ? key", :opened) == "gate"
  expect nouns_that_leave_first("@ ? seer", :opened) == "gate"
}

test "only the fierce nouns keep the traveler at a distance" {
  expect nouns_where("@ . ?", "r", room => room.traveler.x == 0) == "bear boar dog knight rat troll"
}

test "plants, gates, water, and whatever hovers or won't budge block the way and can't be pushed" {
  expect nouns_where("@ . ? .", "rr", room => room.traveler.x == 1)
    == "bale bat bee bog cat core date gale gate gnat goal hail hedge hole kale kite knee knoll "
      + "lair light mere moat mole nail pear pole rail sail sea sedge tree"
}
