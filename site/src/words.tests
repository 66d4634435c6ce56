fn rhyming_with(rhyme: Rhyme) -> Text {
  Noun.all.filter(noun => noun.rhyme == rhyme).map(noun => "{noun.name}").join(" ")
}

fn opening_with(opening: Opening) -> Text {
  Noun.all.filter(noun => noun.opening == opening).map(noun => "{noun.name}").join(" ")
}

test "words rhyme by sound, whatever their spelling" {
  expect Rhyme.all.map(rhyme => rhyming_with(rhyme)) == [
    "bale gale hail kale mail nail pail rail sail trail",
    "bear hare lair mare pear",
    "bat cat gnat hat mat rat",
    "bait date gate",
    "hedge ledge sedge",
    "bee ghee key knee pea sea tree",
    "beer deer gear mere pier seer",
    "kite knight light mite",
    "boar core door",
    "boat coat goat moat note",
    "bog cog dog hog log",
    "bowl coal goal hole knoll mole pole roll sole troll",
  ]
}

test "words that end in the same letters needn't rhyme" {
  expect Noun.bear.halves().1 == Noun.gear.halves().1
  expect Noun.bear.rhyme != Noun.gear.rhyme
}

test "openings go by sound too" {
  expect opening_with(:n) == "nail gnat knee knight note knoll"
  expect opening_with(:k) == "kale cat key kite core coat cog coal"
}

test "each noun's listed opening is one that its letters can make" {
  for noun in Noun.all {
    sound = match noun.halves().0 {
      "c" => "k"
      "gh" => "g"
      "gn" | "kn" => "n"
      letters => letters
    }

    expect noun.opening.name == sound
  }
}

test "every noun can be turned into another" {
  for noun in Noun.all {
    expect Noun.all.count(other => other.opening == noun.opening) > 1
  }
}

test "a missing word is never spelled like one that's in the book" {
  for opening in Opening.all {
    for rhyme in Rhyme.all {
      if find(opening, rhyme) is none { expect Noun.from_name(sound_out(opening, rhyme)) is none }
    }
  }
}

test "every word that a spell can be refused for has the spelling that the owner wants" {
  missing = Opening.all.map(opening => {
    Rhyme.all.filter(it => find(opening, it) is none).map(it => sound_out(opening, it)).join(" ")
  })

  expect missing == [
    "bedge bite",
    "dale dare dat dedge dee dite dote dole",
    "gair gat ghedge ghite gore gog",
    "hate he here height hoar hoat",
    "care cate kedge keer",
    "lail lat late lee leer lore loat lole",
    "mate medge me more mog",
    "nair nate nedge near nor nog",
    "pat pate pedge pite pour poat pog",
    "rare rate redge ree rear rite roar rote rog",
    "sair sat sate site soar soat sog",
    "trair trat trait tredge treer trite troar troat trog",
  ]
}

expect find(:n, :oat) == Noun.note
expect find(:h, :oat) is none
expect Noun.knight.halves() == ("kn", "ight")
