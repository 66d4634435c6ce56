import test_tabs { css, open_tab, role, wait }
import ./helpers/on_page { enter_room, play }

with test_tabs

test "the first room shows each thing's name on its square" {
  tab = open_tab("/")
  expect tab.texts(css("h2")) == ["Room 1 of 18 A Cat and a Bat"]
  expect tab.texts(css(".tag")) == ["cat", "bat", "door"]
  expect tab.texts(css(".tag[data-at='4,2']")) == ["bat"]
  expect tab.count(css(".water")) == 10
}

test "room 1 plays as README.md shows, from the first spell to the door" {
  tab = open_tab("/")
  expect tab.texts(css(".groups [aria-pressed=true]")) == ["-at"]
  expect tab.texts(css(".endings legend")) == ["…so that it ends in"]
  tab.click("Cast -air")
  expect tab.is_visible("The cat would become “care”, which isn't in the book. Nothing changes.")
  tab.click("Cast -oat")
  expect tab.is_visible("cat → coat, bat → boat.")
  play(tab, "rrrr")
  expect tab.count(css(".traveler.afloat")) == 1
  play(tab, "rrr")
  expect tab.count(css(".outcome .earned")) == 3
  expect tab.is_visible("You cast 1 spell. It can't be done in fewer.")
}

test "the arrow keys and WASD walk, until something is in the way" {
  tab = open_tab("/")
  for key in ["right", "d", "right", "w", "up", "s"] { tab.press(key) }
  expect tab.attribute(css(".traveler"), "data-at") == "2,1"
}

test "a spell turns the cat and the bat into a coat and a boat" {
  tab = open_tab("/")
  expect tab.texts(css(".tally")) == ["0 spells cast · par 1"]
  tab.click("Cast -oat")
  expect tab.texts(css(".tag")) == ["coat", "boat", "door"]
  expect tab.attribute(css(".piece[data-at='4,2']"), "data-noun") == "boat"
  expect tab.texts(role(:status)) == ["cat → coat, bat → boat."]
  expect tab.texts(css(".tally")) == ["1 spell cast · par 1"]
  expect tab.texts(css(".inventory li")) == [
    "door way out Step on it to leave the room.",
    "boat floats Push it on land. On water, step aboard and row.",
    "coat lies flat You can walk over it.",
  ]
}

test "a refused spell names the word that failed, changes nothing and costs nothing" {
  tab = open_tab("/")
  tab.click("Cast -air")
  expect tab.texts(role(:status))
    == ["The cat would become “care”, which isn't in the book. Nothing changes."]
  expect tab.texts(css(".missing[data-at='3,2']")) == ["care?"]
  expect tab.texts(css(".tag")) == ["cat", "bat", "door"]
  expect tab.texts(css(".tally")) == ["0 spells cast · par 1"]
}

test "a refusal spells a real word as it's really spelled" {
  (heading, spell, noun, word) = each(
    ("1. A Cat and a Bat", "oar>ail", "door", "dale"),
    ("1. A Cat and a Bat", "oar>oat", "door", "dote"),
    ("1. A Cat and a Bat", "oar>ite", "door", "dite"),
    ("4. Mind the Mats", "at>oar", "mat", "more"),
  )

  tab = open_tab("/")
  enter_room(tab, heading)
  play(tab, spell)
  expect tab.texts(role(:status))
    == ["The {noun} would become “{word}”, which isn't in the book. Nothing changes."]
  expect tab.texts(css(".tally")) == ["0 spells cast · par 1"]
}

test "a double click casts one spell" {
  tab = open_tab("/")
  tab.double_click("Cast -oat")
  expect tab.texts(css(".tally")) == ["1 spell cast · par 1"]
}

test "Undo gives back steps and spells, and passes over what was refused" {
  tab = open_tab("/")
  tab.click("Cast -air")
  tab.press("left")
  expect tab.is_disabled("Undo") and tab.is_disabled("Restart")
  tab.click("Change -oar")
  tab.click("Cast -eer")
  tab.press("right")
  tab.press("z")
  expect tab.attribute(css(".traveler"), "data-at") == "0,2"
  expect tab.texts(css(".tag")) == ["cat", "bat", "deer"]
  tab.click("Undo")
  expect tab.texts(css(".tally")) == ["0 spells cast · par 1"]
  expect tab.texts(css(".groups [aria-pressed=true]")) == ["-oar"]
  expect tab.is_disabled("Undo")
}

test "Undo goes back 1,000 moves, and Restart still gives back a spell from before those" {
  set_time_limit(120s)
  tab = open_tab("/")
  tab.click("Cast -oat")
  play(tab, "rl".repeat(500))
  for _ in 0..999 { tab.press("z") }
  expect tab.is_enabled("Undo")
  tab.press("z")
  expect tab.is_disabled("Undo") and tab.texts(css(".tally")) == ["1 spell cast · par 1"]
  tab.click("Restart")
  expect tab.texts(css(".tally")) == ["0 spells cast · par 1"]
}

test "Restart clears the room, and can be undone" {
  tab = open_tab("/")
  tab.click("Cast -oat")
  tab.press("r")
  tab.press("r")
  expect tab.texts(css(".tag")) == ["cat", "bat", "door"]
  tab.press("z")
  expect tab.texts(css(".tag")) == ["coat", "boat", "door"]
  expect tab.texts(css(".tally")) == ["1 spell cast · par 1"]
}

test "a traveler who sinks their own boat can only take it back" {
  tab = open_tab("/")
  tab.click("Cast -oat")
  for _ in 0..4 { tab.press("right") }
  tab.click("Cast -ail")
  expect tab.is_visible("Splash! You're in the water.") and tab.is_disabled("Cast -oat")
  tab.press("left")
  expect tab.attribute(css(".traveler"), "data-at") == "4,2"
  tab.press("enter")
  expect tab.texts(css(".tag")) == ["coat", "boat", "door"]
  tab.press("right")
  expect tab.attribute(css(".piece[data-noun=boat]"), "data-at") == "5,2"
}

test "a click walks and rows to a square, and is undone in one go" {
  tab = open_tab("/")
  tab.click(css(".target[data-at='6,0']"))
  expect tab.texts(role(:status)) == ["You can't get there from here."]
  tab.click("Cast -oat")
  tab.click(css(".target[data-at='6,0']"))
  wait(2s)
  expect tab.attribute(css(".traveler"), "data-at") == "6,0"
  tab.click("Undo")
  expect tab.attribute(css(".traveler"), "data-at") == "0,2"
  expect tab.attribute(css(".piece[data-noun=boat]"), "data-at") == "4,2"
}

test "a spell, a key or Undo cuts a walk short" {
  for (interruption, stops_at) in [("spell", "1,2"), ("up", "1,1"), ("z", "0,2")] {
    tab = open_tab("/")
    tab.click("Cast -oat")
    tab.click(css(".target[data-at='7,2']"))
    if interruption == "spell" { tab.click("Cast -ole") } else { tab.press(interruption) }
    wait(2s)
    expect tab.attribute(css(".traveler"), "data-at") == stops_at
  }
}

test "leaving a room earns stars by its par, and leads to the next" {
  tab = open_tab("/")
  play(tab, "oar>ate ate>oar at>oat rrrrrrr")
  expect tab.texts(css(".outcome p")) == ["You cast 3 spells. It can be done in 1."]
  expect tab.attribute(css(".outcome .stars"), "aria-label") == "1 of 3 stars"
  tab.click("Play again")
  play(tab, "at>oat rrrrrrr")
  expect tab.texts(css(".outcome p")) == ["You cast 1 spell. It can't be done in fewer."]
  expect tab.count(css(".outcome .earned")) == 3
  tab.press("enter")
  expect tab.texts(css("h2")) == ["Room 2 of 18 Overgrown"]
  expect tab.texts(css(".tally")) == ["0 spells cast · par 1"] and tab.is_disabled("Undo")
  tab.reload()
  expect tab.texts(css("h2")) == ["Room 2 of 18 Overgrown"]
  expect tab.texts(css(".tag")) == ["sedge", "gale", "hedge", "door", "sedge", "ledge"]
}

const solutions: List<Text> = [
  "at>oat rrrrrrr",
  "ail>oat rrrurrdrr",
  "uruu at>oat drrrrrur",
  "at>oat rrrrrruur",
  "air>og rrrrruurr",
  "ite>ee rrrrurdrr",
  "urrrrr og>oar drr",
  "at>ole drdrrurr ole>air urrdddd",
  "urrrrr ail>air og>edge drr",
  "ail>oat drrrrrur oat>ate drddd",
  "urrrr og>ate rdrrulu ate>oar r",
  "at>ole ddrurur ole>og og>oat rdrruu",
  "air>ole rd ole>air rrrr air>at dddll",
  "ee>eer edge>ole rrrrdddllll",
  "air>ail uurrrdr ail>air og>ail drrur",
  "ee>ole rrr oar>eer drrr ole>ail eer>oar ur",
  "ate>eer oar>og uurrrrru og>ate dlluru eer>oar l",
  "ail>ole rrdddd ole>ail lu ail>ole rurd ole>at dlu at>oat ruurrrrddd",
]

test "every room can be played at par, and the last one lifts the curse" {
  tab = open_tab("/")
  for i, solution in solutions {
    play(tab, solution)
    expect (i, tab.count(css(".outcome .earned"))) == (i, 3)
    if i < 17 { tab.click("Next room") }
  }

  expect tab.is_visible("The curse is lifted!") and tab.is_visible("You have 54 of 54 stars.")
  tab.click("See all rooms")
  expect tab.count(css("dialog .earned")) == 54
}

test "the help opens from the keyboard, and Escape gives the keys back to the game" {
  tab = open_tab("/")
  tab.press("?")
  expect tab.is_visible(role(:dialog, "How to play"))
  tab.press("right")
  expect tab.attribute(css(".traveler"), "data-at") == "0,2"
  tab.press("escape")
  tab.press("right")
  expect tab.attribute(css(".traveler"), "data-at") == "1,2"
}

test "a room that's left by a click is scored too" {
  tab = open_tab("/")
  tab.click("Cast -oat")
  tab.click(css(".target[data-at='7,2']"))
  wait(2s)
  tab.click("Rooms")
  expect tab.texts(css(".total")) == ["3 of 54 stars"]
}

test "the busiest room fits a small phone" {
  tab = open_tab("/")
  tab.resize(320, 640)
  enter_room(tab, "17. The Gatehouse")
  expect not tab.overflows_horizontally(css("html"))
}

test "nothing that a player does breaks the page" {
  set_time_limit(120s)
  tab = open_tab("/")
  tab.run_random_steps(80)
}

test "a step says what blocked it, and what a push did" {
  tab = open_tab("/")
  enter_room(tab, "3. No Such Word")
  play(tab, "rruur")
  expect tab.texts(role(:status)) == ["The cat is in the way, and won't be pushed."]
  play(tab, "dluu")
  expect tab.texts(role(:status)) == ["The hat sinks."]
}

test "once the traveler is out or in trouble, a click or the hint's key does nothing" {
  tab = open_tab("/")
  play(tab, each("at>oat rrrrrrr", "at>oat rrrr oat>ail"))
  before = tab.screen()
  tab.click(css(".target[data-at='0,2']"))
  tab.press("h")
  wait(2s)
  expect tab.screen() == before
}
