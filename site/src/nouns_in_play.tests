// What ghee, a knee, a mere, a mite and a seer do, as a player meets them on the page.
import test_tabs { BrowserTab, css, open_tab, role }
import ./helpers/on_page {
  copy_link, enter_room, paint, play, run_check, tiles_shown, wait_until_opened,
}
import ./words { Noun }

with test_tabs

const par_one = "There's a way out, and the par is 1."

// A room whose only way to the door is by column 5, row 3, with some things put down in that row.
fn walled_room(things: [(Noun, Int)]) -> BrowserTab {
  tab = open_tab("/#workshop")
  paint(tab, :thing(:door), 8, 3)
  for row in [1, 2, 4, 5] { paint(tab, :ground(:wall), 5, row) }
  for (noun, column) in things { paint(tab, :thing(noun), column, 3) }
  tab
}

test "in room 2 the gale becomes ghee, which is pushed until the hedge stops it" {
  tab = open_tab("/")
  enter_room(tab, "2. Overgrown")
  play(tab, "ail>ee")
  expect tab.texts(role(:status)) == ["gale → ghee."]
  expect tab.texts(css(".tally")) == ["1 spell cast · par 1"]
  play(tab, "rrr")
  expect tab.texts(css(".tag[data-at='3,2']")) == ["ghee"]
  expect tab.attribute(css(".traveler"), "data-at") == "2,2"
}

test "in room 9 the pail and the mail become a pier and a mere, and Undo brings both back" {
  tab = open_tab("/")
  enter_room(tab, "9. Log Jam")
  play(tab, "ail>eer")
  expect tab.texts(css(".tag")) == ["pier", "hog", "log", "door", "mere"]
  tab.click("Undo")
  expect tab.texts(css(".tag")) == ["pail", "hog", "log", "door", "mail"]
}

test "in room 13 the hare still keeps the mare from becoming a mere" {
  tab = open_tab("/")
  enter_room(tab, "13. The Menagerie")
  play(tab, "air>eer")
  expect tab.texts(role(:status))
    == ["The hare would become “here”, which isn't in the book. Nothing changes."]
  expect tab.texts(css(".tag")) == ["bear", "hare", "pear", "mare", "door"]
  expect tab.texts(css(".tally")) == ["0 spells cast · par 3"]
}

test "a sole becomes a seer, which opens the gate, and nothing says that a key did" {
  tab = walled_room([(:sole, 4), (:gate, 5)])
  expect run_check(tab) == par_one
  tab.click("Play")
  play(tab, "rrrr")
  expect tab.texts(role(:status)) == ["The gate is locked. It needs a key or a seer beside it."]
  play(tab, "l ole>eer")
  expect tab.texts(role(:status)) == ["sole → seer. The gate swings open."]
  expect tab.texts(css(".tag")) == ["seer", "door"] and not tab.has_text(css("main"), "key")
}

test "a seer that starts beside a gate is refused" {
  tab = walled_room([(:seer, 4), (:gate, 5)])
  expect run_check(tab) == "The gate at column 5, row 3 would swing open before the first move."
}

test "a mat becomes a mite, which eats the hedge" {
  tab = walled_room([(:mat, 4), (:hedge, 5)])
  expect run_check(tab) == par_one
  tab.click("Play")
  play(tab, "at>ite")
  expect tab.texts(role(:status)) == ["mat → mite. The hedge is eaten."]
  expect tab.texts(css(".tag")) == ["mite", "door"]
}

test "a knee travels by link, and won't budge until it's a note" {
  maker = walled_room([(:knee, 5)])
  expect run_check(maker) == par_one
  drawn = tiles_shown(maker)
  maker.click("Share")

  tab = open_tab(copy_link(maker), browser: "friend")
  wait_until_opened(tab)
  expect tiles_shown(tab) == drawn
  play(tab, "rrrr")
  expect tab.attribute(css(".traveler"), "data-at") == "3,2"
  expect tab.texts(css(".tag[data-at='4,2']")) == ["knee"]
  play(tab, "ee>oat")
  expect tab.texts(css(".tag[data-at='4,2']")) == ["note"]
  play(tab, "rrrr")
  expect tab.texts(css(".outcome p")) == ["You cast 1 spell. It can't be done in fewer."]
}

test "a mere can't be stepped into until it's a mat" {
  tab = walled_room([(:mere, 5)])
  expect run_check(tab) == par_one
  tab.click("Play")
  play(tab, "rrrr")
  expect tab.texts(role(:status)) == ["You can't swim. You need something that floats."]
  expect tab.attribute(css(".traveler"), "data-at") == "3,2"
  play(tab, "eer>at")
  expect tab.texts(css(".tag[data-at='4,2']")) == ["mat"]
  play(tab, "rrrr")
  expect tab.is_visible("Through the door!")
}

test "ghee on water is refused, since it would sink" {
  tab = walled_room([(:ghee, 5)])
  paint(tab, :ground(:water), 5, 3)
  expect run_check(tab) == "The ghee at column 5, row 3 would sink before the first move."
}
