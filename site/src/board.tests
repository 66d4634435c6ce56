import test_tabs { BrowserTab, css, open_tab }
import ./helpers/on_page { enter_room, play }

with test_tabs

fn is_at(tab: BrowserTab, kind: Str, square: Str) -> Bool {
  tab.count(css(".{kind}[data-at='{square}']")) == 1
}

test "the squares that a bear guards are marked, until it's a bog" {
  tab = open_tab("/")
  enter_room(tab, "5. Trust Your Ear")
  expect tab.count(css(".guarded")) == 2
  expect is_at(tab, "guarded", "2,2") and is_at(tab, "guarded", "4,2")
  play(tab, "air>og")
  expect tab.count(css(".guarded")) == 0
}

test "water that a troll guards is marked, since it can't be rowed to" {
  tab = open_tab("/")
  enter_room(tab, "16. The Troll's Lake")
  play(tab, "r ee>ole rurrr")
  expect is_at(tab, "traveler", "4,1") and tab.is_visible("The troll won't let you that close.")
  expect is_at(tab, "guarded", "5,1")
}

test "the things that rhyme by sound are ringed, and the one that only looks alike isn't" {
  tab = open_tab("/")
  enter_room(tab, "5. Trust Your Ear")
  tab.click("Change -air")
  expect tab.count(css(".halo")) == 3
  expect ["1,2", "3,2", "6,3"].all(square => is_at(tab, "halo", square))
  play(tab, "air>og")
  expect tab.texts(css(".tag")) == ["gear", "door", "log", "bog", "hog"]
}

test "a hat that has sunk leaves the room, the panel and its rhyme" {
  tab = open_tab("/")
  enter_room(tab, "3. No Such Word")
  play(tab, "at>oat")
  expect tab.texts(css(".missing[data-at='1,2']")) == ["hoat?"]
  play(tab, "uruu")
  expect tab.attribute(css(".piece[data-noun=hat]"), "data-fate") == "sunk"
  expect tab.texts(css(".tag")) == ["door", "cat", "bat"]
  expect tab.texts(css(".inventory .name")) == ["bat", "cat", "door"]
  expect tab.count(css(".halo")) == 2 and tab.count(css(".missing")) == 0
}

test "a boat in a moat shows both names, one below the other" {
  tab = open_tab("/")
  enter_room(tab, "4. Mind the Mats")
  play(tab, "at>oat rrr")
  expect tab.texts(css(".tag[data-at='4,2']")) == ["boat", "moat"]
  expect tab.count(css(".tag[data-at='4,2'] [transform='translate(50 114)']")) == 1
}

test "a screen reader is told where everything is" {
  tab = open_tab("/")
  play(tab, "ru")
  expect tab.attribute(css(".board"), "aria-label")
    == "You are at column 2, row 2. The room has: cat at column 4, row 3; bat at column 5, row 3; door at column 8, row 3."
}

test "the river and the bat are drawn in the columns and rows that the room gives" {
  tab = open_tab("/")
  expect tab.count(css(".board [transform='translate(400 200)'] > .water")) == 1
  expect tab.count(css(".board [transform='translate(200 400)'] > .flagstone")) == 1
  expect tab.count(css(".board [transform='translate(300 0)'] > .flagstone")) == 0
  expect tab.attribute(css(".piece[data-noun=bat]"), "style") is some(style)
    and style.contains("400px 200px")
}

test "the ring stays on the things that were just changed" {
  tab = open_tab("/")
  enter_room(tab, "8. The Far Shore")
  play(tab, "at>ole")
  expect tab.count(css(".halo")) == 2
  expect is_at(tab, "halo", "6,1") and is_at(tab, "halo", "1,2")
}
