import test_tabs { BrowserTab, css, open_tab, wait }
import ./helpers/on_page { enter_room, play }

with test_tabs

fn stars_of_room(tab: BrowserTab, number: Int) -> Int {
  tab.count(css("[data-chapter=first_words] li:nth-child({number}) .earned"))
}

test "the map shows each room's best score, which a worse run doesn't lower" {
  tab = open_tab("/")
  play(tab, "at>oat rrrrrrr")
  tab.click("Play again")
  play(tab, "oar>ate ate>oar at>oat rrrrrrr")
  enter_room(tab, "2. Overgrown")
  play(tab, "ail>eer eer>oat rrrurrdrr")
  tab.reload()
  tab.press("m")
  expect [1, 2, 3].map(number => stars_of_room(tab, number)) == [3, 2, 0]
  expect tab.texts(css(".total")) == ["5 of 54 stars"]
  expect tab.texts(css("[data-chapter=last_lines] small"))
    == ["par 3", "par 2", "par 3", "par 4", "par 4", "par 5"]
}

test "two tabs keep each other's scores" {
  (first, second) = (open_tab("/"), open_tab("/"))
  enter_room(second, "2. Overgrown")
  play(first, "at>oat rrrrrr")
  play(second, "ail>oat rrrurrdrr")
  play(first, "r")
  second.click("Rooms")
  expect second.texts(css(".total")) == ["6 of 54 stars"]
}

test "choosing the room that's in play keeps its spells, and another stops a walk" {
  tab = open_tab("/")
  play(tab, "at>oat")
  enter_room(tab, "1. A Cat and a Bat")
  expect tab.texts(css(".tag")) == ["coat", "boat", "door"]
  tab.click(css(".target[data-at='7,2']"))
  enter_room(tab, "2. Overgrown")
  wait(2s)
  expect tab.attribute(css(".traveler"), "data-at") == "0,2"
}

test "the game starts afresh if what's saved can't be used" {
  tab = open_tab("/")
  tab.store(:local, "scores", `{"best": {"Overgrown": -1}}`)
  tab.store(:local, "room", `"A Room That's Gone"`)
  tab.reload()
  expect tab.texts(css("h2")) == ["Room 1 of 18 A Cat and a Bat"]
  tab.click("Rooms")
  expect tab.texts(css(".total")) == ["0 of 54 stars"]
}

test "each miniature shows its own room" {
  tab = open_tab("/")
  tab.click("Rooms")
  puddles =
    [1, 2, 6].map(n => tab.count(css("[data-chapter=first_words] li:nth-child({n}) .ground-water")))
  expect puddles == [10, 0, 2]
}
