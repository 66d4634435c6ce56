import test_tabs { BrowserTab, becomes_true, css, open_tab, wait }
import ./helpers/on_page {
  copy_link, enter_room, link_to, make_hat_room, open_workshop, paint, play, saved_rooms,
  tiles_shown, visit_link, wait_until_opened,
}
import ./helpers/samples { copy_of_room, empty_floor_with, hat_room, hat_room_solution, tangle }

with test_tabs

const odd_title = `Zoë's <b> & "co" #1? 100% 🐐`

fn all_that_is_saved(tab: BrowserTab) -> List<(Text, Text?)> {
  tab.stored_keys(:local).map(key => (key, tab.stored(:local, key)))
}

test "in a browser with nothing saved, a link opens the same squares, title and par" {
  maker = open_tab("/#workshop")
  make_hat_room(maker, odd_title)
  maker.click("Share")
  link = copy_link(maker)

  friend = open_tab(link, browser: "friend")
  wait_until_opened(friend)
  expect tiles_shown(friend) == hat_room.tiles and friend.texts(css("h2 bdi")) == [odd_title]
  expect friend.texts(css(".tally")) == ["0 spells cast · par 2"] and saved_rooms(friend) == []

  // Stars that were earned before it was saved count, and saving it again lists it once.
  play(friend, hat_room_solution)
  friend.click("Save")
  visit_link(friend, link)
  expect tiles_shown(friend) == hat_room.tiles
  friend.click("Save")
  expect saved_rooms(friend) == ["{odd_title}, par 2, 3 stars"]
}

test "the room in play and the list of rooms give the same link, which leaves no dialog open" {
  link = link_to("Hats Off", hat_room)
  tab = open_tab("/")
  visit_link(tab, link)
  play(tab, "rr at>og")
  tab.click("Save")
  tab.click("Share")
  expect copy_link(tab) == link
  tab.click("Close")
  tab.click("Rooms")
  tab.click("Share Hats Off")
  expect copy_link(tab) == link
  visit_link(tab, link)
  expect tab.count(css("dialog")) == 0
}

test "opening and saving a link leaves the draft alone, and doesn't replace the room it's an edit of" {
  tab = open_tab("/#workshop")
  make_hat_room(tab, "Mine")
  tab.click("Save")
  paint(tab, :ground(:wall), 2, 1)
  visit_link(tab, link_to("Theirs", copy_of_room(8)))
  tab.click("Save")
  expect saved_rooms(tab) == ["Mine, par 2, 0 stars", "Theirs, par 2, 0 stars"]
  tab.click("Workshop")
  expect tab.value("Title") == "Mine"
  expect tiles_shown(tab) == hat_room.painted(1, :ground(:wall)).tiles
}

test "a link isn't opened again by a reload once the player has moved on" {
  tab = open_tab(link_to("Hats Off", hat_room))
  wait_until_opened(tab)
  enter_room(tab, "2. Overgrown")
  tab.reload()
  wait(1s)
  expect tab.texts(css("h2")) == ["Room 2 of 18 Overgrown"]
}

test "a link that can't be read or fails the check says why, and changes nothing" {
  set_time_limit(120s)
  whole = link_to(odd_title, hat_room)
  (link, reason) = each(
    ("{whole[..whole.size - 3]}", "The link was cut short"),
    ("/#roo", "The link was cut short"),
    ("/#room=%E0%A4%", "The link was cut short"),
    (link_to("Rats", copy_of_room(1, [(:thing(:rat), 7, 1)])), "There's no way out"),
    (
      link_to("Wet", copy_of_room(1, [(:thing(:hat), 5, 2)])),
      "The hat at column 5, row 2 would sink",
    ),
    (link_to("Easy", copy_of_room(1, [(:thing(:door), 3, 1)])), "needs no spell"),
    (link_to("Knots", empty_floor_with(tangle)), "too tangled to check"),
  )

  first = open_tab("/")
  play(first, "at>oat rrrrrrr")
  open_workshop(first)
  make_hat_room(first, "Mine")
  first.click("Save")
  first.click("Play")
  before = all_that_is_saved(first)

  tab = open_tab(link)
  expect becomes_true(60s, () => tab.has_text(css("body"), reason))
  tab.click("Close")
  expect tab.texts(css("h2")) == ["A made room Mine"] and all_that_is_saved(tab) == before
}

test "the check of a link can be stopped, and then nothing comes of it" {
  tab = open_tab("/")
  play(tab, "at>oat")
  tab.visit(link_to("Knots", empty_floor_with(tangle)))
  tab.click("Stop")
  wait(60s)
  expect tab.count(css("dialog")) == 0 and tab.stored_keys(:local) == []
  expect tab.texts(css(".tag")) == ["coat", "boat", "door"]
}
