import test_tabs { BrowserTab, css, open_tab, role }
import ./helpers/on_page {
  edit_saved, enter_room, make_hat_room, open_link_to, paint, play, play_saved, run_check,
  saved_rooms, start_from, tiles_shown, wait_until_opened,
}
import ./helpers/samples { copy_of_room, hat_room, hat_room_solution, pea }

with test_tabs

fn reload(tab: BrowserTab) {
  tab.reload()
  wait_until_opened(tab)
}

// The hat room has been saved under `title`, and left at par.
fn tab_with_stars(title: Str) -> BrowserTab {
  tab = open_tab("/#workshop")
  make_hat_room(tab, title)
  tab.click("Save")
  play_saved(tab, title)
  play(tab, hat_room_solution)
  tab
}

test "a saved room has its own stars, even under the title of one of the eighteen" {
  tab = tab_with_stars("A Cat and a Bat")
  reload(tab)
  expect saved_rooms(tab) == ["A Cat and a Bat, par 2, 3 stars"]
  tab.click("Rooms")
  expect tab.texts(css(".total")) == ["0 of 54 stars"]
  expect tab.count(css("[data-chapter=first_words] .earned")) == 0
  tab.click(css("dialog b", text: "1. A Cat and a Bat"))
  expect tiles_shown(tab) == copy_of_room(1).tiles
  expect tab.texts(css(".tally")) == ["0 spells cast · par 1"]
}

test "renaming keeps the stars, and a changed square replaces the room and starts afresh" {
  tab = tab_with_stars("A Cat and a Bat")
  edit_saved(tab, "A Cat and a Bat")
  tab.type("Title", "Hats Off")
  tab.click("Save")
  expect saved_rooms(tab) == ["Hats Off, par 2, 3 stars"]

  // The room that's in play has the new title, and is still won.
  tab.click("Back to the game")
  expect tab.texts(css("h2")) == ["A made room Hats Off"] and tab.is_visible("Through the door!")

  edit_saved(tab, "Hats Off")
  paint(tab, :ground(:wall), 2, 1)
  expect run_check(tab) == "There's a way out, and the par is 2. Saving replaces “Hats Off”."
  tab.click("Save")
  expect saved_rooms(tab) == ["Hats Off, par 2, 0 stars"]
  tab.click("Back to the game")
  expect tiles_shown(tab) == hat_room.painted(1, :ground(:wall)).tiles
}

test "a changed copy of a saved room is listed beside it, and an unchanged one only renames it" {
  tab = tab_with_stars("Hats Off")
  tab.click("Workshop")
  start_from(tab, "Hats Off")
  tab.type("Title", "Renamed")
  _ = run_check(tab)
  tab.double_click("Save")
  expect saved_rooms(tab) == ["Renamed, par 2, 3 stars"]
  paint(tab, :thing(:gnat), 7, 1)
  tab.type("Title", "Gnat")
  _ = run_check(tab)
  tab.click("Save")
  expect saved_rooms(tab) == ["Renamed, par 2, 3 stars", "Gnat, par 1, 0 stars"]
}

test "a copy of one of the eighteen shares no score with it, in either direction" {
  tab = open_tab("/")
  play(tab, "oar>ate ate>oar at>oat rrrrrrr")
  scores = tab.stored(:local, "scores")
  tab.visit("/#workshop")
  start_from(tab, "1. A Cat and a Bat")
  _ = run_check(tab)
  tab.click("Save")
  expect saved_rooms(tab) == ["A Cat and a Bat, par 1, 0 stars"]
  tab.click("Play")
  play(tab, "at>oat rrrrrrr")
  expect saved_rooms(tab) == ["A Cat and a Bat, par 1, 3 stars"]
  expect scores is not none and tab.stored(:local, "scores") == scores
}

fn tamper(tab: BrowserTab, was: Str, now: Str) {
  saved = tab.stored(:local, "my_rooms") else panic("nothing is saved")
  expect saved.contains(was)
  tab.store(:local, "my_rooms", saved.replace(was, now))
}

test "a saved room is checked afresh when it's opened, so a stale par is put right" {
  tab = tab_with_stars("Hats Off")
  enter_room(tab, "2. Overgrown")
  tamper(tab, `"par":2,"book_size":`, `"par":3,"book_size":1`)
  expect saved_rooms(tab) == ["Hats Off, Open it to see its par, 0 stars"]
  play_saved(tab, "Hats Off")
  expect tab.texts(css(".tally")) == ["0 spells cast · par 2"]
  expect saved_rooms(tab) == ["Hats Off, par 2, 3 stars"]
}

test "a saved room that has no way out can't be played" {
  tab = tab_with_stars("Hats Off")
  enter_room(tab, "2. Overgrown")
  tamper(tab, `"hat"`, `"rat"`)
  play_saved(tab, "Hats Off")
  expect tab.texts(role(:alert)) == ["“Hats Off” fails the check. There's no way out of this room."]
  tab.click("Close")
  expect tab.texts(css("h2")) == ["Room 2 of 18 Overgrown"]
}

test "a room isn't said to be saved when storage is full" {
  tab = open_tab("/#workshop")
  make_hat_room(tab, "Hats Off")
  tab.set_storage_full(true)
  tab.click("Save")
  expect tab.texts(css(".notice")) == ["This browser couldn't store the room."]
  tab.type("Title", "Hats On")
  tab.set_storage_full(false)
  tab.click("Save")
  reload(tab)
  expect saved_rooms(tab) == ["Hats On, par 2, 0 stars"]
}

test "a reload comes back to the made room, and not to one of the eighteen with its title" {
  tab = tab_with_stars("Overgrown")
  reload(tab)
  expect tab.texts(css("h2")) == ["A made room Overgrown"] and tiles_shown(tab) == hat_room.tiles
  tab.click("Workshop")
  reload(tab)
  expect tab.texts(css("h2")) == ["Workshop"]
  enter_room(tab, "3. No Such Word")
  reload(tab)
  expect tab.texts(css("h2")) == ["Room 3 of 18 No Such Word"]
}

test "a room is deleted only once the player confirms, even while it's being played" {
  tab = tab_with_stars("Hats Off")
  tab.click("Rooms")
  tab.click("Delete Hats Off")
  tab.click("Cancel")
  tab.click("Close")
  expect saved_rooms(tab) == ["Hats Off, par 2, 3 stars"]

  tab.click("Rooms")
  tab.click("Delete Hats Off")
  tab.click(css(".confirm-buttons .danger"))
  tab.click("Close")
  for _ in 0..2 {
    expect saved_rooms(tab) == [] and tab.texts(css("h2")) == ["Room 1 of 18 A Cat and a Bat"]
    reload(tab)
  }
}

test "two tabs keep each other's saved rooms and scores, while one is asking about a deletion" {
  first = tab_with_stars("Hats Off")
  second = open_tab("/#workshop")
  wait_until_opened(second)
  first.click("Rooms")
  first.click("Delete Hats Off")
  start_from(second, "2. Overgrown")
  _ = run_check(second)
  second.click("Save")
  second.click("Play")
  play(second, "ail>oat rrrurrdr")
  first.click(css(".confirm-buttons .danger"))
  play(second, "r")
  first.click("Close")
  for tab in [first, second] { expect saved_rooms(tab) == ["Overgrown, par 1, 3 stars"] }
}

test "the longest title fits a small phone, in the game, the list and the Workshop" {
  title = "W".repeat(40)
  tab = tab_with_stars(title)
  tab.resize(320, 640)
  expect not tab.overflows_horizontally(css("html"))
  tab.click("Rooms")
  expect not tab.overflows_horizontally(css("dialog"))
  tab.click("Delete {title}")
  expect not tab.overflows_horizontally(css("dialog.confirm"))
  tab.click("Cancel")
  tab.click("Edit {title}")
  paint(tab, :ground(:wall), 2, 1)
  expect run_check(tab).contains(title) and not tab.overflows_horizontally(css("html"))
}

test "an edit that's saved while it's being tried out replaces its room too" {
  tab = tab_with_stars("Hats Off")
  edit_saved(tab, "Hats Off")
  paint(tab, :thing(:gnat), 7, 1)
  _ = run_check(tab)
  tab.click("Play")
  play(tab, "at>oat")
  tab.click("Save")
  expect saved_rooms(tab) == ["Hats Off, par 1, 0 stars"]
  expect tab.texts(css(".tally")) == ["1 spell cast · par 1"]
}

test "Save says whether it added a room, gave one a new title or replaced its layout" {
  tab = open_tab("/#workshop")
  start_from(tab, "2. Overgrown")
  _ = run_check(tab)
  tab.click("Save")
  expect tab.texts(css(".notice")) == ["It's saved under My rooms."]

  tab.type("Title", "Mine")
  tab.click("Save")
  expect tab.texts(css(".notice"))
    == ["This layout is already under My rooms, and is listed with this title."]

  paint(tab, :ground(:wall), 3, 1)
  _ = run_check(tab)
  tab.click("Save")
  expect tab.texts(css(".notice")) == ["It's saved under My rooms, in place of the old layout."]
  expect saved_rooms(tab) == ["Mine, par 1, 0 stars"]
}

fn save_as(tab: BrowserTab, title: Str) {
  tab.type("Title", title)
  _ = run_check(tab)
  tab.click("Save")
}

test "an edit that's given another saved room's layout only renames that other room" {
  tab = open_tab("/#workshop")
  start_from(tab, "2. Overgrown")
  save_as(tab, "Plain")
  start_from(tab, "2. Overgrown")
  paint(tab, :ground(:wall), 3, 1)
  save_as(tab, "Walled")

  edit_saved(tab, "Plain")
  paint(tab, :ground(:wall), 3, 1)
  save_as(tab, "Third")
  expect saved_rooms(tab) == ["Plain, par 1, 0 stars", "Third, par 1, 0 stars"]
  play_saved(tab, "Plain")
  expect tiles_shown(tab)[2] == :floor and tiles_shown(tab) == copy_of_room(2).tiles
}

fn press_edit_on_pea(tab: BrowserTab) {
  tab.click("Rooms")
  tab.click("Edit Pea")
}

test "Edit asks before it replaces an unsaved draft, which Undo can then bring back" {
  tab = open_link_to("Pea", pea)
  tab.click("Save")
  tab.click("Workshop")
  start_from(tab, "2. Overgrown")
  paint(tab, :ground(:wall), 3, 1)
  unsaved = copy_of_room(2, [(:ground(:wall), 3, 1)]).tiles

  press_edit_on_pea(tab)
  expect tab.is_visible("Replace your draft?")
  tab.click("Cancel")
  expect tab.is_visible("Edit Pea")
  tab.reload()
  wait_until_opened(tab)
  expect tiles_shown(tab) == unsaved and tab.value("Title") == "Overgrown"

  press_edit_on_pea(tab)
  tab.click("Replace")
  expect tab.count(css("dialog")) == 0 and tiles_shown(tab) == pea.tiles
  expect tab.texts(role(:status)) == ["There's a way out, and the par is 1."]
  tab.click("Undo")
  expect tiles_shown(tab) == unsaved and tab.value("Title") == "Overgrown"
}

test "Edit doesn't ask if the draft is untouched, or has a saved room's squares" {
  tab = open_link_to("Pea", pea)
  tab.click("Save")
  for _ in 0..2 {
    press_edit_on_pea(tab)
    expect tab.count(css("dialog")) == 0 and tiles_shown(tab) == pea.tiles
    expect tab.value("Title") == "Pea"
    tab.type("Title", "Another title")
  }
}

test "a room that another tab changes while Edit is asking is edited as it then is" {
  tab = open_link_to("Pea", pea)
  tab.click("Save")
  other = open_tab("/#workshop")
  wait_until_opened(other)
  paint(other, :ground(:wall), 3, 1)
  press_edit_on_pea(tab)

  press_edit_on_pea(other)
  other.click("Replace")
  other.type("Title", "Renamed")
  other.click("Save")
  tab.click("Replace")
  expect tab.value("Title") == "Renamed" and tiles_shown(tab) == pea.tiles
}
