// Links and saved rooms from earlier versions of the page.
import json
import test_tabs { css, open_tab, role }
import ./helpers/on_page {
  edit_saved, open_link_to, play, play_saved, saved_rooms, tiles_shown, visit_link,
  wait_until_opened,
}
import ./helpers/samples { blueprint_of, hog, kale, six_sails, soles }

with test_tabs

// The version with 62 nouns wrote this.
const kale_link = "/#room=o5v21XsidGl0bGUiOiJLYWxlIiwiYmx1ZXByaW50Ijp7InRpbGVzIjpbIkAiLCIuIiwiLiIsIi4iLCIuIiwiLiIsIiMiLHsidyI6ImdhbGUifSwiLiIsIi4iLHsiZiI6ImthbGUifSwiLiIsIi4iLCIuIiwiIyIsIiMiLCIuIiwiLiIsIi4iLHsiZiI6ImthbGUifSwiLiIsIi4iLHsiZiI6ImhlZGdlIn0seyJmIjoiZG9vciJ9LCIuIiwiLiIseyJmIjoia2FsZSJ9LCIuIiwiLiIsIi4iLCIjIiwiIyIsIi4iLCIuIiwiLiIsIi4iLCIuIiwiLiIsIi4iLCIjIl19fQ"

test "Kale opens from its old link and from its old saved copy, and two spells earn three stars" {
  set_time_limit(300s)
  tab = open_tab("/")
  if each(false, true) {
    visit_link(tab, kale_link)
  } else {
    design = json.fill(`{"title":"Kale","blueprint":?}`, kale)
    entry = `{"id":"a","par":2,"book_size":62,"design":` + design + "}"
    tab.store(:local, "my_rooms", `{"entries":[` + entry + "]}")
    play_saved(tab, "Kale")
  }

  expect tab.texts(css("h2")) == ["A made room Kale"] and tiles_shown(tab) == kale.tiles
  expect tab.texts(css(".tally")) == ["0 spells cast · best known 2"]
  play(tab, "oar>eer eer>oar rrrrrddrr")
  expect tab.count(css(".outcome .earned")) == 3
  tab.click("Save")
  expect saved_rooms(tab) == ["Kale, best known 2, 3 stars"]
}

const three_sails = blueprint_of([
  ". . sail .    . #    . .",
  ". . .    .    . #    . .",
  "@ . .    sail . pear . door",
  ". . sail .    . #    . .",
  ". . .    .    . #    . .",
])

test "a best known is shown in the room, the Share dialog, the list and the Workshop" {
  set_time_limit(300s)
  tab = open_link_to("Old", each(soles, six_sails, three_sails))
  expect tab.texts(css(".tally")) == ["0 spells cast · best known 4"]
  tab.click("Share")
  expect tab.has_text(css("dialog"), "“Old”, whose best known is 4.")
  tab.click("Close")
  tab.click("Save")
  expect saved_rooms(tab) == ["Old, best known 4, 0 stars"]
  tab.reload()
  wait_until_opened(tab)
  expect saved_rooms(tab) == ["Old, best known 4, 0 stars"]

  edit_saved(tab, "Old")
  expect tab.texts(role(:status)) == ["There's a way out, and the best known is 4."]
  tab.type("Title", "Renamed")
  tab.click("Save")
  expect saved_rooms(tab) == ["Renamed, best known 4, 0 stars"]
}

test "a room with a best known is played with the whole book" {
  set_time_limit(120s)
  tab = open_link_to("Six Sails", six_sails)
  play(tab, "ail>eer")
  expect tab.count(css(".tag", text: "seer")) == 6
}

test "fewer spells than the best known earn three stars, and aren't said to be the fewest" {
  set_time_limit(120s)
  tab = open_link_to("Hog", hog)
  expect tab.texts(css(".tally")) == ["0 spells cast · best known 5"]
  play(tab, "ee>eer rrrrddr eer>ail oar>eer eer>oar rr")
  expect tab.texts(css(".outcome p"))
    == ["You cast 4 spells. That beats the best known, which is 5."]
  expect tab.count(css(".outcome .earned")) == 3
  tab.click("Save")
  expect saved_rooms(tab) == ["Hog, best known 5, 3 stars"]
}

// The version with 62 nouns gave up on this. The next passed it, with 54,000 positions.
test "a room that only passed because its sea can sink as a seer still opens" {
  set_time_limit(120s)
  tab = open_link_to("Boats", blueprint_of([
    "@     .    .    . . #    ~sea .",
    ".     boat .    . . #    .    .",
    ".     kale sail . . boat .    door",
    ".     .    .    . . #    .    .",
    "sedge .    .    . . #    .    .",
  ]))

  expect tab.texts(css(".tally")) == ["0 spells cast · best known 3"]
}
