// Links and saved rooms from earlier versions of the page.
import json
import test_tabs { css, open_tab }
import ./helpers { kale, play, play_saved, saved_rooms, tiles_shown, wait_until_opened }

with test_tabs

// The version with 62 nouns wrote this.
const kale_link = "/#room=o5v21XsidGl0bGUiOiJLYWxlIiwiYmx1ZXByaW50Ijp7InRpbGVzIjpbIkAiLCIuIiwiLiIsIi4iLCIuIiwiLiIsIiMiLHsidyI6ImdhbGUifSwiLiIsIi4iLHsiZiI6ImthbGUifSwiLiIsIi4iLCIuIiwiIyIsIiMiLCIuIiwiLiIsIi4iLHsiZiI6ImthbGUifSwiLiIsIi4iLHsiZiI6ImhlZGdlIn0seyJmIjoiZG9vciJ9LCIuIiwiLiIseyJmIjoia2FsZSJ9LCIuIiwiLiIsIi4iLCIjIiwiIyIsIi4iLCIuIiwiLiIsIi4iLCIuIiwiLiIsIi4iLCIjIl19fQ"

test "Kale opens from its old link and from its old saved copy, and two spells earn three stars" {
  set_time_limit(300s)
  tab = open_tab("/")
  if each(false, true) {
    tab.visit(kale_link)
    wait_until_opened(tab)
  } else {
    design = json.fill(`{"title":"Kale","blueprint":?}`, kale)
    entry = `{"id":"a","par":2,"book_size":62,"design":` + design + "}"
    tab.store(:local, "my_rooms", `{"entries":[` + entry + "]}")
    play_saved(tab, "Kale")
  }

  expect tab.texts(css("h2")) == ["A made room Kale"] and tiles_shown(tab) == kale.tiles
  expect tab.texts(css(".tally")) == ["0 spells cast · best known 2"]
  play(tab, "oar>eer eer>oar rrrrrddrr")
  expect tab.count(css(".outcome .earned")) == 3
  tab.click("Save")
  expect saved_rooms(tab) == ["Kale, best known 2, 3 stars"]
}
