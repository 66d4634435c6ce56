import json
import test_tabs { css, open_tab, role }
import ./helpers/on_page { ask_for_hint, make_hat_room, paint, play, run_check, tiles_shown }
import ./helpers/samples { hat_room, hat_room_solution }
import ./levels
import ./scores { Scores }

with test_tabs

test "a made room plays like any other, with Undo, Restart, hints and stars" {
  tab = open_tab("/#workshop")
  make_hat_room(tab, "Hats Off")
  tab.click("Play")
  expect tab.texts(css("h2")) == ["A made room Hats Off"] and tiles_shown(tab) == hat_room.tiles
  expect tab.texts(css(".tally")) == ["0 spells cast · par 2"]
  play(tab, "at>oat")
  expect tab.has_text(role(:status), "“hoat”")
  expect ask_for_hint(tab, within: 5s).starts_with("It takes 2 more spells.")
  play(tab, "rr at>og r")
  tab.press("r")
  expect tiles_shown(tab) == hat_room.tiles
  tab.press("z")
  play(tab, "og>ole rrrr")
  expect tab.texts(css(".outcome p")) == ["You cast 2 spells. It can't be done in fewer."]
  expect tab.count(css(".outcome .earned")) == 3
}

test "a made room neither offers a next room nor lifts the curse" {
  tab = open_tab("/#workshop")
  solved = Scores { best: Map.of(levels.all[..each(0, 18)], level => (level.title, Size(9))) }
  tab.store(:local, "scores", json.encode(solved))
  make_hat_room(tab, "Hats Off")
  tab.click("Play")
  play(tab, hat_room_solution)
  expect tab.texts(css(".outcome h3")) == ["Through the door!"]
  expect tab.texts(css(".outcome button")) == ["Play again", "See all rooms"]
}

test "a draft can't be used unless it has both a par and a title" {
  tab = open_tab("/#workshop")
  uses = ["Play", "Save", "Share"]
  expect uses.all(it => tab.is_disabled(it))
  make_hat_room(tab, "")
  expect uses.all(it => tab.is_disabled(it))
  tab.type("Title", "Hats Off")
  expect uses.all(it => tab.is_enabled(it))
  paint(tab, :thing(:rat), 7, 1)
  expect uses.all(it => tab.is_disabled(it))
  expect run_check(tab) == "There's no way out of this room."
  expect uses.all(it => tab.is_disabled(it))
}
