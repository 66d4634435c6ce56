import test_tabs { css, open_blank_tab, open_tab, role }
import ./helpers/on_page { open_workshop, paint, play, square_at, start_from, tiles_shown }
import ./helpers/samples { book_entries, copy_of_room, empty_floor_with, tangle }

with test_tabs

test "the Workshop starts with an empty floor, and shows each square as it's painted" {
  tab = open_tab("/")
  open_workshop(tab)
  expect tiles_shown(tab) == blueprint.empty_floor.tiles and tab.is_disabled("Undo")
  paint(tab, :ground(:water), 3, 2)
  paint(tab, :thing(:boat), 3, 2)
  paint(tab, :ground(:wall), 8, 5)
  paint(tab, :traveler, 2, 1)
  shown = tiles_shown(tab)
  expect [1, 10, 16, 39].map(i => shown[i]) == [:traveler, :on_water(:boat), :floor, :wall]
  expect tab.name_of(square_at(3, 2)) == "column 3, row 2: boat on water"
  paint(tab, :eraser, 3, 2)
  expect tiles_shown(tab)[10] == :water
}

test "choosing a noun shows what it does" {
  tab = open_tab("/#workshop")
  tab.click(role(:tab, "-oat"))
  tab.click(role(:radio, "goat"))
  expect tab.texts(css(".meaning"))
    == ["goat eats plants It eats every plant beside it, and you can push it."]
}

test "an edit that doesn't fit says why, and changes nothing" {
  tab = open_tab("/#workshop")
  for (brush, column, row) in tangle { paint(tab, brush, column, row) }
  paint(tab, :thing(:cat), 6, 3)
  expect tab.texts(role(:status)) == ["A room can have 8 things at most. Remove one first."]
  paint(tab, :ground(:wall), 1, 1)
  expect tab.texts(role(:status)) == ["The traveler is standing there. Move them first."]
  paint(tab, :traveler, 2, 2)
  expect tab.texts(role(:status)) == ["The traveler has to start on empty floor."]
  paint(tab, :thing(:cat), 7, 5)
  expect tab.texts(role(:status)) == ["A thing needs floor or water, and that's a wall."]
  expect tiles_shown(tab) == empty_floor_with(tangle).tiles and tab.is_visible("8 of 8")
}

test "Undo brings back a dog that was replaced, and it's still there after a reload" {
  tab = open_tab("/#workshop")
  paint(tab, :thing(:dog), 8, 5)
  paint(tab, :thing(:cat), 8, 5)
  paint(tab, :thing(:cat), 8, 5)
  tab.click("Undo")
  expect tab.texts(css(".tag")) == ["dog"]
  tab.reload()
  expect tiles_shown(tab) == empty_floor_with([(:thing(:dog), 8, 5)]).tiles
}

test "Undo doesn't erase what another tab has drawn" {
  (first, second) = (open_tab("/#workshop"), open_tab("/#workshop"))
  paint(first, :thing(:dog), 8, 5)
  paint(second, :thing(:cat), 1, 1)
  expect first.texts(css(".tag")) == ["cat", "dog"] and first.is_disabled("Undo")
}

test "the Workshop's keys leave the game as it was" {
  tab = open_tab("/")
  play(tab, "at>oat r")
  open_workshop(tab)
  paint(tab, :thing(:dog), 8, 5)
  for key in ["z", "z", "r", "d", "h"] { tab.press(key) }
  expect tab.count(css(".tag")) == 0
  tab.click("Back to the game")
  expect tab.texts(css(".tag")) == ["coat", "boat", "door"]
  expect tab.attribute(css(".traveler"), "data-at") == "1,2"
}

test "a finger paints the square that it's on, on a small phone" {
  tab = open_blank_tab()
  tab.add_touch_screen()
  tab.resize(320, 640)
  tab.visit("/#workshop")
  tab.tap(role(:tab, "-ole"))
  tab.tap(role(:radio, "mole"))
  tab.tap(square_at(8, 5))
  expect tab.texts(css(".tag[data-at='7,4']")) == ["mole"]
  button = tab.bounding_box(square_at(8, 5))
  drawn = tab.bounding_box(css("[transform='translate(700 400)'] > .grout"))
  expect (button.x - drawn.x).abs() < 1.0 and (button.y - drawn.y).abs() < 1.0
  expect not tab.overflows_horizontally(css("html"))
}

test "on a phone, a noun can be chosen, shows what it does, and can be put down" {
  tab = open_blank_tab()
  tab.add_touch_screen()
  tab.resize(320, 640)
  tab.visit("/#workshop")
  for i, (noun, _, ending, meaning) in book_entries {
    tab.tap(role(:tab, ending))
    tab.tap(role(:radio, noun.name))
    expect tab.texts(css(".meaning")) == ["{noun.name} {meaning}"]
    tab.tap(square_at(i + 1, 1))
    expect tab.texts(css(".tag[data-at='{i},0']")) == [noun.name]
    expect not tab.overflows_horizontally(css("html"))
  }
}

test "a room can be drawn by keyboard alone" {
  tab = open_tab("/#workshop")
  tab.focus(square_at(1, 1))
  for key in ["up", "right", "right", "down", "enter"] { tab.press(key) }

  // Tab goes by Undo, Check and the grounds to the endings, their panel and its nouns.
  for key in ["tab", "tab", "tab", "tab", "left", "tab", "tab", "down"] { tab.press(key) }
  expect tab.texts(css(".meaning .name")) == ["hare"]
  for _ in 0..7 {
    if not tab.is_focused(square_at(3, 2)) { tab.press("shift+tab") }
  }

  for key in ["left", "space"] { tab.press(key) }
  expect tiles_shown(tab) == empty_floor_with([(:ground(:wall), 3, 2), (:thing(:hare), 2, 2)]).tiles
}

test "a draft can start from a copy of a room, and Undo brings the old draft back" {
  tab = open_tab("/#workshop")
  paint(tab, :thing(:dog), 8, 5)
  start_from(tab, "16. The Troll's Lake")
  expect tiles_shown(tab) == copy_of_room(16).tiles and tab.value("Title") == "The Troll's Lake"
  start_from(tab, "An empty floor")
  expect tiles_shown(tab) == blueprint.empty_floor.tiles and tab.value("Title") == "Untitled"
  for _ in 0..2 { tab.click("Undo") }
  expect tab.texts(css(".tag")) == ["dog"]
}

test "a title is checked as it's typed, is undone in one go, and survives a reload" {
  tab = open_tab("/#workshop")
  complaint = "A title needs 1 to 40 characters."
  for (title, is_fine) in [("", false), ("🐐".repeat(40), true), ("a".repeat(41), false)] {
    tab.type("Title", title)
    expect tab.is_visible(complaint) != is_fine
  }

  tab.click("Undo")
  expect tab.value("Title") == "Untitled" and tab.is_disabled("Undo")
  tab.type("Title", "Maze")
  for key in ["z", "b", "m"] { tab.press_in("Title", key) }
  expect tab.count(css("dialog")) == 0
  typed = tab.value("Title")
  tab.reload()
  expect typed.starts_with("Maze") and tab.value("Title") == typed
}

test "in the Workshop, the book is narrowed to what the draft's things could become" {
  tab = open_tab("/#workshop")
  paint(tab, :thing(:tree), 8, 5)
  tab.press("b")
  tab.click("Only this room's openings")
  expect tab.texts(css("tbody .name")) == ["trail", "tree", "troll"]
}

test "the browser's Back leaves the Workshop for the room as it was, where Undo still works" {
  tab = open_tab("/")
  play(tab, "at>oat")
  open_workshop(tab)
  tab.back()
  expect tab.texts(css(".tag")) == ["coat", "boat", "door"]
  expect tab.texts(css(".tally")) == ["1 spell cast · par 1"]
  tab.press("ctrl+z")
  expect tab.texts(css(".tag")) == ["cat", "bat", "door"]
  expect tab.texts(css(".tally")) == ["0 spells cast · par 1"]
}
