import random
import test_tabs { BrowserTab, becomes_true, css, open_tab, role }
import ./blueprint { Blueprint, Brush, Tile }
import ./checking { Check, Passed }
import ./layout
import ./levels
import ./links
import ./made { Design, MadeRoom }
import ./plans { Move }
import ./room { Room, Step }
import ./route
import ./spells { Spell }
import ./things { Direction, Square, Thing }
import ./words { Noun, Rhyme }

// A room that has up to five short rows at its top left, and is otherwise all wall.
pub fn room_of(rows: [Str]) -> Room {
  var drawing = ""
  for y in 0..layout.height {
    row = rows.get(y) else ""
    drawing.add("{row} {"# ".repeat(layout.width - row.words().list().size)}")
  }

  Room(layout.parse(drawing) else panic("a bad drawing"))
}

// Takes a step for each letter, as in "rrd" for right, right and down. Returns the last one.
pub fn walk(edit room: Room, letters: Str) -> ignorable Step {
  var last = Step.walked
  for letter in letters.bytes { last = room.step(direction_of(letter)) }
  last
}

// Plays a move with real steps, so that a plan can't pass by jumping a wall.
pub fn follow(edit room: Room, move: Move) {
  for direction in route.find(room, move.from) else panic("the square can't be reached") {
    expect room.step(direction) == :walked
  }

  match move.deed {
    :step(direction) => expect room.step(direction) is not :blocked(_)
    :cast(spell) => room.cast(spell)
    :leave => {}
  }
}

// A copy of one of the eighteen, or an empty floor for 0, with some squares painted. Columns and
// rows count from 1.
pub fn made_from(number: Int, strokes: [(Brush, Int, Int)]) -> Blueprint {
  var drawn = if number == 0 {
    blueprint.empty_floor
  } else {
    blueprint.copy_of(levels.all[number - 1].layout())
  }

  for (brush, column, row) in strokes {
    drawn = drawn.painted((row - 1) * 8 + column - 1, brush) catch _ { panic("it doesn't fit") }
  }

  drawn
}

// One of the eighteen with a few squares changed, which often leaves it a puzzle.
pub fn altered_room(edit dice: random.Rng) -> Blueprint {
  var made = made_from(1 + dice.below(18), [])
  for _ in 0..=dice.below(6) {
    brush: Brush = match dice.below(8) {
      0..=2 => :thing(Noun.all[dice.below(Noun.all.size)])
      3 => :ground(:wall)
      4 => :ground(:water)
      5 => :ground(:floor)
      6 => :traveler
      else => :eraser
    }

    made = made.painted(dice.below(40), brush) catch _ { continue }
  }

  made
}

pub fn blueprint_of(rows: [Str]) -> Blueprint {
  blueprint.copy_of(layout.parse(rows.join(" ")) else panic("a bad drawing"))
}

pub fn link_to(title: Str, drawn: Blueprint) -> Text {
  "/#{links.write(Design { title, blueprint: drawn })}"
}

pub fn open_link_to(title: Str, drawn: Blueprint) -> BrowserTab {
  tab = open_tab(link_to(title, drawn))
  wait_until_opened(tab)
  tab
}

pub const pea = blueprint_of([
  ". .   . . #   . . .",
  ". .   . . #   . . .",
  "@ pea ~ . cat . . door",
  ". .   . . #   . . .",
  ". .   . . #   . . .",
])

pub const kale = blueprint_of([
  "@ . .    .    . . #     ~gale",
  ". . kale .    . . #     #",
  ". . .    kale . . hedge door",
  ". . kale .    . . #     #",
  ". . .    .    . . .     #",
])

pub const soles = blueprint_of([
  "@    .    .    .    .    # .   .",
  "gear .    .    .    .    # .   .",
  ".    .    .    .    .    # .   ~sea",
  ".    tree sole sole kale # .   .",
  ".    .    .    .    .    . bee door",
])

pub const six_sails = blueprint_of([
  ". .    sail .    sail #    . .",
  ". .    .    .    .    #    . .",
  "@ .    .    sail .    pear . door",
  ". .    sail .    sail #    . .",
  ". sail .    .    .    #    . .",
])

// It can be left in four spells, by way of a seer, or in five with the original nouns.
pub const hog = blueprint_of([
  ". .   .   . . #   .    pier",
  ". .   hog . . #   .    .",
  "@ .   .   . . #   .    .",
  ". sea .   . . #   ~sea .",
  ". .   .   . . bee .    door",
])

pub fn checked(title: Str, drawn: Blueprint) -> MadeRoom {
  var check = Check(drawn)
  some(:passed(passed)) = check.advance(1_000_000) else panic("it doesn't pass")
  MadeRoom { title, passed }
}

// Seven things to push around an open floor, and a door that's walled in.
pub const tangle: List<(Brush, Int, Int)> = [
  (:traveler, 1, 1),
  (:thing(:door), 8, 5),
  (:ground(:wall), 7, 5),
  (:ground(:wall), 8, 4),
  (:thing(:hat), 2, 2),
  (:thing(:cog), 3, 2),
  (:thing(:coal), 4, 2),
  (:thing(:roll), 5, 2),
  (:thing(:pea), 2, 4),
  (:thing(:gear), 3, 4),
  (:thing(:beer), 4, 4),
]

// Where a player has got to, and the script for `play` that leads there.
pub data Detour { room: Room, script: Text }

// Wanders at random until that many spells, pushes or rows have changed the room. It leaves out any
// move that would end the game.
pub fn stray(start: Room, seed: u32, changes: Int) -> Detour {
  var room = start, script = "", dice = random.new(seed), made = 0
  for _ in 0..1000 {
    if made == changes { break }
    var next = copy room
    rhymes = room.rhymes()
    word = if dice.below(8) == 0 and not rhymes.is_empty() {
      (from, to) = (rhymes[dice.below(rhymes.size)], Rhyme.all[dice.below(Rhyme.all.size)])
      if from == to { continue }
      next.cast(Spell { from, to }) catch _ { continue }
      " {from.name}>{to.name} "
    } else {
      direction = Direction.all[dice.below(4)]
      if next.step(direction) is :blocked(_) { continue }
      "{direction.name[..1]}"
    }

    if next.status() != :playing { continue }
    if next.things != room.things { made += 1 }
    room = next
    script.add(word)
  }

  Detour { room, script }
}

// The fewest spells in all with which the room can be left, found the slow and obvious way: by
// trying every step and every spell, from every square.
pub fn model_spells_needed(start: Room) -> Int? {
  var queue = Deque<Room>(), seen = Set<(List<Thing>, Square)>()
  queue.push_back(start)
  while queue.pop_front() is some(room) {
    if seen.has((room.things, room.traveler)) or room.status() is :in_trouble(_) { continue }
    if room.status() == :escaped { return room.spells.size }
    seen.add((room.things, room.traveler))
    for direction in Direction.all {
      var next = copy room
      _ = next.step(direction)
      queue.push_front(next)
    }

    for thing in room.things {
      for to in Rhyme.all {
        var next = copy room
        next.cast(Spell { from: thing.noun.rhyme, to }) catch _ { continue }
        queue.push_back(next)
      }
    }
  }

  none
}

// The way out can be played in the spells shown, and they're only called a par if they're the
// fewest.
pub fn expect_to_be_fair(passed: Passed) {
  var room = Room(passed.blueprint.layout())
  if passed.target.is_par { expect model_spells_needed(room) == passed.target.spells }
  for move in passed.way_out { follow(edit room, move) }
  expect room.status() == :escaped and room.spells.size == passed.target.spells
}

// Lists what's still in the room, as in "cat 1,0".
pub fn contents(room: Room) -> List<Text> {
  room.things.filter(it => it.is_here()).map(it => "{it.noun.name} {it.at.x},{it.at.y}")
}

// Plays a script of words: "at>oat" casts a spell, and "rrd" presses right, right and down.
pub fn play(tab: BrowserTab, script: Str) {
  for word in script.words() {
    if word.cut('>') is (from, some(to)) {
      tab.click("Change -{from}")
      tab.click("Cast -{to}")
    } else {
      for letter in word.bytes { tab.press(direction_of(letter).name) }
    }
  }
}

fn direction_of(letter: u8) -> Direction {
  Direction.all.first_where(way => way.name[0] == letter) else panic("no such way")
}

pub fn enter_room(tab: BrowserTab, heading: Str) {
  tab.click("Rooms")
  tab.click(css("dialog b", text: heading))
}

pub fn open_workshop(tab: BrowserTab) {
  tab.click("Rooms")
  tab.click("Workshop")
}

pub fn start_from(tab: BrowserTab, heading: Str) {
  tab.click("Start from…")
  tab.click(css("dialog b", text: heading))
}

// The Workshop's button for a square. Columns and rows count from 1.
pub fn square_at(column: Int, row: Int) -> Text {
  css(".squares [aria-label^='column {column}, row {row}:']")
}

pub fn paint(tab: BrowserTab, brush: Brush, column: Int, row: Int) {
  if brush is :thing(noun) { tab.click(role(:tab, "-{noun.rhyme.name}")) }
  tab.click(role(:radio, match brush {
    :thing(noun) => noun.name
    :ground(:floor) => "Floor"
    :ground(:wall) => "Wall"
    :ground(:water) => "Water"
    :traveler => "Traveler"
    :eraser => "Remove"
  }))

  tab.click(square_at(column, row))
}

// Presses Check, and returns what it ends by saying.
pub fn run_check(tab: BrowserTab) -> Text {
  tab.click("Check")
  expect becomes_true(60s, () => tab.is_disabled("Stop"))
  tab.texts(css(".notice")).join("")
}

// The ticket's room: room 1 with a hat at the top right, whose par is 2.
pub const hat_room = made_from(1, [(:thing(:hat), 7, 1)])
pub const hat_room_solution = "rr at>og r og>ole rrrr"

// Makes and checks that room, starting in the Workshop.
pub fn make_hat_room(tab: BrowserTab, title: Str) {
  start_from(tab, "1. A Cat and a Bat")
  paint(tab, :thing(:hat), 7, 1)
  tab.type("Title", title)
  expect run_check(tab) == "There's a way out, and the par is 2."
}

// Reads the forty squares back from the picture of the room, in the game or in the Workshop.
pub fn tiles_shown(tab: BrowserTab) -> List<Tile> {
  layout.squares.map(square => {
    ground = ".board [transform='translate({square.x * 100} {square.y * 100})']"
    at = "[data-at='{square.x},{square.y}']"
    is_water = tab.count(css("{ground} > .water")) == 1
    is_floor = tab.count(css("{ground} > .flagstone")) == 1
    names = tab.texts(css(".tag{at}")).filter_map(name => Noun.from_name(name))
    match (is_floor, is_water, tab.count(css(".traveler{at}")), names) {
      (false, false, 0, []) => Tile.wall
      (true, false, 0, []) => :floor
      (false, true, 0, []) => :water
      (true, false, 1, []) => :traveler
      (true, false, 0, [noun]) => :on_floor(noun)
      (false, true, 0, [noun]) => :on_water(noun)
      else => panic("no room starts with such a square")
    }
  })
}

// Lists "My rooms", as in "Hats Off, par 2, 3 stars".
pub fn saved_rooms(tab: BrowserTab) -> List<Text> {
  tab.click("Rooms")
  listed = List.filled_by(tab.count(css(".mine li")), i => {
    item = ".mine li:nth-child({i + 1})"
    "{tab.texts(css("{item} b, {item} small")).join(", ")}, {tab.count(css("{item} .earned"))} stars"
  })

  tab.click("Close")
  listed
}

pub fn play_saved(tab: BrowserTab, title: Str) {
  tab.click("Rooms")
  tab.click(css(".mine b", text: title))
  wait_until_opened(tab)
}

pub fn wait_until_opened(tab: BrowserTab) {
  expect becomes_true(60s, () => not tab.is_visible("Checking the room…"))
}

// Opens a saved room in the Workshop, and waits for its check.
pub fn edit_saved(tab: BrowserTab, title: Str) {
  tab.click("Rooms")
  tab.click("Edit {title}")
  expect becomes_true(60s, () => tab.is_enabled("Save"))
}

// The link that the Share dialog copies, without its host.
pub fn copy_link(tab: BrowserTab) -> Text {
  expect becomes_true(5s, () => tab.is_visible("Copy the link"))
  expect tab.is_focused("Copy the link")
  tab.press("enter")
  link = tab.value("Link")
  expect tab.is_visible("Copied.") and tab.copied() == link and link.starts_with("http")
  link[link.find_bytes("/#") else panic("it has no fragment")..]
}
