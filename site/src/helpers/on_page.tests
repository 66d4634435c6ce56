// Does what a player does on the page, and reads back what it shows.
import test_tabs { BrowserTab, becomes_true, css, open_tab, role }
import ../blueprint { Blueprint, Brush, Tile }
import ../layout
import ../links
import ../made { Design }
import ../words { Noun }
import ./without_page { direction_of }

// Plays a script of words: "at>oat" casts a spell, and "rrd" presses right, right and down.
pub fn play(tab: BrowserTab, script: Str) {
  for word in script.words() {
    if word.cut('>') is (from, some(to)) {
      tab.click("Change -{from}")
      tab.click("Cast -{to}")
    } else {
      for letter in word.bytes { tab.press(direction_of(letter).name) }
    }
  }
}

// Presses Hint, and returns what it ends by saying.
pub fn ask_for_hint(tab: BrowserTab, within: Duration = 10s) -> Text {
  tab.click("Hint")
  expect becomes_true(within, () => not tab.is_visible("Thinking…"))
  tab.texts(role(:status)).join("")
}

pub fn enter_room(tab: BrowserTab, heading: Str) {
  tab.click("Rooms")
  tab.click(css("dialog b", text: heading))
}

// Reads the forty squares back from the picture of the room, in the game or in the Workshop.
pub fn tiles_shown(tab: BrowserTab) -> List<Tile> {
  layout.squares.map(square => {
    ground = ".board [transform='translate({square.x * 100} {square.y * 100})']"
    at = "[data-at='{square.x},{square.y}']"
    is_water = tab.count(css("{ground} > .water")) == 1
    is_floor = tab.count(css("{ground} > .flagstone")) == 1
    names = tab.texts(css(".tag{at}")).filter_map(name => Noun.from_name(name))
    match (is_floor, is_water, tab.count(css(".traveler{at}")), names) {
      (false, false, 0, []) => Tile.wall
      (true, false, 0, []) => :floor
      (false, true, 0, []) => :water
      (true, false, 1, []) => :traveler
      (true, false, 0, [noun]) => :on_floor(noun)
      (false, true, 0, [noun]) => :on_water(noun)
      else => panic("no room starts with such a square")
    }
  })
}

pub fn open_workshop(tab: BrowserTab) {
  tab.click("Rooms")
  tab.click("Workshop")
}

pub fn start_from(tab: BrowserTab, heading: Str) {
  tab.click("Start from…")
  tab.click(css("dialog b", text: heading))
}

// The Workshop's button for a square. Columns and rows count from 1.
pub fn square_at(column: Int, row: Int) -> Text {
  css(".squares [aria-label^='column {column}, row {row}:']")
}

pub fn paint(tab: BrowserTab, brush: Brush, column: Int, row: Int) {
  if brush is :thing(noun) { tab.click(role(:tab, "-{noun.rhyme.name}")) }
  tab.click(role(:radio, match brush {
    :thing(noun) => noun.name
    :ground(:floor) => "Floor"
    :ground(:wall) => "Wall"
    :ground(:water) => "Water"
    :traveler => "Traveler"
    :eraser => "Remove"
  }))

  tab.click(square_at(column, row))
}

// Presses Check, and returns what it ends by saying.
pub fn run_check(tab: BrowserTab) -> Text {
  tab.click("Check")
  expect becomes_true(60s, () => tab.is_disabled("Stop"))
  tab.texts(css(".notice")).join("")
}

// Makes and checks `hat_room`, starting in the Workshop.
pub fn make_hat_room(tab: BrowserTab, title: Str) {
  start_from(tab, "1. A Cat and a Bat")
  paint(tab, :thing(:hat), 7, 1)
  tab.type("Title", title)
  expect run_check(tab) == "There's a way out, and the par is 2."
}

// Lists "My rooms", as in "Hats Off, par 2, 3 stars".
pub fn saved_rooms(tab: BrowserTab) -> List<Text> {
  tab.click("Rooms")
  listed = List.filled_by(tab.count(css(".mine li")), i => {
    item = ".mine li:nth-child({i + 1})"
    "{tab.texts(css("{item} b, {item} small")).join(", ")}, {tab.count(css("{item} .earned"))} stars"
  })

  tab.click("Close")
  listed
}

pub fn play_saved(tab: BrowserTab, title: Str) {
  tab.click("Rooms")
  tab.click(css(".mine b", text: title))
  wait_until_opened(tab)
}

// Opens a saved room in the Workshop, and waits for its check.
pub fn edit_saved(tab: BrowserTab, title: Str) {
  tab.click("Rooms")
  tab.click("Edit {title}")
  expect becomes_true(60s, () => tab.is_enabled("Save"))
}

pub fn wait_until_opened(tab: BrowserTab) {
  expect becomes_true(60s, () => not tab.is_visible("Checking the room…"))
}

pub fn link_to(title: Str, drawn: Blueprint) -> Text {
  "/#{links.write(Design { title, blueprint: drawn })}"
}

pub fn visit_link(tab: BrowserTab, link: Str) {
  tab.visit(link)
  wait_until_opened(tab)
}

pub fn open_link_to(title: Str, drawn: Blueprint) -> BrowserTab {
  tab = open_tab(link_to(title, drawn))
  wait_until_opened(tab)
  tab
}

// The link that the Share dialog copies, without its host.
pub fn copy_link(tab: BrowserTab) -> Text {
  expect becomes_true(5s, () => tab.is_visible("Copy the link"))
  expect tab.is_focused("Copy the link")
  tab.press("enter")
  link = tab.value("Link")
  expect tab.is_visible("Copied.") and tab.copied() == link and link.starts_with("http")
  link[link.find_bytes("/#") else panic("it has no fragment")..]
}
