import test_tabs { BrowserTab, css }
import ./layout
import ./room { Room, Step }
import ./things { Direction }

// A room that has up to five short rows at its top left, and is otherwise all wall.
pub fn room_of(rows: [Str]) -> Room {
  var drawing = ""
  for y in 0..layout.height {
    row = rows.get(y) else ""
    drawing.add("{row} {"# ".repeat(layout.width - row.words().list().size)}")
  }

  Room(layout.parse(drawing) else panic("a bad drawing"))
}

// Takes a step for each letter, as in "rrd" for right, right and down. Returns the last one.
pub fn walk(edit room: Room, letters: Str) -> ignorable Step {
  var last = Step.walked
  for letter in letters.bytes { last = room.step(direction_of(letter)) }
  last
}

// Lists what's still in the room, as in "cat 1,0".
pub fn contents(room: Room) -> List<Text> {
  room.things.filter(it => it.is_here()).map(it => "{it.noun.name} {it.at.x},{it.at.y}")
}

// Plays a script of words: "at>oat" casts a spell, and "rrd" presses right, right and down.
pub fn play(tab: BrowserTab, script: Str) {
  for word in script.words() {
    if word.cut('>') is (from, some(to)) {
      tab.click("Change -{from}")
      tab.click("Cast -{to}")
    } else {
      for letter in word.bytes { tab.press(direction_of(letter).name) }
    }
  }
}

fn direction_of(letter: u8) -> Direction {
  Direction.all.first_where(way => way.name[0] == letter) else panic("no such way")
}

pub fn enter_room(tab: BrowserTab, heading: Str) {
  tab.click("Rooms")
  tab.click(css("dialog b", text: heading))
}
