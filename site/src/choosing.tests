import random
import test_tabs { BrowserTab, css, open_tab, role }
import ./helpers/on_page { enter_room, open_link_to, play }
import ./helpers/samples { blueprint_of, pea }
import ./room { Room }
import ./spells { Spell }
import ./things { Direction }
import ./words { Rhyme }

with test_tabs

fn shown(tab: BrowserTab) -> Rhyme? {
  label = try tab.texts(css(".groups [aria-pressed=true]")).first()
  Rhyme.from_name(label[1..])
}

test "a rhyme is chosen in the panel or by a name tag, and groups that come to rhyme merge" {
  tab = open_tab("/")
  tab.click("Change -oar")
  expect tab.texts(css(".inventory .chosen .name")) == ["door"]
  tab.click("Cast -og")
  expect tab.count(css(".guarded")) == 3
  tab.click(css(".tag text", text: "cat"))
  tab.click("Cast -og")
  expect tab.texts(css(".groups button")) == ["-og"]
  tab.click("Cast -oar")
  expect tab.texts(role(:status)) == ["cog → core, bog → boar, dog → door. The boar sinks."]
  expect tab.texts(css(".tag")) == ["core", "door"]
}

test "a click on a thing that's out of reach chooses its rhyme" {
  tab = open_tab("/")
  tab.click(css(".target[data-at='7,2']"))
  expect tab.texts(role(:status)) == ["You can't get to the door from here."]
  expect tab.texts(css(".groups [aria-pressed=true]")) == ["-oar"]
}

test "a click on a hat that's too far off to push chooses its rhyme, and isn't a move" {
  tab = open_tab("/")
  enter_room(tab, "3. No Such Word")
  tab.click("Change -oar")
  expect shown(tab) == :oar
  tab.click(css(".target[data-at='1,2']"))
  expect tab.texts(role(:status)) == ["To move the hat, get beside it first."]
  expect shown(tab) == :at
  expect tab.attribute(css(".traveler"), "data-at") == "0,4" and tab.is_disabled("Undo")
}

test "taking back a spell that knocked the traveler over chooses the rhyme that it changed" {
  tab = open_tab("/")
  play(tab, "at>oat rrr oat>at")
  expect tab.texts(css(".outcome h3")) == ["The cat has knocked you off your feet!"]
  tab.click("Take it back")
  expect tab.attribute(css(".traveler"), "data-at") == "3,2"
  expect tab.texts(css(".tag[data-at='3,2']")) == ["coat"]
  expect tab.texts(css(".tally")) == ["1 spell cast · par 1"] and shown(tab) == :oat
}

test "a double click that sinks the last of a rhyme doesn't go on to change the door" {
  tab = open_tab("/")
  play(tab, "rr at>og r")
  tab.double_click("Cast -ate")
  expect tab.texts(css(".tag")) == ["door"]
  expect tab.texts(css(".tally")) == ["2 spells cast · par 1"]

  // The endings are dimmed until another rhyme is chosen.
  expect tab.count(css(".endings [aria-disabled=true]")) == 12
  play(tab, "oar>og")
  expect tab.texts(css(".tag")) == ["dog"]
}

test "when the rhyme that a room opened with sinks, nothing is cast until another is chosen" {
  tab = open_link_to("Pea", pea)
  expect tab.texts(css(".groups [aria-pressed=true]")) == ["-ee"]
  tab.press("right")
  tab.press_in("Cast -ole", "enter")
  expect tab.texts(css(".tag")) == ["cat", "door"]
  expect tab.count(css(".groups [aria-pressed=true]")) == 0
  expect tab.texts(css(".tally")) == ["0 spells cast · par 1"]
  play(tab, "at>oat")
  expect tab.texts(css(".tag")) == ["coat", "door"]
}

test "when a rhyme that was chosen by undoing a Restart sinks, no other takes its place" {
  tab = open_tab("/")
  enter_room(tab, "6. Locked Out")
  play(tab, "ite>og")
  tab.click("Restart")
  tab.click("Undo")
  expect tab.texts(css(".groups [aria-pressed=true]")) == ["-og"]
  play(tab, "rrurdd")
  tab.press_in("Cast -ail", "enter")
  expect tab.texts(css(".tag")) == ["gate", "door"]
  expect tab.texts(css(".tally")) == ["1 spell cast · par 1"]
}

// The positions in the room's list of the things that have that rhyme.
fn group(room: Room, rhyme: Rhyme?) -> List<Int> {
  List
    .filled_by(room.things.size, i => i)
    .filter(i => room.things[i].is_here() and room.things[i].noun.rhyme == rhyme)
}

fn after_ending(take room: Room, from: Rhyme?, to: Rhyme) -> Room {
  if from is some(rhyme) and rhyme != to and room.status() == :playing {
    room.cast(Spell { from: rhyme, to }) catch _ {}
  }

  room
}

// This is random play that seldom chooses a rhyme, and often sinks things.
test "the choice stays with its things, and never passes to others unless the player chooses them" {
  set_time_limit(300s)
  (top, middle) = each(
    (". .    . . # . . .", "@ pea  ~ . cat . . door"),
    (". ~bee . . # . . .", "@ mail ~ . cat . . door"),
    (". ~bog . . # . . .", "@ hat  ~ . gate . . door"),
    (". ~bat . . # . . .", "@ key  ~ . kale . . door"),
  )

  drawn = blueprint_of([top, middle, ". beer ~ . # . . .", "# ".repeat(8), "# ".repeat(8)])
  tab = open_link_to("Choices", drawn)
  start = Room(drawn.layout())
  var room = copy start, earlier = List<Room>(), dice = random.new(1), times_lost = 0
  for _ in 0..400 {
    (before, chosen) = (copy room, shown(tab))
    var asked_for: Rhyme? = none
    roll = dice.below(12)
    match roll {
      0..=3 => {
        direction = [Direction.right, :right, :left, :up, :down][dice.below(5)]
        tab.press(direction.name)
        if room.status() == :playing { _ = room.step(direction) }
      }
      4..=6 => if room.status() == :playing {
        working = Rhyme.all.filter(to => after_ending(room, chosen, to) != room)
        endings = if working.is_empty() { Rhyme.all.list() } else { working }
        to = endings[dice.below(endings.size)]
        tab.press_in("Cast -{to.name}", "enter")
        room = after_ending(room, chosen, to)
      }
      7 => if room.rhymes().get(dice.below(4)) is some(rhyme) {
        tab.click("Change -{rhyme.name}")
        asked_for = rhyme
      }
      8 | 9 => if room != start {
        tab.press("r")
        (room, asked_for) = (start, start.things[0].noun.rhyme)
      }
      else => if earlier.pop() is some(restored) {
        tab.press("z")
        (room, asked_for) = (restored, before.spells.get(restored.spells.size)?.from)
      }
    }

    if roll < 10 and room != before { earlier.push(before) }
    expect tab.texts(css(".tag")) == room.things_here().map(it => "{it.noun.name}")

    staying = group(before, chosen).filter(i => room.things[i].is_here())
    if asked_for is not none {
      expect shown(tab) == asked_for
    } else if staying.first() is some(i) {
      expect shown(tab) == room.things[i].noun.rhyme
    } else {
      // Only Undo, by bringing back what had gone, can show a rhyme again.
      expect group(room, shown(tab)).all(i => chosen is none and not before.things[i].is_here())
      if chosen is not none { times_lost += 1 }
    }
  }

  expect times_lost >= 5
}
