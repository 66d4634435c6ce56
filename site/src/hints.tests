import random
import test_tabs { BrowserTab, becomes_true, css, open_tab, role, wait }
import ./blueprint { Blueprint }
import ./helpers/on_page { ask_for_hint, enter_room, open_link_to, paint, play, run_check }
import ./helpers/random_rooms { altered_room, stray }
import ./helpers/samples { copy_of_room, hog, kale, six_sails, soles }
import ./helpers/slow_model { model_spells_needed }
import ./helpers/without_page { play_move, verdict_on }
import ./layout
import ./levels { Level }
import ./spells { Spell }
import ./things { Direction }
import ./words { Rhyme }

test "a hint names the rhyme first, and the ending when it's asked again" with test_tabs {
  tab = open_tab("/")
  expect ask_for_hint(tab)
    == "It takes 1 more spell. From here, change -at. Ask again for the ending."
  expect ask_for_hint(tab) == "It takes 1 more spell. From here, change -at to -oat."
  play(tab, "at>oat")
  expect ask_for_hint(tab) == "You need no more spells. From the marked square, row right."
  play(tab, "rrrrr")
  expect ask_for_hint(tab) == "You need no more spells. Walk to the door."
}

test "H asks for a hint, as the button does" with test_tabs {
  tab = if each(false, true) { open_link_to("Copy", copy_of_room(1)) } else { open_tab("/") }
  for _ in 0..2 {
    tab.press("h")
    wait(1s)
  }

  expect tab.texts(role(:status)) == ["It takes 1 more spell. From here, change -at to -oat."]
}

test "a spell that the check found is hinted at from wherever the player is, if that will do"
    with test_tabs {
  tab = open_link_to("A Cat and a Bat", copy_of_room(1))
  play(tab, "ur")
  expect ask_for_hint(tab)
    == "It takes 1 more spell. From here, change -at. Ask again for the ending."
}

test "a hint marks where to stand, and lasts until something moves" with test_tabs {
  tab = open_tab("/")
  enter_room(tab, "3. No Such Word")
  expect ask_for_hint(tab) == "It takes 1 more spell. From the marked square, push the hat up."
  expect tab.attribute(css(".mark"), "data-at") == "1,3"
  play(tab, "ur")
  expect tab.texts(role(:status)) == ["It takes 1 more spell. From here, push the hat up."]
  play(tab, "u")
  expect tab.count(css(".mark")) == 0
}

test "the hint to walk to the door goes once the traveler is out" with test_tabs {
  tab = open_tab("/")
  play(tab, "at>oat rrrrr")
  expect ask_for_hint(tab) == "You need no more spells. Walk to the door."
  if each(false, true) { tab.click(css(".target[data-at='7,2']")) } else { play(tab, "rr") }
  expect becomes_true(2s, () => tab.is_visible("Through the door!"))
  expect not tab.has_text(css("main"), "Walk to the door") and tab.count(css(".mark")) == 0
}

test "a hint says when the room can't be left any more" with test_tabs {
  tab = open_tab("/")
  enter_room(tab, "8. The Far Shore")
  play(tab, "at>air")
  expect ask_for_hint(tab) == "There's no way out from here. Undo, or restart the room."
}

test "a hint that's still being looked for is dropped when the room changes" with test_tabs {
  set_time_limit(120s)
  tab = open_tab("/")
  enter_room(tab, "10. Out to Pasture")
  play(tab, "ail>ee ee>ole oar>ate")
  tab.press("h")
  expect tab.is_visible("Thinking…")
  play(tab, "ate>oar")
  wait(10s)
  expect tab.count(css(".mark")) == 0
  expect ask_for_hint(tab).starts_with("It takes 4 more spells.")
}

// From here a way out takes some 31,000 trials to find.
test "a way out that takes a very long search is still found" with test_tabs {
  set_time_limit(120s)
  tab = open_tab("/")
  enter_room(tab, "10. Out to Pasture")
  play(tab, "ail>ee ee>ole oar>ate")
  expect ask_for_hint(tab)
    == "It takes 5 more spells. From here, change -edge. Ask again for the ending."
  expect tab.attribute(css(".mark"), "data-at") == "0,0"
  tab.click("Restart")
  expect ask_for_hint(tab).starts_with("It takes 2 more spells.")
}

// From here a way out takes some 7,000 trials to find.
test "a long search that begins with a push gives its hint" with test_tabs {
  set_time_limit(120s)
  tab = open_tab("/")
  enter_room(tab, "6. Locked Out")
  play(tab, "ate>ail ite>og oar>ate")
  expect ask_for_hint(tab) == "It takes 3 more spells. From the marked square, push the cog right."
}

fn first_number(text: Str) -> Int? {
  text.words().list().filter_map(word => word.to_int()).first()
}

fn spells_cast(tab: BrowserTab) -> Int {
  first_number(tab.texts(css(".tally"))[0]) else panic("the tally has no count")
}

test "whatever spell a room is begun with, the hint gives the verdict of a plain search"
    with test_tabs {
  set_time_limit(300s)
  index = each(0..levels.all.size)
  level = levels.all[index]
  tab = open_tab("/")
  enter_room(tab, "{index + 1}. {level.title}")
  for from in level.room().rhymes() {
    for to in Rhyme.all {
      var after = level.room()
      after.cast(Spell { from, to }) catch _ { continue }
      if from == to or after.status() != :playing { continue }

      play(tab, "{from.name}>{to.name}")
      hint = ask_for_hint(tab)
      if model_spells_needed(after) is some(total) {
        expect hint.starts_with(
          if total == 1 { "You need no more" } else { "It takes {total - 1} " }
        )
      } else {
        expect hint == "There's no way out from here. Undo, or restart the room."
      }

      tab.click("Undo")
    }
  }
}

// Does what the hint says, going only by its words and its mark.
fn obey(tab: BrowserTab, hint: Str) {
  if not hint.contains("From here") {
    mark = tab.attribute(css(".mark"), "data-at") else panic("the mark has no square")
    tab.click(css(".target[data-at='{mark}']"))
    expect becomes_true(5s, () => tab.attribute(css(".traveler"), "data-at") == mark)
  }

  (_, some(order)) = hint.cut(',') else return
  match order.replace("-", "").replace(".", "").words().list() {
    ["change", from, "to", to] => play(tab, "{from}>{to}")
    ["push", "the", noun, direction] => {
      pieces = ".piece[data-noun={noun}][data-fate=here]"
      ahead = square_ahead(tab, direction)
      expect tab.count(css("{pieces}[data-at='{ahead}']")) > 0
      tab.press(direction)
      expect tab.count(css("{pieces}[data-at='{ahead}']")) == 0
    }
    ["row", direction] => {
      expect tab.count(css(".traveler.afloat")) == 1
      tab.press(direction)
      expect tab.count(css(".traveler.afloat")) == 1
    }
    else => panic("a hint that can't be followed")
  }
}

fn square_ahead(tab: BrowserTab, direction: Str) -> Text {
  at = tab.attribute(css(".traveler"), "data-at")
  here = layout.squares.first_where(it => at == "{it.x},{it.y}") else panic("no such square")
  ahead = here.next(Direction.from_name(direction) else panic("no such way"))
  "{ahead.x},{ahead.y}"
}

// Strays again and again, until it's in a way that still leaves a way out.
fn get_lost(tab: BrowserTab, level: Level) {
  for seed in 0..20 {
    play(tab, stray(level.room(), u32(seed), 2).script)
    if not ask_for_hint(tab).starts_with("There's no way out") { return }
    tab.click("Restart")
  }

  panic("every detour was hopeless")
}

// Obeys one hint after another until the traveler is out. Returns the spells in all that each
// promised.
fn obey_every_hint(tab: BrowserTab) -> List<Int> {
  var promised = List<Int>()
  for _ in 0..60 {
    if tab.count(css(".outcome")) > 0 { break }

    // It takes a second asking to be told the ending.
    _ = ask_for_hint(tab)
    hint = ask_for_hint(tab)
    expect hint.starts_with("It takes") or hint.starts_with("You need no more")
    promised.push(spells_cast(tab) + (first_number(hint) else 0))
    obey(tab, hint)
  }

  promised
}

test "someone who has strayed and then obeys the hints gets out in the spells that each promised"
    with test_tabs {
  set_time_limit(300s)
  tab = open_tab("/")
  for index, level in levels.all {
    enter_room(tab, "{index + 1}. {level.title}")
    get_lost(tab, level)
    promised = obey_every_hint(tab)
    expect (level.title, tab.count(css(".traveler.out"))) == (level.title, 1)
    expect Set.of(promised).keys() == [spells_cast(tab)]
  }
}

test "in a tangled made room, obeying every hint from the start earns three stars" with test_tabs {
  set_time_limit(300s)
  tab = open_link_to("Tangled", each(hog, kale, soles, six_sails))
  promised = obey_every_hint(tab)
  expect tab.count(css(".outcome .earned")) == 3 and promised.all(it => spells_cast(tab) <= it)
}

test "a hint in a made room gives up as a check does" with test_tabs {
  set_time_limit(120s)
  tab = open_tab("/#workshop")
  for column in 2..=6 { paint(tab, :thing(:cat), column, 2) }
  paint(tab, :thing(:dog), 8, 5)
  expect run_check(tab) == "There's a way out, and the par is 1."
  tab.click("Play")

  // Five cogs can be pushed about in too many ways, and none of them can become a door.
  play(tab, "at>og")
  expect ask_for_hint(tab, within: 60s)
    == "It's too tangled from here for a hint. Undo, or restart the room."
}

test "off the way out that its check found, a tangled room has no hint until Undo leads back"
    with test_tabs {
  set_time_limit(120s)
  tab = open_link_to("Hog", hog)
  play(tab, "ee>eer")
  expect ask_for_hint(tab) == "It's too tangled from here for a hint. Undo, or restart the room."
  tab.click("Undo")
  _ = ask_for_hint(tab)
  expect ask_for_hint(tab) == "It takes 5 more spells. From here, change -ee to -ole."
}

fn lowest_passing_limit(drawn: Blueprint) -> Int? {
  var too_low = 0, enough = 512
  if verdict_on(drawn, limit: enough) is :refused(_) { return none }
  while enough - too_low > 1 {
    middle = (too_low + enough) / 2
    if verdict_on(drawn, limit: middle) is :refused(_) { too_low = middle } else { enough = middle }
  }

  enough
}

fn hint_from(edit guide: Guide, room: Room) -> Hint? {
  :solved(plan) = guide.find_way_out(room) else return none
  guide.hint(room, plan)
}

// Asks from wherever a few idle steps lead, since a player needn't stand still between hints.
fn expect_hints_to_lead_out(
  edit guide: Guide,
  take room: Room,
  spells: Int,
  edit dice: random.Rng,
) {
  var promised = room.spells.size + spells
  for _ in 0..100 {
    for _ in 0..dice.below(6) {
      var next = copy room
      if next.step(Direction.all[dice.below(4)]) == :walked { room = next }
    }

    if room.status() != :playing { break }
    hint = hint_from(edit guide, room) else panic("the hints have run out")
    expect room.spells.size + hint.spells_left <= promised
    promised = room.spells.size + hint.spells_left
    play_move(edit room, hint.move)
  }

  expect room.status() == :escaped and room.spells.size <= promised
}

// These rooms only just pass the check. A small limit makes such rooms easy to come by.
test "a room that passes has a hint at its start, and obeying any hint leads out as promised" {
  set_time_limit(300s)
  var dice = random.new(2), rooms = 0, detours = 0
  for _ in 0..300 {
    drawn = altered_room(edit dice)
    limit = lowest_passing_limit(drawn) else continue
    :passed(passed) = verdict_on(drawn, limit: limit) else panic("that limit is enough")
    start = Room(drawn.layout())
    var guide = Guide.for_made(passed, limit: limit)
    for changes in 1..=3 {
      lost = stray(start, u32(dice.below(1000)), changes).room
      hint = hint_from(edit guide, lost) else continue
      expect_hints_to_lead_out(edit guide, lost, hint.spells_left, edit dice)
      detours += 1
    }

    expect_hints_to_lead_out(edit guide, start, passed.target.spells, edit dice)
    rooms += 1
  }

  expect rooms >= 100 and detours >= 100
}
