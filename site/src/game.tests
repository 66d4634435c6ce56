// Random play on the page, beside a plain model of the game. The model uses Room, whose steps and
// spells are proved, and keeps its own history and scores.
import json
import random
import test_tabs { BrowserTab, css, open_tab, role, wait }
import ./helpers/on_page { enter_room, play }
import ./helpers/random_rooms { stray }
import ./layout
import ./scores { Scores }
import ./solver { Solver }
import ./spells { Refusal }

type Act =
  | press(Direction)
  | cast(Spell)
  | click(Square)
  | undo
  | restart
  | ask_for_hint
  | enter(Int)
  | reload

type Model {
  index: Int = 0,
  now: Room = levels.all[0].room(),
  earlier: List<Room> = [],
  best: Map<Text, Size> = Map(),
}

fn Model.enter(edit self, index: Int) {
  (@index, @now, @earlier) = (index, levels.all[index].room(), [])
}

// Returns the refusal, if it was a spell that got one.
fn Model.apply(edit self, act: Act) -> Refusal? {
  var next = copy @now
  is_playing = @now.status() == :playing
  match act {
    :press(direction) => if is_playing { _ = next.step(direction) }
    :cast(spell) => if is_playing and spell.from != spell.to {
      next.cast(spell) catch refusal { return refusal }
    }
    :click(square) => if is_playing {
      for direction in steps_for_click(@now, square) { _ = next.step(direction) }
    }
    :restart => next = levels.all[@index].room()
    :ask_for_hint => {}
    :undo => {
      if @earlier.pop() is some(before) { @now = before }
      return none
    }
    :enter(index) => {
      if index != @index { @enter(index) }
      return none
    }
    :reload => {
      @enter(@index)
      return none
    }
  }

  if next != @now { @earlier.push(replace(edit @now, next)) }
  if @now.status() == :escaped {
    (title, count) = (levels.all[@index].title, @now.spells.size)
    @best[title] = min(count, @best.get(title) else count)
  }

  none
}

fn steps_for_click(from: Room, square: Square) -> List<Direction> {
  beside = Direction.all.filter(direction => from.traveler.next(direction) == square)
  if beside.is_empty() { route.find(from, square) else [] } else { beside }
}

fn perform(tab: BrowserTab, act: Act) {
  match act {
    :press(direction) => tab.press(direction.name)
    :cast(spell) => {
      tab.click("Change -{spell.from.name}")
      if tab.is_enabled("Cast -{spell.to.name}") { tab.click("Cast -{spell.to.name}") }
    }
    :click(square) => {
      tab.click(css(".target{at(square)}"))
      wait(5s)
    }
    :undo => tab.press("z")
    :restart => tab.press("r")
    :ask_for_hint => tab.press("h")
    :enter(index) => enter_room(tab, "{index + 1}. {levels.all[index].title}")
    :reload => tab.reload()
  }
}

fn at(square: Square) -> Text { "[data-at='{square.x},{square.y}']" }

fn expect_board_to_show(tab: BrowserTab, now: Room) {
  here = now.things.filter(thing => thing.fate == :here)
  expect tab.texts(css(".tag")) == here.map(thing => "{thing.noun.name}")
  expect tab.count(css(".piece[data-fate=here]")) == here.size
  for thing in here {
    twins = here.count(other => other == thing)
    expect tab.count(css(".tag{at(thing.at)}", text: thing.noun.name)) == twins
    expect tab.count(css(".piece[data-fate=here][data-noun={thing.noun.name}]{at(thing.at)}"))
      == twins
  }

  guarded = here
    .filter(thing => thing.noun.behavior == :fierce)
    .flat_map(thing => Direction.all.map(direction => thing.at.next(direction)))
    .filter(square => now.terrain.value.at(square) != :wall)
  expect tab.count(css(".guarded")) == Set.of(guarded).size
  for square in guarded { expect tab.count(css(".guarded{at(square)}")) == 1 }

  expect tab.count(css(".traveler{at(now.traveler)}")) == 1
  expect tab.is_visible("Play again") == (now.status() == :escaped)
  expect tab.is_visible("Take it back") == (now.status() is :in_trouble(_))
}

fn expect_page_to_show(tab: BrowserTab, model: Model) {
  expect_board_to_show(tab, model.now)

  nouns = model.now.things.filter(thing => thing.fate == :here).map(thing => thing.noun)
  expect tab.texts(css(".inventory .name")).sorted()
    == Set.of(nouns.map(noun => "{noun.name}")).keys().sorted()
  expect tab.texts(css(".groups button")).sorted()
    == Set.of(nouns.map(noun => "-{noun.rhyme.name}")).keys().sorted()

  (played, count) = (levels.all[model.index], model.now.spells.size)
  expect tab.texts(css("h2")) == ["Room {model.index + 1} of 18 {played.title}"]
  expect tab.texts(css(".tally"))
    == ["{count.with_noun("spell", "spells")} cast · par {played.par}"]
  expect tab.is_disabled("Undo") == model.earlier.is_empty()
  expect tab.is_disabled("Restart") == (model.now == played.room())
  expect json.decode<Scores>(tab.stored(:local, "scores") else `{}`).best == model.best
}

fn take_turn(tab: BrowserTab, edit model: Model, act: Act) {
  perform(tab, act)
  if model.apply(act) is some(refusal) {
    expect tab.has_text(role(:status), "The {refusal.noun.name} would become “{refusal.word}”")
  }

  expect_page_to_show(tab, model)
}

fn pick<T: Copy>(edit dice: random.Rng, choices: [T]) -> List<T> {
  if choices.is_empty() { [] } else { [choices[dice.below(choices.size)]] }
}

// Blind play would seldom cast a spell that works or reach a door, so some choices lean that way.
fn choose_acts(edit dice: random.Rng, now: Room) -> List<Act> {
  every_spell = spells_in(now)
  squares = layout.squares.filter(square => now.terrain.value.at(square) != :wall)
  match dice.below(20) {
    0..=4 => pick(edit dice, Direction.all).map(it => Act.press(it))
    5..=6 => pick(edit dice, every_spell).map(it => Act.cast(it))
    7..=9 => pick(edit dice, every_spell.filter(spell => works(now, spell))).map(it => Act.cast(it))
    10..=11 => pick(edit dice, squares).map(it => Act.click(it))
    12 => pick(edit dice, squares.filter(it => it.distance_to(now.traveler) == 1))
      .map(it => Act.click(it))
    13..=15 => [:undo]
    16 => [:restart]
    17 => pick(edit dice, [Act.ask_for_hint, :reload, :enter(dice.below(levels.all.size))])
    else => way_out(now)
  }
}

fn spells_in(now: Room) -> List<Spell> {
  now.rhymes().flat_map(from => Rhyme.all.map(to => Spell { from, to }))
}

fn works(take trial: Room, spell: Spell) -> Bool {
  trial.cast(spell) catch _ { return false }
  spell.from != spell.to
}

fn way_out(now: Room) -> List<Act> {
  var solver = Solver(now)
  some(:solved(plan)) = solver.advance(500) else return []
  plan.flat_map(move => match move.deed {
    :step(direction) => [Act.click(move.from), :press(direction)]
    :cast(spell) => [Act.click(move.from), :cast(spell)]
    :leave => [Act.click(move.from)]
  })
}

// Plays from the room at `index`, and then takes back every move.
fn play_at_random(index: Int, seed: u32) {
  tab = open_tab("/")
  var model = Model {}, dice = random.new(seed)
  take_turn(tab, edit model, :enter(index))
  for _ in 0..25 {
    for act in choose_acts(edit dice, model.now) { take_turn(tab, edit model, act) }
  }

  for _ in 0..=model.earlier.size { take_turn(tab, edit model, :undo) }
  expect_board_to_show(tab, levels.all[model.index].room())
}

test "in every room, the page shows what the model has after each move and each Undo"
    with test_tabs {
  set_time_limit(300s)
  index = each(0..levels.all.size)
  play_at_random(index, u32(index))
}

// What a spell does to its rhyme group. It has vanished if everything in it sank or was eaten.
type Upshot = renamed | merged | vanished

// A detour from `start`, and then a spell, for each upshot that some random detours lead to.
fn sample_spells(start: Room) -> Map<Upshot, (Text, Spell)> {
  var samples = Map<Upshot, (Text, Spell)>()
  for seed in 0..60 {
    detour = stray(start, u32(seed), 8)
    for spell in spells_in(detour.room) {
      var after = copy detour.room
      after.cast(spell) catch _ { continue }
      if spell.from == spell.to or after.status() != :playing { continue }
      upshot = match (detour.room.rhymes().has(spell.to), after.rhymes().has(spell.to)) {
        (_, false) => Upshot.vanished
        (true, true) => :merged
        (false, true) => :renamed
      }

      if not samples.has(upshot) { samples[upshot] = (detour.script, spell) }
    }
  }

  samples
}

test "pressing an ending twice does just what pressing it once does" with test_tabs {
  set_time_limit(300s)
  tab = open_tab("/")
  var tried = List<Upshot>()
  for index, played in levels.all {
    enter_room(tab, "{index + 1}. {played.title}")
    for upshot, (script, spell) in sample_spells(played.room()) {
      play(tab, script)
      perform(tab, :cast(spell))
      once = tab.screen()
      tab.press_in("Cast -{spell.to.name}", "enter")
      expect tab.screen() == once
      tab.press("r")
      tried.push(upshot)
    }
  }

  for upshot in Upshot.all { expect tried.count(other => other == upshot) >= 5 }
}
