// The room that's being played, and what the player can do in it.
import extra/undo
import ./blueprint { Blueprint }
import ./choosing { Choice }
import ./hints { Guide, Hint }
import ./levels
import ./made { MadeRoom }
import ./narration
import ./notices { Notice }
import ./progress
import ./room { Room }
import ./route
import ./shelf_storage
import ./spells { Spell }
import ./things { Direction, Square }
import ./words { Rhyme }

const step_time = 110ms

// One of the eighteen, or a room that a player has made.
pub type Place = journey(index: Int) | made(MadeRoom)

pub var place = Place.journey(progress.last_room())

pub live target = match @place {
  :journey(index) => levels.all[index].target()
  :made(made) => made.passed.target
}

live fresh_room = match @place {
  :journey(index) => levels.all[index].room()
  :made(made) => Room(made.blueprint().layout())
}

pub var room = @fresh_room
pub live status = @room.status()

var history = undo.History<Room>.new()
pub live can_undo = @history.can_undo()
pub live can_restart = @room != @fresh_room

var guide = Guide.for_journey()

// A hint is only ever shown to someone who can follow it.
tested claim if notices.shown is :hint(_) { @status == :playing }

var choice = Choice.at_start(@room)

// The rhyme that the next spell will change.
pub live chosen: Rhyme? = @choice.rhyme_in(@room)

pub fn enter(next: Place) {
  @place = next
  start_afresh()
  @guide = if next is :made(made) { Guide.for_made(made.passed) } else { Guide.for_journey() }
  @history.clear()
  announce(:tip)
  remember_place()
}

fn start_afresh() {
  (@room, @choice) = (@fresh_room, Choice.at_start(@fresh_room))
}

fn remember_place() {
  match @place {
    :journey(index) => {
      progress.remember_room(levels.all[index])
      shelf_storage.remember_room(none)
    }
    :made(made) => shelf_storage.remember_room(made.design())
  }
}

pub fn is_in(blueprint: Blueprint) -> Bool {
  @place is :made(made) and made.blueprint() == blueprint
}

// If that's the room in play, it takes the new title, and keeps what's been done in it.
pub fn follow_renaming(renamed: MadeRoom) {
  if not is_in(renamed.blueprint()) { return }
  @place = :made(renamed)
  remember_place()
}

pub fn tell(news: Str) { announce(:told(news)) }

pub fn choose(rhyme: Rhyme) { @choice = Choice.of(rhyme) }

pub fn cast(to: Rhyme) {
  from = @chosen else return
  if @status != :playing or to == from { return }

  before = copy @room
  @room.cast(Spell { from, to }) catch refusal {
    announce(:refused(refusal))
    return
  }

  @choice.follow_things(before, @room)
  announce(:told(narration.changes(before, @room)))
  @history.record(before)
}

pub fn step(direction: Direction) {
  if @status != :playing { return }

  before = copy @room
  match @room.step(direction) {
    :walked => announce(notice_while_walking())
    :blocked(hazard) => announce(:told(narration.obstacle(hazard)))
    :pushed(_) | :rowed => {
      news = narration.changes(before, @room)
      announce(if news.is_empty() { :tip } else { :told(news) })
    }
  }

  if @room != before { @history.record(before) }
  finish_if_out()
}

// A square beside the traveler gets one step, which may be a push. Any other is walked to.
pub fn go_to(square: Square) {
  if @status != :playing { return }

  if Direction.all.first_where(way => @room.traveler.next(way) == square) is some(direction) {
    step(direction)
  } else if route.find(@room, square) is some(steps) {
    if not steps.is_empty() { @history.record(@room) }
    announce(notice_while_walking())
    walk(steps)
  } else if @room.things.last_where(thing => thing.is_on(square)) is some(thing) {
    choose(thing.noun.rhyme)
    announce(:told(narration.out_of_reach(thing.noun)))
  } else {
    announce(:told("You can't get there from here."))
  }
}

action walk(steps: List<Direction>) {
  restart if running

  for direction in steps {
    if @room.step(direction) == :rowed { notices.show(:tip) }
    finish_if_out()
    await sleep(step_time)
  }
}

pub fn take_back() {
  before = copy @room
  if not @history.undo(edit @room) { return }

  @choice.follow_undo(before, @room)
  announce(:tip)
}

// This can be undone too, in case it was a slip of the finger.
pub fn restart() {
  if not @can_restart { return }
  @history.record(@room)
  start_afresh()
  announce(:tip)
}

pub action find_hint() {
  skip if running

  if @status != :playing { return }
  if notices.shown is :hint(hint) {
    notices.show(:hint(Hint { ..hint, tells_ending: true }))
    return
  }

  walk.stop()
  notices.show(:told("Thinking…"))

  answer = await @guide.find_way_out(@room)
  notices.show(match answer {
    :solved(plan) => :hint(@guide.hint(@room, plan))
    :hopeless => :told("There's no way out from here. Undo, or restart the room.")
    :too_tangled => :told("It's too tangled from here for a hint. Undo, or restart the room.")
  })
}

// A hint stays up while the traveler walks to the square that it marks.
fn notice_while_walking() -> Notice {
  if notices.shown is :hint(_) { notices.shown } else { :tip }
}

// Only a step needs this, since `Room.cast` claims that a spell never gets the traveler out.
fn finish_if_out() {
  if @status != :escaped { return }

  match @place {
    :journey(index) => progress.record(levels.all[index], @room.spells.size)
    :made(made) => shelf_storage.record(made.blueprint(), @room.spells.size)
  }

  if notices.shown is :hint(_) { notices.show(:tip) }
}

// Answers something that the player has done, and stops any walk or search, which may no longer fit
// the room. What a walk or a search has to say goes straight to `notices.show`, or it would stop
// itself.
fn announce(news: Notice) {
  walk.stop()
  find_hint.stop()
  notices.show(news)
}
