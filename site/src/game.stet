// The room that's being played, and what the player can do in it.
import extra/undo
import ./levels
import ./narration
import ./room { Room }
import ./spells { Refusal, Spell }
import ./things { Direction }
import ./words { Rhyme }

pub type Notice = tip | told(Text) | refused(Refusal)

pub var level_index = 0
pub live level = levels.all[@level_index]

pub var room = levels.all[0].room()
pub live status = @room.status()

var history = undo.History<Room>.new()
pub live can_undo = @history.can_undo()
pub live can_restart = @room != @level.room()

pub var notice = Notice.tip

// This counts the notices, so that the page can animate one that's the same as the last.
pub var notices_shown = 0

var picked: Rhyme? = none

// The rhyme that the next spell will change. If the one that was picked has left the room, it's
// that of some thing other than the door.
pub live chosen: Rhyme? = {
  here = @room.things.filter(thing => thing.is_here())
  here.min_by(thing => (thing.noun.rhyme != @picked, thing.noun == :door))?.noun.rhyme
}

pub fn choose(rhyme: Rhyme) { @picked = rhyme }

pub fn cast(to: Rhyme) {
  from = @chosen else return
  if @status != :playing or to == from { return }

  before = copy @room
  @room.cast(Spell { from, to }) catch refusal {
    announce(:refused(refusal))
    return
  }

  @picked = to
  announce(:told(narration.changes(before, @room)))
  @history.record(before)
}

pub fn step(direction: Direction) {
  if @status != :playing { return }

  before = copy @room
  news = match @room.step(direction) {
    :blocked(hazard) => narration.obstacle(hazard)
    else => narration.changes(before, @room)
  }

  announce(if news.is_empty() { :tip } else { :told(news) })
  if @room != before { @history.record(before) }
}

pub fn take_back() {
  cast_so_far = copy @room.spells
  if not @history.undo(edit @room) { return }

  // Someone who takes back a spell usually wants to try another on the same things.
  if cast_so_far.get(@room.spells.size) is some(undone) { @picked = undone.from }
  announce(:tip)
}

// This can be undone too, in case it was a slip of the finger.
pub fn restart() {
  if not @can_restart { return }
  @history.record(@room)
  (@room, @picked) = (@level.room(), none)
  announce(:tip)
}

fn announce(news: Notice) {
  @notice = news
  @notices_shown += 1
}
