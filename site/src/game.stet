// The room that's being played, and what the player can do in it.
import ./levels
import ./narration
import ./spells { Refusal, Spell }
import ./things { Direction }
import ./words { Rhyme }

pub type Notice = tip | told(Text) | refused(Refusal)

pub var level_index = 0
pub live level = levels.all[@level_index]

pub var room = levels.all[0].room()
pub live status = @room.status()

pub var notice = Notice.tip

// This counts the notices, so that the page can animate one that's the same as the last.
pub var notices_shown = 0

var picked: Rhyme? = none

// The rhyme that the next spell will change. If the one that was picked has left the room, it's
// that of some thing other than the door.
pub live chosen: Rhyme? = {
  here = @room.things.filter(thing => thing.is_here())
  here.min_by(thing => (thing.noun.rhyme != @picked, thing.noun == :door))?.noun.rhyme
}

pub fn choose(rhyme: Rhyme) { @picked = rhyme }

pub fn cast(to: Rhyme) {
  from = @chosen else return
  if @status != :playing or to == from { return }

  before = copy @room
  @room.cast(Spell { from, to }) catch refusal {
    announce(:refused(refusal))
    return
  }

  @picked = to
  announce(:told(narration.changes(before, @room)))
}

pub fn step(direction: Direction) {
  if @status != :playing { return }

  before = copy @room
  news = match @room.step(direction) {
    :blocked(hazard) => narration.obstacle(hazard)
    else => narration.changes(before, @room)
  }

  announce(if news.is_empty() { :tip } else { :told(news) })
}

fn announce(news: Notice) {
  @notice = news
  @notices_shown += 1
}
