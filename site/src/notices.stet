// What's said under the room that's in play.
import ./hints { Hint }
import ./spells { Refusal }

// The room's own tip shows when there's nothing else to say.
pub type Notice = tip | told(Text) | refused(Refusal) | hint(Hint)

pub var shown = Notice.tip

// This counts the notices, so that the page can animate one that's the same as the last.
pub var count = 0

pub fn show(notice: Notice) {
  @shown = notice
  @count += 1
}
