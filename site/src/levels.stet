// The journey: every room, in order.
import ./layout { Layout }
import ./levels/first_words
import ./levels/last_lines
import ./levels/second_thoughts
import ./room { Room }
import ./targets { Target }

// `par` is the fewest spells that can solve it, and `drawing` is in the notation of layout.stet.
// Scores are saved by title, so a room that's renamed starts afresh.
pub data Level { title: Text, verse: List<Text>, tip: Text? = none, par: Int, drawing: Text }

pub const all: List<Level> = first_words.rooms + second_thoughts.rooms + last_lines.rooms

pub table Chapter | title: Str {
  first_words     | "First Words"
  second_thoughts | "Second Thoughts"
  last_lines      | "Last Lines"
}

pub fn chapter_of(index: Int) -> Chapter {
  if index < first_words.rooms.size { return :first_words }
  if index < all.size - last_lines.rooms.size { :second_thoughts } else { :last_lines }
}

pub fn Level.target(self) -> Target {
  claim result.spells == @par and result.is_par

  Target { spells: @par, is_par: true }
}

pub fn Level.layout(self) -> Layout {
  layout.parse(@drawing) else panic("a room's drawing can't be read")
}

pub fn Level.room(self) -> Room { Room(@layout()) }
