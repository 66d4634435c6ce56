// What the browser remembers between visits.
import storage
import ./levels { Level }
import ./scores { Scores }

live saved_scores = storage.slot("scores", Scores {})
live saved_room = storage.slot("room", "")

pub live all_scores = @saved_scores.value
pub live total_stars = levels.all.sum(level => @all_scores.stars_for(level))

pub fn record(level: Level, spells: Size) {
  @saved_scores.change(it => it.record(level.title, spells))
}

pub fn remember_room(level: Level) { @saved_room.set(level.title) }

pub fn last_room() -> Int {
  levels.all.find_where(level => level.title == @saved_room.value) else 0
}
