// Keeps the shelf in the browser, and the made room that was last in play. Both are stored apart
// from what progress.stet remembers of the eighteen.
import storage
import ./blueprint { Blueprint }
import ./checking { Passed }
import ./made { Design, MadeRoom }
import ./shelf { Shelf }

live saved_shelf = storage.slot("my_rooms", Shelf())
live saved_last_room = storage.slot<Design?>("made_room", none)

pub live shelf = @saved_shelf.value

// The made room that the player was last in, saved or not, unless they've been in another since.
pub live last_room = @saved_last_room.value

pub fn remember_room(design: Design?) {
  if design != @last_room { @saved_last_room.set(design) }
}

// Returns false if the browser wouldn't store it.
pub fn save(id: Str, room: MadeRoom) -> Bool {
  @saved_shelf.change(it => it.save(id, room))
  not @saved_shelf.has_failed
}

pub fn delete(blueprint: Blueprint) {
  @saved_shelf.change(it => it.delete(blueprint))
  if @last_room?.blueprint == blueprint { remember_room(none) }
}

pub fn update_target(passed: Passed) {
  is_stale = @shelf.entries.any(it => {
    it.design.blueprint == passed.blueprint and it.known_target() != passed.target
  })

  if is_stale { @saved_shelf.change(it => it.update_target(passed)) }
}

pub fn record(blueprint: Blueprint, spells: Size) {
  @saved_shelf.change(it => it.record(blueprint, spells))
}
