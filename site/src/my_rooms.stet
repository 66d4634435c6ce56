// What the browser remembers of made rooms. It's kept apart from what it remembers of the eighteen.
import storage
import ./blueprint { Blueprint }
import ./checking { Passed }
import ./made { MadeRoom }
import ./shelf { Shelf }

live saved_shelf = storage.slot("my_rooms", Shelf())

pub live shelf = @saved_shelf.value

// Returns false if the browser wouldn't store it.
pub fn save(id: Str, room: MadeRoom) -> Bool {
  @saved_shelf.change(it => it.save(id, room))
  not @saved_shelf.has_failed
}

pub fn update_par(passed: Passed) {
  is_stale = @shelf.entries.any(it => {
    it.design.blueprint == passed.blueprint and it.known_par() != passed.par
  })

  if is_stale { @saved_shelf.change(it => it.update_par(passed)) }
}

pub fn record(blueprint: Blueprint, spells: Size) {
  @saved_shelf.change(it => it.record(blueprint, spells))
}
