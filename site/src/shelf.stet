// The list under "My rooms", with the best scores in made rooms, as a value and its rules.
// shelf_storage.stet keeps it in the browser, and shelf_actions.stet has what its buttons do.
import json { Json }
import ./blueprint { Blueprint }
import ./checking { Passed }
import ./made { Design, MadeRoom }
import ./targets { Target }
import ./words { Noun }

// `id` is that of the draft that was saved. The private fields are a Target, in the shape that
// browsers have stored. It's only for the list to show, since opening a room checks it afresh.
pub type Entry {
  pub readonly key id: Text,
  pub readonly design: Design,
  spells: Int,

  // `spells` was the fewest possible when the book had this many nouns.
  book_size: Int,
  is_best_known: Bool = false,
}

pub Entry is Json { spells as "par" }

// A best known has this for its book size. An earlier version of the page, in another tab, knows
// nothing of `is_best_known`, and would otherwise call the number a par.
const no_book = 0

fn Entry.new(id: Str, design: Design, target: Target) -> Entry {
  book_size = if target.is_par { Noun.all.size } else { no_book }
  Entry { id, design, spells: target.spells, book_size, is_best_known: not target.is_par }
}

// A new noun allows new spells, which may be a shorter way out.
pub fn Entry.known_target(self) -> Target? {
  if not @is_best_known and @book_size != Noun.all.size { return none }
  Target { spells: @spells, is_par: not @is_best_known }
}

pub type Shelf {
  pub readonly entries: List<Entry> = [],
  pub readonly best: Map<Blueprint, Size> = Map(),
}
  // No layout is ever listed twice.
  // allow(slow-guard): it's only read from the player's own storage, and they save rooms by hand.
  claim every i, a in @entries {
    every j, b in @entries {
      i == j or (a.design.blueprint != b.design.blueprint and a.id != b.id)
    }
  }

pub Shelf is Json

pub fn Shelf.new() -> Shelf { Shelf {} }

// What saving a room does. The last two have the position of the entry that changes.
pub type Saving = adds | renames(Size) | replaces(Size)

pub fn Shelf.saving(self, id: Str, blueprint: Blueprint) -> Saving {
  if @entries.find_where(it => it.design.blueprint == blueprint) is some(i) { return :renames(i) }
  if @entries.find_where(it => it.id == id) is some(i) { :replaces(i) } else { :adds }
}

pub fn Shelf.save(edit self, id: Str, room: MadeRoom) {
  spec was_listed = (old @entries).any(it => it.design.blueprint == room.passed.blueprint)
  spec is_edit = (old @entries).any(it => it.id == id)

  // The room is then listed, under its title and with its par or best known.
  claim any it in @entries {
    it.design.blueprint == room.passed.blueprint
      and it.design.title == room.title
      and it.known_target() == room.passed.target
      and (was_listed or it.id == id)
  }

  // A listed layout only gets the title, an edit replaces its room, and no other room is touched.
  claim @entries.size == (old @entries).size + if was_listed or is_edit { 0 } else { 1 }
  claim every i, before in old @entries {
    is_meant = if was_listed {
      before.design.blueprint == room.passed.blueprint
    } else {
      before.id == id
    }

    if is_meant {
      @entries[i].id == before.id and @entries[i].design.blueprint == room.passed.blueprint
    } else {
      @entries[i] == before
    }
  }

  claim identical(@best, old @best)

  entry = Entry(id, room.design(), room.passed.target)
  match @saving(id, room.blueprint()) {
    :adds => @entries.push(entry)
    :renames(i) => @entries[i] = Entry { ..entry, id: @entries[i].id }
    :replaces(i) => @entries[i] = entry
  }
}

// Brings a listed room up to date with a check that has just been made.
pub fn Shelf.update_target(edit self, passed: Passed) {
  claim @entries.size == (old @entries).size and identical(@best, old @best)
  claim every i, before in old @entries {
    if before.design.blueprint == passed.blueprint {
      @entries[i].design == before.design and @entries[i].known_target() == passed.target
    } else {
      @entries[i] == before
    }
  }

  i = @entries.find_where(it => it.design.blueprint == passed.blueprint) else return
  @entries[i] = Entry(@entries[i].id, @entries[i].design, passed.target)
}

pub fn Shelf.delete(edit self, blueprint: Blueprint) {
  claim @entries == (old @entries).filter(it => it.design.blueprint != blueprint)
  claim every other: Blueprint {
    @best.get(other) == if other == blueprint { none } else { (old @best).get(other) }
  }

  @entries.retain(it => it.design.blueprint != blueprint)
  _ = @best.swap_remove(blueprint)
}

pub fn Shelf.record(edit self, blueprint: Blueprint, spells: Size) {
  claim @best.get(blueprint) == min(spells, (old @best).get(blueprint) else spells)
  claim every other: Blueprint {
    if other != blueprint { @best.get(other) == (old @best).get(other) }
  }

  claim @entries == old @entries

  @best[blueprint] = min(spells, @best.get(blueprint) else spells)
}
