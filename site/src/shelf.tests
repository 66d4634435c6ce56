import ./helpers/samples { copy_of_room }
import ./helpers/without_page { verdict_on }

fn made_room(title: Str, drawn: Blueprint) -> MadeRoom {
  :passed(passed) = verdict_on(drawn) else panic("it doesn't pass")
  MadeRoom { title, passed }
}

// Lists the shelf as in "a: First, par 1, best 2".
fn listing(shelf: Shelf) -> List<Text> {
  shelf.entries.map(it => {
    best = if shelf.best.get(it.design.blueprint) is some(spells) { ", best {spells}" } else { "" }
    "{it.id}: {it.design.title}, par {it.spells}{best}"
  })
}

// Room 1 with a score of 2 and then a worse one, and room 8 with none.
fn two_rooms() -> Shelf {
  var shelf = Shelf()
  shelf.save("a", made_room("First", copy_of_room(1)))
  shelf.save("b", made_room("Second", copy_of_room(8)))
  for spells in [2, 5] { shelf.record(copy_of_room(1), spells) }
  shelf
}

test "saving a layout that's listed only renames it, whichever draft it comes from" {
  var shelf = two_rooms()
  shelf.save(each("a", "b", "c"), made_room("New", copy_of_room(1)))
  expect listing(shelf) == ["a: New, par 1, best 2", "b: Second, par 2"]
}

test "saving an edit replaces the room, and moving just the traveler starts its score afresh" {
  var shelf = two_rooms()
  shelf.save("a", made_room("First", copy_of_room(1, [(:traveler, 2, 3)])))
  expect listing(shelf) == ["a: First, par 1", "b: Second, par 2"]
}

test "two rooms can have the same title" {
  var shelf = two_rooms()
  shelf.save("c", made_room("First", copy_of_room(2)))
  expect listing(shelf) == ["a: First, par 1, best 2", "b: Second, par 2", "c: First, par 1"]
}

test "a deleted room takes its score with it" {
  var shelf = two_rooms()
  shelf.delete(copy_of_room(1))
  shelf.save("c", made_room("Again", copy_of_room(1)))
  expect listing(shelf) == ["b: Second, par 2", "c: Again, par 1"]
}

test "a par that was found with a smaller book isn't known until the room is checked again" {
  saved = json.encode(two_rooms())
  var shelf = json.decode<Shelf>(
    saved.replace(`"par":2,"book_size":` + "{Noun.all.size}", `"par":3,"book_size":61`)
  )

  expect shelf.entries.map(it => it.known_target()?.spells) == [some(1), none]
  shelf.update_target(made_room("Any", copy_of_room(8)).passed)
  expect shelf == two_rooms()
}

// Such a version keeps only the fields that it knows.
test "a best known never becomes a par, even if an earlier version saves the list again" {
  design = made_room("First", copy_of_room(1)).design()
  best_known = Target { spells: 4, is_par: false }
  saved = json.encode(Entry("a", design, best_known))
  expect json.decode<Entry>(saved).known_target() == best_known
  expect json.decode<Entry>(saved.replace(`,"is_best_known":true`, "")).known_target() is none
}

test "an entry is stored under the names that earlier versions read" {
  design = made_room("First", copy_of_room(1)).design()
  (is_par, ending) = each(
    (true, `"par":4,"book_size":` + "{Noun.all.size}" + `,"is_best_known":false}`),
    (false, `"par":4,"book_size":0,"is_best_known":true}`),
  )

  expect json.encode(Entry("a", design, Target { spells: 4, is_par }))
    == `{"id":"a","design":` + json.encode(design) + ",{ending}"
}
