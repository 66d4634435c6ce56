// The editions of the book, and what each version of the page let a search do with them. Old links
// and saved rooms depend on all of this. README.md, under "Adding a noun", says how to extend it.
import ./room { Room }
import ./words { Noun, Rhyme }

// The oldest is first, and each has all the nouns of those before it.
pub type Edition = of_62 | of_67

table added_in(noun: Noun) -> Edition {
  :ghee or :knee or :mere or :mite or :seer => :of_67
  else                                      => :of_62
}

fn Edition.has(self, noun: Noun) -> Bool { Int(added_in(noun)) <= Int(self) }

// New nouns allow new spells, so a room that an earlier version passed may now be far over the
// limit. So where the whole book gives no answer, the search is made again as each of those
// versions made it, and finds just what they found. No row may be dropped.
//
// A spell may make the nouns of one edition, so long as all that are left when things have settled
// are in the other. So the last row may make a new noun, if it sinks at once.
pub table Scope        | may_make: Edition | may_leave: Edition {
  whole_book           | :of_67            | :of_67
  original_nouns       | :of_62            | :of_62
  originals_left_after | :of_67            | :of_62
}

// What each noun becomes with each ending. Most spells are refused, and this is quicker than
// casting them to find that out.
const new_names: List<List<Noun?>> =
  Noun.all.map(noun => Rhyme.all.map(rhyme => words.find(noun.opening, rhyme)))

pub fn Scope.can_rename(self, noun: Noun, rhyme: Rhyme) -> Bool {
  new_names[Int(noun)][Int(rhyme)] is some(name) and @may_make.has(name)
}

pub fn Scope.admits(self, room: Room) -> Bool {
  room.things.all(thing => not thing.is_here() or @may_leave.has(thing.noun))
}

// The scope to try when this one gives no answer. One that lacks a noun of the room is passed over,
// since its version never passed that room.
pub fn Scope.fallback(self, start: Room) -> Scope? {
  Scope.all.first_where(scope => Int(scope) > Int(self) and scope.admits(start))
}
