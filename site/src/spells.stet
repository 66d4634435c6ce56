// What a spell does to the names of things.
import ./things { Thing }
import ./words { Noun, Rhyme }

pub data Spell { from: Rhyme, to: Rhyme }

// `noun` would have become `word`, which the book doesn't have.
pub data Refusal { noun: Noun, word: Text }

pub spec fn is_in_group(thing: Thing, rhyme: Rhyme) -> Bool {
  thing.fate == :here and thing.noun.rhyme == rhyme
}

pub spec fn can_become(noun: Noun, rhyme: Rhyme) -> Bool {
  any other: Noun { other.opening == noun.opening and other.rhyme == rhyme }
}

pub spec fn is_allowed(spell: Spell, things: [Thing]) -> Bool {
  every thing in things {
    not is_in_group(thing, spell.from) or can_become(thing.noun, spell.to)
  }
}

// The refusal is about the first thing in the group that has no word to become, and spells that
// word.
pub spec fn is_fair(refusal: Refusal, spell: Spell, things: [Thing]) -> Bool {
  first = things.first_where(
    thing => is_in_group(thing, spell.from) and not can_become(thing.noun, spell.to)
  ) else return false
  refusal.noun == first.noun and refusal.word == words.sound_out(first.noun.opening, spell.to)
}

// The things under their new names, before any of them has had time to sink or be eaten.
pub spec fn renamed(spell: Spell, things: [Thing]) -> [Thing] {
  things.map(thing => match words.find(thing.noun.opening, spell.to) {
    some(noun) if is_in_group(thing, spell.from) => Thing { ..thing, noun }
    else => thing
  })
}

pub fn Spell.reaches(self, thing: Thing) -> Bool { thing.is_here() and thing.noun.rhyme == @from }

// Returns the things under their new names.
pub fn Spell.rename(self, things: [Thing]) -> List<Thing> {
  claim succeeds == is_allowed(self, things)
  claim if fails refusal { is_fair(refusal, self, things) }
  claim if succeeds { result == renamed(self, things) }
  claim if succeeds {
    result.size == things.size and every i, before in things {
      after = result[i]
      after.at == before.at
        and after.fate == before.fate
        and after.noun.opening == before.noun.opening
        and after.noun.rhyme == if is_in_group(before, @from) { @to } else { before.noun.rhyme }
    }
  }

  things.map(thing => if @reaches(thing) {
    Thing { ..thing, noun: @new_name(thing.noun) }
  } else {
    thing
  })
}

fn Spell.new_name(self, noun: Noun) -> Noun {
  words.find(noun.opening, @to) else fail Refusal { noun, word: words.sound_out(noun.opening, @to) }
}
