// The book: every noun that can exist in a room, with its two sounds and its behavior.
import json { Json }

// The sound that a word opens with, however it's spelled. "Knight" and "note" share one.
pub type Opening = b | d | g | h | k | l | m | n | p | r | s | tr

// The sound that a word ends with. Each is named for its most familiar spelling. A search tries
// them in this order, so old links depend on it (see search.stet).
pub type Rhyme = ail | air | at | ate | edge | ee | eer | ite | oar | oat | og | ole

pub table Behavior | title: Str    | meaning: Str {
  exit             | "way out"     | "Step on it to leave the room."
  flat             | "lies flat"   | "You can walk over it."
  loose            | "pushable"    | "You can push it, even into water."
  floats           | "floats"      | "Push it on land. On water, step aboard and row."
  grazes           | "eats plants" | "It eats every plant beside it, and you can push it."
  unlocks          | "opens gates" | "It opens every gate beside it, and you can push it."
  plant            | "plant"       | "It blocks the way until something eats it."
  locked           | "locked"      | "It blocks the way until a key or a seer is beside it."
  water            | "water"       | "It blocks the way, unless you have something that floats."
  flies            | "hovers"      | "It blocks the way, and never sinks."
  fixed            | "won't budge" | "It blocks the way."
  fierce           | "fierce"      | "It guards the four squares beside it."
}

pub table Noun | opening: Opening | rhyme: Rhyme | behavior: Behavior {
  bale         | :b               | :ail         | :plant
  gale         | :g               | :ail         | :flies
  hail         | :h               | :ail         | :flies
  kale         | :k               | :ail         | :plant
  mail         | :m               | :ail         | :loose
  nail         | :n               | :ail         | :fixed
  pail         | :p               | :ail         | :floats
  rail         | :r               | :ail         | :fixed
  sail         | :s               | :ail         | :fixed
  trail        | :tr              | :ail         | :flat
  bear         | :b               | :air         | :fierce
  hare         | :h               | :air         | :grazes
  lair         | :l               | :air         | :fixed
  mare         | :m               | :air         | :grazes
  pear         | :p               | :air         | :plant
  bat          | :b               | :at          | :flies
  cat          | :k               | :at          | :fixed
  gnat         | :n               | :at          | :flies
  hat          | :h               | :at          | :loose
  mat          | :m               | :at          | :flat
  rat          | :r               | :at          | :fierce
  bait         | :b               | :ate         | :loose
  date         | :d               | :ate         | :plant
  gate         | :g               | :ate         | :locked
  hedge        | :h               | :edge        | :plant
  ledge        | :l               | :edge        | :flat
  sedge        | :s               | :edge        | :plant
  bee          | :b               | :ee          | :flies
  ghee         | :g               | :ee          | :loose
  key          | :k               | :ee          | :unlocks
  knee         | :n               | :ee          | :fixed
  pea          | :p               | :ee          | :loose
  sea          | :s               | :ee          | :water
  tree         | :tr              | :ee          | :plant
  beer         | :b               | :eer         | :loose
  deer         | :d               | :eer         | :grazes
  gear         | :g               | :eer         | :loose
  mere         | :m               | :eer         | :water
  pier         | :p               | :eer         | :floats
  seer         | :s               | :eer         | :unlocks
  kite         | :k               | :ite         | :flies
  knight       | :n               | :ite         | :fierce
  light        | :l               | :ite         | :flies
  mite         | :m               | :ite         | :grazes
  boar         | :b               | :oar         | :fierce
  core         | :k               | :oar         | :plant
  door         | :d               | :oar         | :exit
  boat         | :b               | :oat         | :floats
  coat         | :k               | :oat         | :flat
  goat         | :g               | :oat         | :grazes
  moat         | :m               | :oat         | :water
  note         | :n               | :oat         | :flat
  bog          | :b               | :og          | :water
  cog          | :k               | :og          | :loose
  dog          | :d               | :og          | :fierce
  hog          | :h               | :og          | :grazes
  log          | :l               | :og          | :floats
  bowl         | :b               | :ole         | :floats
  coal         | :k               | :ole         | :loose
  goal         | :g               | :ole         | :fixed
  hole         | :h               | :ole         | :water
  knoll        | :n               | :ole         | :fixed
  mole         | :m               | :ole         | :fixed
  pole         | :p               | :ole         | :fixed
  roll         | :r               | :ole         | :loose
  sole         | :s               | :ole         | :flat
  troll        | :tr              | :ole         | :fierce
}

// Links and saved rooms hold nouns by name, so one can be added anywhere, but not renamed. A new
// one also needs its place in editions.stet.
pub Noun is Json

// No two nouns sound the same, so a spell never has to choose between them.
claim every a: Noun {
  every b: Noun { a == b or a.opening != b.opening or a.rhyme != b.rhyme }
}

// Each added noun opens like one old noun, rhymes with a second, and behaves like a third.
claim is_like(:ghee, :goat, :bee, :pea)
  and is_like(:knee, :note, :bee, :cat)
  and is_like(:mere, :moat, :deer, :bog)
  and is_like(:mite, :moat, :kite, :goat)
  and is_like(:seer, :sail, :deer, :key)

spec fn is_like(noun: Noun, opens_like: Noun, rhymes_with: Noun, behaves_like: Noun) -> Bool {
  noun.opening == opens_like.opening
    and noun.rhyme == rhymes_with.rhyme
    and noun.behavior == behaves_like.behavior
}

pub fn find(opening: Opening, rhyme: Rhyme) -> Noun? {
  claim every noun: Noun {
    (result == noun) == (noun.opening == opening and noun.rhyme == rhyme)
  }

  Noun.all.first_where(noun => noun.opening == opening and noun.rhyme == rhyme)
}

// Spells two sounds the way a reader would say them, for a word that the book doesn't have.
pub fn sound_out(opening: Opening, rhyme: Rhyme) -> Text {
  if real_spelling(opening, rhyme) is some(word) { return word }

  // Before an e or an i, a plain c or g would be read as soft.
  softens = rhyme is :edge | :ee | :eer | :ite
  letters = match opening {
    :k if not softens => "c"
    :g if softens => "gh"
    else => opening.name
  }

  "{letters}{rhyme.name}"
}

// Real words that the book doesn't have, and that their sounds alone would misspell.
table real_spelling(opening: Opening, rhyme: Rhyme) -> Str? {
  :d  | :ail => "dale"
  :d  | :air => "dare"
  :d  | :oat => "dote"
  :g  | :oar => "gore"
  :h  | :ee  => "he"
  :h  | :eer => "here"
  :h  | :ite => "height"
  :k  | :air => "care"
  :l  | :oar => "lore"
  :m  | :ee  => "me"
  :m  | :oar => "more"
  :n  | :eer => "near"
  :n  | :oar => "nor"
  :p  | :oar => "pour"
  :r  | :air => "rare"
  :r  | :eer => "rear"
  :r  | :oat => "rote"
  :tr | :ate => "trait"
  _   | _    => none
}

// Splits the spelling where the rhyme begins, as in "kn" and "ight".
pub fn Noun.halves(self) -> (Text, Text) {
  vowel = @name.bytes.find_where(letter => letter is 'a' | 'e' | 'i' | 'o' | 'u')
  split = vowel else panic("every noun has a vowel")
  (@name[..split], @name[split..])
}
