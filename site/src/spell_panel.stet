// Where a spell is put together: a rhyme that's in the room, and a new ending for it.
import ./game
import ./labels { Name, Portrait }
import ./words { Noun, Rhyme }

// Each kind of thing that's in the room, with rhymes together.
live nouns = Noun.all.filter(noun => {
  game.room.things.any(thing => thing.is_here() and thing.noun == noun)
})

pub view SpellPicker() {
  <fieldset class="groups">
    <legend>"Change everything that ends in…"</legend>
    for rhyme in game.room.rhymes() { <Group rhyme={rhyme}/> }
  </fieldset>
  <fieldset class="endings" disabled={game.status != :playing}>
    <legend>"…so that it ends in"</legend>
    for rhyme in Rhyme.all {
      // The ending that was just cast isn't `disabled`, since it would lose the keyboard's focus.
      <button
        class="plain"
        data-rhyme={rhyme.name}
        aria-label="Cast -{rhyme.name}"
        aria-disabled={game.chosen is none or game.chosen == rhyme}
        on.click={game.cast(rhyme)}
      >
        "-{rhyme.name}"
      </button>
    }
  </fieldset>
}

view Group(rhyme: Rhyme) {
  <button
    class="plain"
    data-rhyme={rhyme.name}
    aria-label="Change -{rhyme.name}"
    aria-pressed={game.chosen == rhyme}
    on.click={game.choose(rhyme)}
  >
    "-{rhyme.name}"
    for noun in @nouns {
      if noun.rhyme == rhyme { <Portrait noun={noun}/> }
    }
  </button>
}

pub view Inventory() {
  <ul class="inventory" aria-label="In this room">
    for noun in @nouns {
      <li data-rhyme={noun.rhyme.name} class.chosen={game.chosen == noun.rhyme}>
        <Portrait noun={noun}/>
        <div>
          <Name noun={noun}/>" "
          <i>{noun.behavior.title}</i>" "
          <small>{noun.behavior.meaning}</small>
        </div>
      </li>
    }
  </ul>
}
