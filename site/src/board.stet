// The picture of the room.
import ./art/picture { Drawing }
import ./art/traveler
import ./game
import ./layout
import ./narration { place }
import ./notices
import ./room { Room }
import ./scenery { Scenery }
import ./spells { Refusal }
import ./things { Square, Thing }

pub view Board() {
  <svg
    class="board"
    key={game.place}
    viewBox="-20 -40 840 560"
    role="img"
    aria-label={@description}
  >
    <Scenery terrain={game.room.terrain.value}/>
    <Things are_underfoot={true}/>
    <GuardedSquares room={game.room}/>
    <Halos/>
    if notices.shown is :hint(hint) { <Mark at={hint.move.from}/> }
    <Traveler room={game.room}/>
    <Things are_underfoot={false}/>
    <SquareButtons/>
    for i, thing in game.room.things key i {
      if thing.is_here() {
        <NameTag thing={thing} row={tags_before(i)} on.click={game.choose(thing.noun.rhyme)}/>
      }
    }
    if notices.shown is :refused(refusal) {
      <MissingWord refusal={refusal} key={notices.count}/>
    }
  </svg>
}

// A room that's being made. Its things come and go, so each is known by its square.
pub view StillBoard(room: Room, marked: Square?) {
  <svg class="board" viewBox="-20 -40 840 560" aria-hidden="true">
    <Scenery terrain={room.terrain.value}/>
    <GuardedSquares room={room}/>
    if marked is some(square) {
      <Placed at={square} class="flawed"><rect x="3" y="3" width="94" height="94" rx="14"/></Placed>
    }
    <Traveler room={room}/>
    for thing in room.things key thing.at { <Piece thing={thing} is_wet={room.is_wet(thing.at)}/> }
    for thing in room.things key thing.at { <NameTag thing={thing} row={0}/> }
  </svg>
}

live description = {
  places = game.room.things
    .filter(thing => thing.is_here())
    .map(thing => "{thing.noun.name} at {place(thing.at)}")
  "You are at {place(game.room.traveler)}. The room has: {places.join("; ")}."
}

// Things can share a square, and their names are then stacked.
fn tags_before(index: Int) -> Int {
  things = game.room.things
  things[..index].count(other => other.is_on(things[index].at))
}

// Puts its children on a square, and slides them when that changes.
view Placed(at: Square, children: view(), ...g) {
  <g class="placed" style.translate="{at.x * 100}px {at.y * 100}px" data-at="{at.x},{at.y}" ...>
    children()
  </g>
}

// An invisible button over each square. The keyboard has the arrow keys instead.
view SquareButtons() {
  for i, square in layout.squares key i {
    if game.room.terrain.value.at(square) != :wall {
      <Placed at={square} class="target" role="presentation" on.click={game.go_to(square)}>
        <rect x="1" y="1" width="98" height="98" rx="10"/>
      </Placed>
    }
  }
}

// Rings the things that the next spell would change.
view Halos() {
  for i, thing in game.room.things key i {
    if thing.is_here() and game.chosen == thing.noun.rhyme {
      <Placed at={thing.at} class="halo" data-rhyme={thing.noun.rhyme.name}>
        <rect x="4" y="4" width="92" height="92" rx="14"/>
      </Placed>
    }
  }
}

view Mark(at: Square) {
  <Placed at={at} class="mark"><circle cx="50" cy="50" r="42"/></Placed>
}

view GuardedSquares(room: Room) {
  for i, square in layout.squares key i {
    if room.is_guarded(square) {
      <Placed at={square} class="guarded">
        <rect x="5" y="5" width="90" height="90" rx="9"/>
        <path d="M42 34q-2 18-10 30M55 34q-2 20-10 34M68 36q-2 18-10 30"/>
      </Placed>
    }
  }
}

// What's underfoot is drawn before the traveler, and the rest after, so that a boat hides their
// legs.
view Things(are_underfoot: Bool) {
  for i, thing in game.room.things key i {
    if (thing.noun.behavior is :water | :flat | :exit) == are_underfoot {
      <Piece thing={thing} is_wet={game.room.is_wet(thing.at)}/>
    }
  }
}

// The style sheet animates a new name, a hover, a bob on the water and each way of going.
view Piece(thing: Thing, is_wet: Bool) {
  <Placed at={thing.at} class="piece" data-noun={thing.noun.name} data-fate={thing.fate.name}>
    <g class="body">
      <circle
        class="burst"
        key={thing.noun}
        data-rhyme={thing.noun.rhyme.name}
        cx="50"
        cy="50"
        r="44"
      />
      <g class="arrival" key={thing.noun}>
        <g class="moves-{thing.noun.behavior.name}" class.wet={is_wet}>
          <Drawing noun={thing.noun}/>
        </g>
      </g>
    </g>
  </Placed>
}

view Traveler(room: Room) {
  <Placed
    at={room.traveler}
    class="traveler"
    class.afloat={room.is_wet(room.traveler)}
    class.out={room.status() == :escaped}
    class.in-trouble={room.status() is :in_trouble(_)}
  >
    <ellipse cx="50" cy="84" rx="24" ry="7" fill="#2b2033" opacity="0.2"/>
    <g class="figure"><traveler.Traveler/></g>
  </Placed>
}

view NameTag(thing: Thing, row: Int, ...g) {
  (opening, ending) = thing.noun.halves()
  width = 22 + 12 * thing.noun.name.size

  <Placed at={thing.at} class="tag" data-rhyme={thing.noun.rhyme.name}>
    <g transform="translate(50 {87 + 27 * row})" role="presentation" ...>
      <rect x={-width / 2} y="-13" width={width} height="26" rx="13"/>
      <text y="7">{opening}<tspan>{ending}</tspan></text>
    </g>
  </Placed>
}

// A speech bubble over each thing that spoiled the spell.
view MissingWord(refusal: Refusal) {
  for i, thing in game.room.things key i {
    if thing.is_here() and thing.noun == refusal.noun {
      <Placed at={thing.at} class="missing">
        <path d="M8-32h84q10 0 10 10v18q0 10-10 10H60L50 17 40 6H8Q-2 6-2-4v-18q0-10 10-10Z"/>
        <text x="50" y="-5">"{refusal.word}?"</text>
      </Placed>
    }
  }
}
