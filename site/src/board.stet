// The picture of the room.
import ./art/picture { Drawing }
import ./game
import ./layout
import ./scenery { Scenery }
import ./spells { Refusal }
import ./things { Square, Thing }

pub view Board() {
  <svg
    class="board"
    key={game.level_index}
    viewBox="-20 -40 840 560"
    role="img"
    aria-label={@description}
  >
    <Scenery terrain={game.room.terrain.value}/>
    <GuardedSquares/>
    <Things are_underfoot={true}/>
    if game.notice is :hint(hint) { <Mark at={hint.move.from}/> }
    <Traveler/>
    <Things are_underfoot={false}/>
    <Targets/>
    for i, thing in game.room.things key i {
      if thing.is_here() { <NameTag thing={thing} lift={things_under(i)}/> }
    }
    if game.notice is :refused(refusal) {
      <MissingWord refusal={refusal} key={game.notices_shown}/>
    }
  </svg>
}

live description = {
  places = game.room.things
    .filter(thing => thing.is_here())
    .map(thing => "{thing.noun.name} at {place(thing.at)}")
  "You are at {place(game.room.traveler)}. The room has: {places.join("; ")}."
}

fn place(square: Square) -> Text { "column {square.x + 1}, row {square.y + 1}" }

// Things can share a square, and their names are then stacked.
fn things_under(index: Int) -> Int {
  things = game.room.things
  things[..index].count(other => other.is_on(things[index].at))
}

// Puts its children on a square, and slides them when that changes.
view Placed(at: Square, children: view(), ...g) {
  <g class="placed" style.translate="{at.x * 100}px {at.y * 100}px" data-at="{at.x},{at.y}" ...>
    children()
  </g>
}

// An invisible button over each square. The keyboard has the arrow keys instead.
view Targets() {
  for i, square in layout.squares key i {
    if game.room.terrain.value.at(square) != :wall {
      <Placed at={square} class="target" on.click={game.go_to(square)}>
        <rect x="1" y="1" width="98" height="98" rx="10"/>
      </Placed>
    }
  }
}

view Mark(at: Square) {
  <Placed at={at} class="mark"><circle cx="50" cy="50" r="42"/></Placed>
}

view GuardedSquares() {
  for i, square in layout.squares key i {
    if game.room.hazard_at(square) is some(:guarded(_)) {
      <Placed at={square} class="guarded">
        <rect x="5" y="5" width="90" height="90" rx="9"/>
        <path d="M42 34q-2 18-10 30M55 34q-2 20-10 34M68 36q-2 18-10 30"/>
      </Placed>
    }
  }
}

// What's underfoot is drawn before the traveler, and the rest after, so that a boat hides their
// legs.
view Things(are_underfoot: Bool) {
  for i, thing in game.room.things key i {
    if (thing.noun.behavior is :water | :flat | :exit) == are_underfoot { <Piece thing={thing}/> }
  }
}

// The style sheet animates a new name, a hover, a bob on the water and each way of going.
view Piece(thing: Thing) {
  <Placed at={thing.at} class="piece" data-noun={thing.noun.name} data-fate={thing.fate.name}>
    if thing.is_here() and game.chosen == thing.noun.rhyme {
      <rect
        class="halo"
        data-rhyme={thing.noun.rhyme.name}
        x="4"
        y="4"
        width="92"
        height="92"
        rx="14"
      />
    }
    <g class="body">
      <circle
        class="burst"
        key={thing.noun}
        data-rhyme={thing.noun.rhyme.name}
        cx="50"
        cy="50"
        r="44"
      />
      <g class="arrival" key={thing.noun}>
        <g class="moves-{thing.noun.behavior.name}" class.wet={game.room.is_wet(thing.at)}>
          <Drawing noun={thing.noun}/>
        </g>
      </g>
    </g>
  </Placed>
}

view Traveler() {
  <Placed
    at={game.room.traveler}
    class="traveler"
    class.out={game.status == :escaped}
    class.in-trouble={game.status is :in_trouble(_)}
  >
    <ellipse cx="50" cy="84" rx="24" ry="7" fill="#2b2033" opacity="0.2"/>
    <g class="figure">
      <path d="M40 76v8M58 76v8" stroke-width="8"/>
      <path d="M78 84 81 26" stroke="#6b4429" stroke-width="5"/>
      <circle class="staff-light" cx="81" cy="20" r="7" fill="#ffcf5c"/>
      <path d="M25 78Q28 52 38 42H62Q72 52 74 78 50 84 25 78Z" fill="#7a4fc9"/>
      <path
        d="M29 32Q28 10 48 9 38 2 28 6 44-8 62 8 72 18 71 33 68 50 50 50T29 32Z"
        fill="#8f62e0"
      />
      <ellipse cx="52" cy="32" rx="14" ry="12" fill="#ffdcb8"/>
      <path d="M47 31v2M58 31v2" stroke-width="4"/>
      <path d="M35 48Q50 56 66 47L64 54Q54 60 45 57L42 68 34 65Z" fill="#f0605a"/>
      <circle cx="78" cy="58" r="5" fill="#ffdcb8"/>
    </g>
  </Placed>
}

view NameTag(thing: Thing, lift: Int) {
  (opening, ending) = thing.noun.halves()
  width = 22 + 12 * thing.noun.name.size

  <Placed at={thing.at} class="tag" data-rhyme={thing.noun.rhyme.name}>
    <g
      transform="translate(50 {87 - 27 * lift})"
      class.chosen={game.chosen == thing.noun.rhyme}
      on.click={game.choose(thing.noun.rhyme)}
    >
      <rect x={-width / 2} y="-13" width={width} height="26" rx="13"/>
      <text y="7">{opening}<tspan>{ending}</tspan></text>
    </g>
  </Placed>
}

// A speech bubble over each thing that spoiled the spell.
view MissingWord(refusal: Refusal) {
  for i, thing in game.room.things key i {
    if thing.is_here() and thing.noun == refusal.noun {
      <Placed at={thing.at} class="missing">
        <path d="M8-32h84q10 0 10 10v18q0 10-10 10H60L50 17 40 6H8Q-2 6-2-4v-18q0-10 10-10Z"/>
        <text x="50" y="-5">"{refusal.word}?"</text>
      </Placed>
    }
  }
}
