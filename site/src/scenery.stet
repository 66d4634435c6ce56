// The floor, the water and the walls. A square is 100 units wide.
import ./layout { Terrain }
import ./things { Square }

pub view Scenery(terrain: Terrain) {
  <g aria-hidden="true">
    <defs>
      <pattern id="bricks" width="100" height="50" patternUnits="userSpaceOnUse">
        <rect class="wall-top" width="100" height="50"/>
        <path class="mortar" d="M0 1H100M0 25H100M25 1V25M75 1V25M1 25V50M50 25V50"/>
      </pattern>
    </defs>
    <rect x="-20" y="-40" width="840" height="560" rx="18" fill="url(#bricks)"/>
    for i, square in layout.squares key i {
      <g transform="translate({square.x * 100} {square.y * 100})">
        match terrain.at(square) {
          :floor => <Flagstone square={square}/>
          :water => <Water square={square} has_bank={terrain.at(square.next(:up)) == :floor}/>
          :wall => {}
        }
        if terrain.at(square) != :wall and terrain.at(square.next(:up)) == :wall { <WallFace/> }
      </g>
    }
  </g>
}

// A number from 0 to 6 that looks random, but is always the same for a square.
fn variety(square: Square) -> Int { (square.x * 3 + square.y * 5 + square.x * square.y) % 7 }

view Flagstone(square: Square) {
  <rect class="grout" width="100" height="100"/>
  <rect
    class="flagstone"
    class.darker={(square.x + square.y) % 2 == 0}
    x="2"
    y="2"
    width="96"
    height="96"
    rx="9"
  />
  match variety(square) {
    0 => <path class="crack" d="M70 2l-6 13 8 7-4 10"/>
    2 => <path class="crack" d="M18 76h10M24 83h14"/>
    5 => <path class="tuft" d="M80 96l-4-10M85 96v-14M90 96l4-9"/>
    else => {}
  }
}

view Water(square: Square, has_bank: Bool) {
  <rect class="water" width="100" height="100"/>
  if has_bank { <rect class="bank" width="100" height="12"/> }
  <path
    class="ripples"
    style.animation-delay="{variety(square) * -600}ms"
    d="M14 {32 + variety(square) * 2}q8-8 16 0t16 0M52 {78 - variety(square) * 2}q8-8 16 0t16 0"
  />
}

// The side of the wall above a square, and the shadow that it casts.
view WallFace() {
  <rect class="wall-face" y="-26" width="100" height="26"/>
  <path class="mortar" d="M0-13H100M30-26v13M80-26v13M5-13V0M55-13V0"/>
  <path class="wall-lip" d="M0-26H100"/>
  <rect class="shadow" width="100" height="10"/>
}
