// The parts of the screen where a room is made.
import icons { Icon }
import ./blueprint { Tile }
import ./board { StillBoard }
import ./drafting
import ./layout
import ./narration
import ./screens
import ./things { Direction }

pub view Heading() {
  <h2>"Workshop"</h2>
  <button class="ghost" on.click={screens.show_game()}>
    <Icon name={icons.arrow_left}/>"Back to the game"
  </button>
}

// The room, with a button over each square. Tab stops at one of them, and the arrows reach the
// rest.
pub view Bench() {
  var cursor = 0

  fn move_cursor(direction: Direction) {
    next = layout.squares.find(layout.squares[@cursor].next(direction)) else return
    Window.focus("square-{next}")
  }

  <StillBoard room={drafting.room}/>
  <div
    class="squares"
    role="toolbar"
    aria-label="Squares"
    on.keydown.up.prevent={move_cursor(:up)}
    on.keydown.down.prevent={move_cursor(:down)}
    on.keydown.left.prevent={move_cursor(:left)}
    on.keydown.right.prevent={move_cursor(:right)}
  >
    for i, tile in drafting.draft.blueprint.tiles key i {
      <button
        class="plain"
        id="square-{i}"
        tabindex={if i == @cursor { 0 } else { -1 }}
        aria-label="{narration.place(layout.squares[i])}: {described(tile)}"
        on.focus={@cursor = i}
        on.click={drafting.paint(i)}
      ></button>
    }
  </div>
}

fn described(tile: Tile) -> Text {
  match tile {
    :floor => "floor"
    :wall => "wall"
    :water => "water"
    :traveler => "traveler"
    :on_floor(noun) => noun.name
    :on_water(noun) => "{noun.name} on water"
  }
}

pub view Notice() {
  if drafting.remark is some(remark) {
    <span>{remark}</span>
  } else {
    <span class="tip">
      "Choose what to put down, and then a square. "
      <span class="wide-only">"On the squares, the arrow keys and Enter work too."</span>
    </span>
  }
}

pub view Tools() {
  <div class="tools">
    <button
      disabled={not drafting.can_undo}
      data-tip="Take back an edit"
      data-tip-keys="Z"
      on.click={drafting.take_back()}
    >
      <Icon name={icons.undo_2}/>"Undo"
    </button>
  </div>
}
