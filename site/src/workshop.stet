// The parts of the screen where a room is made.
import icons { Icon }
import ./blueprint { Tile }
import ./board { StillBoard }
import ./dialogs
import ./drafting
import ./game
import ./layout
import ./narration
import ./screens
import ./sharing
import ./shelf_storage
import ./things { Direction }
import ./titles

pub view Heading() {
  <div class="heading">
    <h2>"Workshop"</h2>
    <button class="ghost" on.click={dialogs.open(:start)}>
      <Icon name={icons.copy_plus}/>"Start from…"
    </button>
    <button class="ghost" aria-label="Back to the game" on.click={screens.show_game()}>
      <Icon name={icons.arrow_left}/>
      <span>"Back" <span class="wide-only">" to the game"</span></span>
    </button>
    <input
      aria-label="Title"
      placeholder="Give it a title"
      autocomplete="off"
      aria-invalid={drafting.title is none}
      value={drafting.draft.title}
      on.input={drafting.retitle(value)}
    />
    if drafting.title is none {
      <small role="alert">"A title needs 1 to {titles.max_length} characters."</small>
    }
  </div>
}

live culprit = if drafting.verdict is some(:refused(flaw)) { flaw.culprit() } else { none }

// The room, with a button over each square. Tab stops at one of them, and the arrows reach the
// rest.
pub view Bench() {
  var cursor = 0

  fn move_cursor(direction: Direction) {
    next = layout.squares.find(layout.squares[@cursor].next(direction)) else return
    Window.focus("square-{next}")
  }

  <StillBoard room={drafting.room} marked={@culprit?.at}/>
  <div
    class="squares"
    role="toolbar"
    aria-label="Squares"
    on.keydown.up.prevent={move_cursor(:up)}
    on.keydown.down.prevent={move_cursor(:down)}
    on.keydown.left.prevent={move_cursor(:left)}
    on.keydown.right.prevent={move_cursor(:right)}
  >
    for i, tile in drafting.draft.blueprint.tiles key i {
      <button
        class="plain"
        id="square-{i}"
        tabindex={if i == @cursor { 0 } else { -1 }}
        aria-label="{narration.place(layout.squares[i])}: {described(tile)}"
        on.focus={@cursor = i}
        on.click={drafting.use_brush(i)}
      ></button>
    }
  </div>
}

fn described(tile: Tile) -> Text {
  match tile {
    :floor => "floor"
    :wall => "wall"
    :water => "water"
    :traveler => "traveler"
    :on_floor(noun) => noun.name
    :on_water(noun) => "{noun.name} on water"
  }
}

pub view Notice() {
  if drafting.remark is some(remark) {
    <span>{remark}</span>
  } else if drafting.check.running {
    <span><span class="spinner" aria-hidden="true"></span>" Checking…"</span>
  } else if drafting.verdict is some(:passed(passed)) {
    <span class="passed">
      "There's a way out, and the {passed.target.name()} is {passed.target.spells}."
    </span>
    if shelf_storage.shelf.saving(drafting.draft.id, passed.blueprint) is :replaces(i) {
      <span class="tip">" Saving replaces “{shelf_storage.shelf.entries[i].design.title}”."</span>
    }
  } else if drafting.verdict is some(:refused(flaw)) {
    <span class="refused">{narration.flaw(flaw)}</span>
  } else {
    <span class="tip">
      "Choose what to put down, and then a square. "
      <span class="wide-only">"On the squares, the arrow keys and Enter work too."</span>
    </span>
  }
}

pub view Tools() {
  fn play() {
    game.enter(:made(drafting.finished else return))
    screens.show_game()
  }

  <div class="tools">
    <button
      disabled={not drafting.can_undo}
      data-tip="Take back an edit"
      data-tip-keys="Z"
      on.click={drafting.take_back()}
    >
      <Icon name={icons.undo_2}/>"Undo"
    </button>
    <button id="check" class.primary={drafting.verdict is none} on.click={drafting.check()}>
      <Icon name={icons.search_check}/>"Check"
    </button>
    <button
      disabled={not drafting.check.running}
      on.click={
        drafting.stop_check()
        Window.focus("check")
      }
    >
      <Icon name={icons.circle_stop}/>"Stop"
    </button>
    <button
      disabled={drafting.finished is none}
      class.primary={drafting.finished is not none}
      on.click={play()}
    >
      <Icon name={icons.play}/>"Play"
    </button>
    <button disabled={drafting.finished is none} on.click={drafting.save()}>
      <Icon name={icons.bookmark_plus}/>"Save"
    </button>
    <button
      disabled={drafting.finished is none}
      on.click={sharing.share(drafting.finished else return)}
    >
      <Icon name={icons.share_2}/>"Share"
    </button>
  </div>
}
