// Every room, with its best score. Any of them can be entered.
import icons { Icon }
import ./art/picture { Drawing }
import ./game
import ./layout
import ./levels { Chapter }
import ./progress
import ./room { Room }
import ./scores
import ./screens
import ./stars { Stars }

pub view RoomMap(on.enter) {
  <div class="summary">
    <p class="total">"{progress.total_stars} of {levels.all.size * scores.max_stars} stars"</p>
    <button
      on.click={
        screens.show_workshop()
        on.enter()
      }
    >
      <Icon name={icons.hammer}/>"Workshop"
    </button>
  </div>
  for chapter in Chapter.all {
    <section data-chapter={chapter.name}>
      <h3>{chapter.title}</h3>
      <ul>
        for index in 0..levels.all.size {
          if levels.chapter_of(index) == chapter {
            <li><RoomButton index={index} on.enter={on.enter()}/></li>
          }
        }
      </ul>
    </section>
  }
}

view RoomButton(index: Int, on.enter) {
  level = levels.all[index]
  is_current = index == game.level_index

  <button
    class="plain"
    aria-current={is_current}
    autofocus={is_current}
    on.click={
      // Going back to the room that's in play keeps what's been done there.
      if not is_current { game.enter(index) }
      screens.show_game()
      on.enter()
    }
  >
    <Miniature room={level.room()}/>
    <b>"{index + 1}. {level.title}"</b>
    <small><Stars earned={progress.all_scores.stars_for(level)}/>"par {level.par}"</small>
  </button>
}

view Miniature(room: Room) {
  <svg viewBox="-20 -20 840 540" aria-hidden="true">
    for i, square in layout.squares key i {
      <rect
        class="ground-{room.terrain.value.at(square).name}"
        x={square.x * 100}
        y={square.y * 100}
        width="100"
        height="100"
      />
    }
    for i, thing in room.things key i {
      <g transform="translate({thing.at.x * 100} {thing.at.y * 100 + 8})">
        <Drawing noun={thing.noun}/>
      </g>
    }
  </svg>
}
