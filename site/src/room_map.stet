// Every room, with its best score. Any of them can be entered.
import icons { Icon }
import ./art/picture { Drawing }
import ./blueprint { Blueprint }
import ./drafting
import ./game
import ./layout
import ./levels { Chapter }
import ./opening
import ./progress
import ./room { Room }
import ./screens
import ./shelf { Entry }
import ./shelf_actions
import ./shelf_storage
import ./stars { Stars }
import ./targets

pub view RoomMap(on.enter) {
  <div class="summary">
    <p class="total">"{progress.total_stars} of {levels.all.size * targets.max_stars} stars"</p>
    <button
      on.click={
        screens.show_workshop()
        on.enter()
      }
    >
      <Icon name={icons.hammer}/>"Workshop"
    </button>
  </div>
  for chapter in Chapter.all {
    <section data-chapter={chapter.name}>
      <h3>{chapter.title}</h3>
      <ul>
        for index in 0..levels.all.size {
          if levels.chapter_of(index) == chapter {
            <li><JourneyRoom index={index} on.enter={on.enter()}/></li>
          }
        }
      </ul>
    </section>
  }
  <section class="mine" data-chapter="made" tabindex="-1">
    <h3>"My rooms"</h3>
    if shelf_storage.shelf.entries.is_empty() {
      <p class="note">"Rooms that you save, from the Workshop or a link, are kept here."</p>
    }
    <ul>
      for entry in shelf_storage.shelf.entries {
        <li><SavedRoom entry={entry} on.enter={on.enter()}/></li>
      }
    </ul>
  </section>
}

view SavedRoom(entry: Entry, on.enter) {
  (title, drawn) = (entry.design.title, entry.design.blueprint)
  is_current = game.place is :made(made) and made.design() == entry.design

  <RoomCard
    room={Room(drawn.layout())}
    title={title}
    aria-current={is_current}
    autofocus={is_current}
    on.click={
      if is_current { screens.show_game() } else { opening.open(:play(entry.design)) }
      on.enter()
    }
  >
    <small>
      if entry.known_target() is some(target) {
        best = shelf_storage.shelf.best.get(drawn)
        <Stars earned={best.map(spells => target.stars_for(spells)) else 0}/>
        {target.label()}
      } else {
        "Open it to see its par"
      }
    </small>
  </RoomCard>
  <div class="actions">
    <button
      class="ghost icon"
      aria-label="Edit {title}"
      data-tip="Edit"
      on.click={shelf_actions.ask_to_edit(entry.id)}
    >
      <Icon name={icons.pencil}/>
    </button>
    <button
      class="ghost icon"
      aria-label="Share {title}"
      data-tip="Share"
      on.click={opening.open(:share(entry.design))}
    >
      <Icon name={icons.share_2}/>
    </button>
    <button
      class="ghost icon"
      aria-label="Delete {title}"
      data-tip="Delete"
      on.click={shelf_actions.ask_to_delete(entry.design)}
    >
      <Icon name={icons.trash_2}/>
    </button>
  </div>
}

view JourneyRoom(index: Int, on.enter) {
  level = levels.all[index]
  is_current = game.place == :journey(index)

  <RoomCard
    room={level.room()}
    title={numbered_title(index)}
    aria-current={is_current}
    autofocus={is_current}
    on.click={
      // Going back to the room that's in play keeps what's been done there.
      if not is_current { game.enter(:journey(index)) }
      screens.show_game()
      on.enter()
    }
  >
    <small><Stars earned={progress.all_scores.stars_for(level)}/>{level.target().label()}</small>
  </RoomCard>
}

fn numbered_title(index: Int) -> Text { "{index + 1}. {levels.all[index].title}" }

// The rooms that a new draft can be a copy of.
pub view StartingPoints(on.start) {
  fn start(title: Str, model: Blueprint) {
    drafting.start_afresh(title, model)
    on.start()
  }

  <p class="note">"This takes the place of your draft, which Undo can bring back."</p>
  <ul>
    <li data-chapter="made">
      <RoomCard
        room={Room(blueprint.empty_floor.layout())}
        title="An empty floor"
        autofocus
        on.click={start(drafting.untitled, blueprint.empty_floor)}
      />
    </li>
    for index, level in levels.all key index {
      <li data-chapter={levels.chapter_of(index).name}>
        <RoomCard
          room={level.room()}
          title={numbered_title(index)}
          on.click={start(level.title, blueprint.copy_of(level.layout()))}
        />
      </li>
    }
    for entry in shelf_storage.shelf.entries {
      <li data-chapter="made">
        <RoomCard
          room={Room(entry.design.blueprint.layout())}
          title={entry.design.title}
          on.click={start(entry.design.title, entry.design.blueprint)}
        />
      </li>
    }
  </ul>
}

// A button that shows a room and its title, with anything else below them.
view RoomCard(room: Room, title: Str, children: view(), ...button) {
  <button class="plain" ...><Miniature room={room}/><b>{title}</b>children()</button>
}

view Miniature(room: Room) {
  <svg viewBox="-20 -20 840 540" aria-hidden="true">
    for i, square in layout.squares key i {
      <rect
        class="ground-{room.terrain.value.at(square).name}"
        x={square.x * 100}
        y={square.y * 100}
        width="100"
        height="100"
      />
    }
    for i, thing in room.things key i {
      <g transform="translate({thing.at.x * 100} {thing.at.y * 100 + 8})">
        <Drawing noun={thing.noun}/>
      </g>
    }
  </svg>
}
