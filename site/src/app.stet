// The Rhyming Curse: a puzzle in which things are whatever their names say.
import icons { Icon }
import widgets/dialog
import widgets/tooltips
import ./board { Board }
import ./commands
import ./dialogs { Dialogs }
import ./drafting
import ./game
import ./levels
import ./made { MadeRoom }
import ./narration
import ./notices
import ./opening { Opening }
import ./outcome { Outcome }
import ./palette { Palette }
import ./screens
import ./sharing
import ./shelf_actions
import ./shelf_storage
import ./spell_panel { Inventory, SpellPicker }
import ./workshop

// Nothing deletes a saved room unless the player has said yes.
claim before shelf_storage.delete(_) { dialog.confirm returned true }

// Editing a saved room never costs the player an unsaved draft unless they've said yes.
claim before drafting.start_editing(_) {
  drafting.has_unsaved_squares() returned false or dialog.confirm returned true
}

view Page() {
  <div class="page dark" on.keydown={commands.press(event)}>
    <header class="masthead">
      <h1>"The Rhyming C" <span>"urse"</span></h1>
      <nav>
        <button class="ghost" on.click={dialogs.open(:book)}>
          <Icon name={icons.book_open}/><span>"Book"</span>
        </button>
        <button class="ghost" on.click={dialogs.open(:rooms)}>
          <Icon name={icons.map}/><span>"Rooms"</span>
        </button>
        <button
          class="ghost icon"
          aria-label="How to play"
          data-tip="How to play"
          on.click={dialogs.open(:help)}
        >
          <Icon name={icons.circle_question_mark}/>
        </button>
      </nav>
    </header>
    if screens.is_in_workshop { <Making/> } else { <Playing/> }
    <Dialogs/>
    <Opening/>
    <dialog.ConfirmDialog/>
    <tooltips.Tooltips/>
  </div>
}

view Playing() {
  chapter = if game.place is :journey(index) { levels.chapter_of(index).name } else { "made" }

  <main>
    match game.place {
      :journey(index) => <RoomHeading index={index}/>
      :made(made) => <MadeRoomHeading made={made}/>
    }
    <div class="stage" data-chapter={chapter}><Board/><Outcome/></div>
    <Notice/>
    <aside class="panel" aria-label="Spells">
      <Tally/>
      <SpellPicker/>
      <Tools/>
      <Inventory/>
    </aside>
  </main>
}

view Making() {
  <main>
    <workshop.Heading/>
    <div class="stage" data-chapter="made"><workshop.Bench/></div>
    <p class="notice" role="status"><workshop.Notice/></p>
    <aside class="panel" aria-label="Tools"><workshop.Tools/><Palette/></aside>
  </main>
}

view RoomHeading(index: Int) {
  level = levels.all[index]

  <hgroup class="room-heading">
    <h2><small>"Room {index + 1} of {levels.all.size}"</small>" {level.title}"</h2>
    <p class="verse">
      for i, line in level.verse key i { <span>"{line} "</span> }
    </p>
  </hgroup>
}

view MadeRoomHeading(made: MadeRoom) {
  <div class="room-heading">
    <h2><small>"A made room"</small>" " <bdi>{made.title}</bdi></h2>
    <div class="row">
      <button class="ghost" on.click={game.tell(shelf_actions.save(drafting.id_for(made), made))}>
        <Icon name={icons.bookmark_plus}/>"Save"
      </button>
      <button class="ghost" on.click={sharing.share(made)}>
        <Icon name={icons.share_2}/>"Share"
      </button>
      <button class="ghost" on.click={screens.show_workshop()}>
        <Icon name={icons.hammer}/>"Workshop"
      </button>
    </div>
  </div>
}

view Notice() {
  tip = if game.place is :journey(index) { levels.all[index].tip } else { none }

  <p class="notice" role="status" class.refused={notices.shown is :refused(_)}>
    match notices.shown {
      :tip => if game.status == :playing { <span class="tip">{tip else ""}</span> }
      :told(news) => <span>{news}</span>
      :hint(hint) => <span class="hint">{narration.hint(hint, game.room)}</span>
      :refused(refusal) => <span key={notices.count}>{narration.refusal(refusal)}</span>
    }
  </p>
}

view Tally() {
  <p class="tally">
    <b>{game.room.spells.size.with_noun("spell", "spells")}</b>" cast · {game.target.label()}"
  </p>
}

view Tools() {
  <div class="tools">
    <button
      disabled={not game.can_undo}
      data-tip="Take back a move"
      data-tip-keys="Z"
      on.click={game.take_back()}
    >
      <Icon name={icons.undo_2}/>"Undo"
    </button>
    <button
      disabled={not game.can_restart}
      data-tip="Start this room again"
      data-tip-keys="R"
      on.click={game.restart()}
    >
      <Icon name={icons.rotate_ccw}/>"Restart"
    </button>
    <button
      disabled={game.status != :playing}
      data-tip="Show the next move"
      data-tip-keys="H"
      on.click={game.find_hint()}
    >
      <Icon name={icons.lightbulb}/>"Hint"
    </button>
  </div>
}
