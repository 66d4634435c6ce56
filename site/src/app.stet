// The Rhyming Curse: a puzzle in which things are whatever their names say.
import ./board { Board }
import ./game
import ./levels
import ./narration
import ./spell_panel { Inventory, SpellPicker }
import ./things { Direction }

table direction_of(key: Str) -> Direction? {
  "ArrowUp" or "w"    => :up
  "ArrowDown" or "s"  => :down
  "ArrowLeft" or "a"  => :left
  "ArrowRight" or "d" => :right
  else                => none
}

fn press(event: KeyEvent) {
  direction = direction_of(event.key) else return
  event.prevent_default()
  game.step(direction)
}

view Page() {
  <div class="page dark" on.keydown={press(event)}>
    <header class="masthead">
      <h1>"The Rhyming C" <span>"urse"</span></h1>
    </header>
    <main>
      <RoomHeading/>
      <div class="stage"><Board/></div>
      <Notice/>
      <aside class="panel" aria-label="Spells">
        <Tally/>
        <SpellPicker/>
        <Inventory/>
      </aside>
    </main>
  </div>
}

view RoomHeading() {
  <hgroup class="room-heading">
    <h2><small>"Room {game.level_index + 1} of {levels.all.size}"</small>" {game.level.title}"</h2>
    <p class="verse">
      for i, line in game.level.verse key i { <span>"{line} "</span> }
    </p>
  </hgroup>
}

view Notice() {
  <p class="notice" role="status" class.refused={game.notice is :refused(_)}>
    match game.notice {
      :tip => <span class="tip">{game.level.tip else ""}</span>
      :told(news) => <span>{news}</span>
      :refused(refusal) => <span key={game.notices_shown}>{narration.refusal(refusal)}</span>
    }
  </p>
}

view Tally() {
  <p class="tally">
    <b>{game.room.spells.size.with_noun("spell", "spells")}</b>" cast · par {game.level.par}"
  </p>
}
