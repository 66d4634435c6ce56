// The card that's laid over the room when the traveler is out of it, or in trouble.
import ./dialogs
import ./game
import ./levels
import ./narration
import ./progress
import ./stars { Stars }
import ./targets

pub view Outcome() {
  match game.status {
    :playing => {}
    :in_trouble(hazard) => {
      <Card>
        <h3>{narration.trouble(hazard)}</h3>
        <p>"That spell needed you to stand somewhere else."</p>
        <button class="primary" autofocus on.click={game.take_back()}>"Take it back"</button>
      </Card>
    }
    :escaped => <Escape/>
  }
}

view Escape() {
  spells = game.room.spells.size
  target = game.target

  // A made room is no part of the journey, so it leads nowhere and lifts no curse.
  next = match game.place {
    :journey(index) => progress.all_scores.next_unsolved(levels.all, index)
    :made(_) => none
  }

  is_lifted = game.place is :journey(_) and next is none

  <Card>
    <div class="prize"><Stars earned={target.stars_for(spells)}/></div>
    <h3>
      if is_lifted { "The curse is lifted!" } else { "Through the door!" }
    </h3>
    <p>"You cast {spells.with_noun("spell", "spells")}. {narration.comparison(spells, target)}"</p>
    if is_lifted { <Farewell/> }
    <div class="row">
      <button on.click={game.restart()}>"Play again"</button>
      if next is some(index) {
        <button class="primary" autofocus on.click={game.enter(:journey(index))}>
          "Next room"
        </button>
      } else {
        <button class="primary" autofocus on.click={dialogs.open(:rooms)}>"See all rooms"</button>
      }
    </div>
  </Card>
}

view Farewell() {
  <p class="farewell">
    "A cat is a cat now, for better or worse, and nothing is left of it all but the verse."
  </p>
  <p>"You have {progress.total_stars} of {levels.all.size * targets.max_stars} stars."</p>
}

// It keeps to the half of the room that the traveler isn't in, so they can see what happened.
view Card(children: view()) {
  <section class="outcome" class.on-right={game.room.traveler.x < 4} role="alert">
    children()
  </section>
}
