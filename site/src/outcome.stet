// The card that's laid over the room when the traveler is out of it, or in trouble.
import ./game
import ./narration

pub view Outcome() {
  match game.status {
    :playing => {}
    :in_trouble(hazard) => {
      <Card>
        <h3>{narration.trouble(hazard)}</h3>
        <p>"That spell needed you to stand somewhere else."</p>
        <button class="primary" autofocus on.click={game.take_back()}>"Take it back"</button>
      </Card>
    }
    :escaped => <Card><h3>"Through the door!"</h3></Card>
  }
}

// It keeps to the half of the room that the traveler isn't in, so they can see what happened.
view Card(children: view()) {
  <section class="outcome" class.on-right={game.room.traveler.x < 4} role="alert">
    children()
  </section>
}
