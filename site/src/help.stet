import widgets/shortcuts
import ./commands
import ./labels { Name, Portrait }
import ./words { Noun }

pub view Help() {
  <p>
    "You're cursed: everything is whatever its name says. Reach each door in as few spells as you can."
  </p>
  <div class="example">
    <Pair first={:cat} second={:bat}/>
    <span>"-at → -oat"</span>
    <Pair first={:coat} second={:boat}/>
  </div>
  <ul>
    <li>
      "A spell swaps one ending for another on everything that rhymes. Each thing keeps its opening sound."
    </li>
    <li>"If even one of the new words isn't in the book, nothing changes, and the try is free."</li>
    <li>"Rhymes go by sound. A note rhymes with a boat, but a gear doesn't rhyme with a bear."</li>
    <li>"Whatever can't float or hover sinks in water, and then no longer counts."</li>
    <li>
      "Click or tap a square to walk there, and a thing beside you to push it. Steps are free."
    </li>
    <li>"Par earns three stars, one spell more earns two, and any other way out earns one."</li>
    <li>"To make a room of your own and send it to a friend, open Rooms and then the Workshop."</li>
  </ul>
  <div class="wide-only">
    <shortcuts.Sheet class="keys" commands={commands.listed}/>
    <p><small>"W, A, S and D walk too."</small></p>
  </div>
}

view Pair(first: Noun, second: Noun) {
  for noun in [first, second] {
    <figure><Portrait noun={noun}/><Name noun={noun}/></figure>
  }
}
