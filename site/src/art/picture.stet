// Chooses the drawing for a noun.
import ../words { Noun }
import ./creatures
import ./paint
import ./plants

// A drawing that's 100 units square, for use inside an <svg>.
pub view Drawing(noun: Noun) {
  <g stroke={paint.ink} stroke-width="3" stroke-linecap="round" stroke-linejoin="round">
    match noun {
      :bale => <plants.Bale/>
      :bat => <creatures.Bat/>
      :bear => <creatures.Bear/>
      :bee => <creatures.Bee/>
      :boar => <creatures.Boar/>
      :cat => <creatures.Cat/>
      :core => <plants.Core/>
      :date => <plants.Date/>
      :deer => <creatures.Deer/>
      :dog => <creatures.Dog/>
      :gnat => <creatures.Gnat/>
      :goat => <creatures.Goat/>
      :hare => <creatures.Hare/>
      :hedge => <plants.Hedge/>
      :hog => <creatures.Hog/>
      :kale => <plants.Kale/>
      :knight => <creatures.Knight/>
      :mare => <creatures.Mare/>
      :mole => <creatures.Mole/>
      :pea => <plants.Pea/>
      :pear => <plants.Pear/>
      :rat => <creatures.Rat/>
      :sedge => <plants.Sedge/>
      :sole => <creatures.Sole/>
      :tree => <plants.Tree/>
      :troll => <creatures.Troll/>
      else => {}
    }
  </g>
}
