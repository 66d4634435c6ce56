// Chooses the drawing for a noun.
import ../words { Noun }
import ./creatures
import ./objects
import ./paint
import ./places
import ./plants

// A drawing that's 100 units square, for use inside an <svg>.
pub view Drawing(noun: Noun) {
  <g stroke={paint.ink} stroke-width="3" stroke-linecap="round" stroke-linejoin="round">
    match noun {
      :bait => <objects.Bait/>
      :bale => <plants.Bale/>
      :bat => <creatures.Bat/>
      :bear => <creatures.Bear/>
      :bee => <creatures.Bee/>
      :beer => <objects.Beer/>
      :boar => <creatures.Boar/>
      :boat => <objects.Boat/>
      :bog => <places.Bog/>
      :bowl => <objects.Bowl/>
      :cat => <creatures.Cat/>
      :coal => <objects.Coal/>
      :coat => <objects.Coat/>
      :cog => <objects.Cog/>
      :core => <plants.Core/>
      :date => <plants.Date/>
      :deer => <creatures.Deer/>
      :dog => <creatures.Dog/>
      :door => <places.Door/>
      :gale => <places.Gale/>
      :gate => <places.Gate/>
      :gear => <objects.Gear/>
      :ghee => <objects.Ghee/>
      :gnat => <creatures.Gnat/>
      :goal => <places.Goal/>
      :goat => <creatures.Goat/>
      :hail => <places.Hail/>
      :hare => <creatures.Hare/>
      :hat => <objects.Hat/>
      :hedge => <plants.Hedge/>
      :hog => <creatures.Hog/>
      :hole => <places.Hole/>
      :kale => <plants.Kale/>
      :key => <objects.Key/>
      :kite => <objects.Kite/>
      :knee => <creatures.Knee/>
      :knight => <creatures.Knight/>
      :knoll => <places.Knoll/>
      :lair => <places.Lair/>
      :ledge => <places.Ledge/>
      :light => <objects.Light/>
      :log => <objects.Log/>
      :mail => <objects.Mail/>
      :mare => <creatures.Mare/>
      :mat => <objects.Mat/>
      :mere => <places.Mere/>
      :mite => <creatures.Mite/>
      :moat => <places.Moat/>
      :mole => <creatures.Mole/>
      :nail => <objects.Nail/>
      :note => <objects.Note/>
      :pail => <objects.Pail/>
      :pea => <plants.Pea/>
      :pear => <plants.Pear/>
      :pier => <places.Pier/>
      :pole => <objects.Pole/>
      :rail => <places.Rail/>
      :rat => <creatures.Rat/>
      :roll => <objects.Roll/>
      :sail => <objects.Sail/>
      :sea => <places.Sea/>
      :sedge => <plants.Sedge/>
      :seer => <creatures.Seer/>
      :sole => <creatures.Sole/>
      :trail => <places.Trail/>
      :tree => <plants.Tree/>
      :troll => <creatures.Troll/>
    }
  </g>
}
