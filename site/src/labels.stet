// A noun's picture and name, as they're shown outside the room.
import ./art/picture { Drawing }
import ./words { Noun }

pub view Portrait(noun: Noun) {
  <svg class="portrait" viewBox="-4 -8 108 108" aria-hidden="true"><Drawing noun={noun}/></svg>
}

pub view Name(noun: Noun) {
  (opening, ending) = noun.halves()

  <b class="name" data-rhyme={noun.rhyme.name}>{opening}<span>{ending}</span></b>
}
