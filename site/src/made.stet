// A room that a player has made.
import ./blueprint { Blueprint }
import ./checking { Passed }
import ./titles { Title }

// One that's fit to be played, saved or shared.
pub data MadeRoom { title: Title, passed: Passed }

pub fn MadeRoom.blueprint(self) -> Blueprint { @passed.blueprint }
