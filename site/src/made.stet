// A room that a player has made.
import json { Json }
import ./blueprint { Blueprint }
import ./checking { Passed }
import ./titles { Title }

// One that's fit to be played, saved or shared.
pub data MadeRoom { title: Title, passed: Passed }

// What's written down of one. It takes a check to make it a MadeRoom again.
pub data Design { title: Title, blueprint: Blueprint }
pub Design is Json

pub fn MadeRoom.blueprint(self) -> Blueprint { @passed.blueprint }

pub fn MadeRoom.design(self) -> Design { Design { title: @title, blueprint: @passed.blueprint } }
