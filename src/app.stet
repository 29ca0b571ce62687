// The state of the whole program. This module knows nothing about the screen.
import ./levels
import ./play { Play }

pub data App { play: Play }

pub fn App.new() -> App { App { play: Play.new(levels.all[0]) } }
