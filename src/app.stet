// The state of the interface, and what the player can do to it.
import ./beam { Position }

pub type App { pub readonly position: Position = 0 }

pub fn App.new() -> App { App {} }

pub fn App.swing(edit self, steps: i8) { @position = beam.swing(@position, steps) }
