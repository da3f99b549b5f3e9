// Everything that happens on the table. None of it is on the GPU, which only draws it.
import ./laundry/pile { Pile }

pub type World { pub readonly pile: Pile, pub readonly ticks: Int = 0 }

pub fn World.new() -> World { World { pile: Pile() } }

// The page calls this 60 times for each second that passes.
pub fn World.step(edit self) { @ticks += 1 }
