// Everything that happens on the table. None of it is on the GPU, which only draws it.
import ./hand { Hand }
import ./laundry/pile { Pile }

pub type World {
  pub readonly pile: Pile,
  pub readonly hand: Hand = Hand {},
  pub readonly ticks: Int = 0,
}

pub fn World.new() -> World { World { pile: Pile() } }

pub fn World.move_hand(edit self, moved: Hand) {
  if moved.is_pressed and not @hand.is_pressed { @pile.pick_up(moved.at) }
  if not moved.is_pressed { @pile.let_go() }
  @hand = moved
}

// The page calls this 60 times for each second that passes.
pub fn World.step(edit self) {
  @ticks += 1
  @pile.pull_toward(@hand.at)
  @pile.step()
}
