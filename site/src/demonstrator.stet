// A ghostly hand that plays with the laundry while nobody else does. It can do only what a visitor
// can.
import shading { Vec2, smoothstep }
import ./acts { Gesture }
import ./dice { Dice }
import ./hand { Tool }
import ./world { World }

// How long it leaves the table to a visitor who has stopped, or who may be looking at the
// photograph.
const patience_ticks = 30 * 60
const photograph_patience_ticks = 2 * 60 * 60

// One of its hands, which shows whether or not it's pressed.
pub data Ghost { at: Vec2 = Vec2.zero(), tool: Tool = :fingers }

// It's `ticks` into the first of its gestures, which began at `start`. `waited_ticks` is how long
// it has stood back, and is none while it plays.
pub type Demonstrator {
  pub readonly hand: Ghost = Ghost {},
  gestures: List<Gesture> = [],
  start: Vec2 = Vec2.zero(),
  ticks: Int = 0,
  acts_begun: Int = 0,
  waited_ticks: Int? = none,
  dice: Dice,
}

pub fn Demonstrator.new(seed: u32) -> Demonstrator { Demonstrator { dice: Dice(seed) } }

pub fn Demonstrator.is_performing(self) -> Bool { @waited_ticks is none }

// Drops whatever it's holding, gives the visitor's film back, and starts its wait again.
pub fn Demonstrator.stand_back(edit self, edit world: World) {
  claim not @is_performing() and world.set_aside is none
  claim identical(world.photograph, (old world).visitors_film())

  if @is_performing() { world.lift(:ghost(0)) }
  world.drop_demo_film()
  @gestures.clear()
  @ticks = 0
  @waited_ticks = 0
}

pub fn Demonstrator.resume(edit self, edit world: World) {
  claim @is_performing() and identical(world.set_aside, (old world).visitors_film())

  @waited_ticks = none
  world.load_demo_film()
}

pub fn Demonstrator.step(edit self, edit world: World, is_photograph_open: Bool = false) {
  // The visitor's film is out of the sparks' way whenever it plays, and it never changes that film.
  claim if @is_performing() { world.set_aside is not none } else { identical(world, old world) }
  claim identical(world.visitors_film(), (old world).visitors_film())

  if @waited_ticks is some(waited) {
    patience = if is_photograph_open { photograph_patience_ticks } else { patience_ticks }
    if waited + 1 < patience { @waited_ticks = waited + 1 } else { @resume(edit world) }
    return
  }

  // A new demonstrator begins without waiting.
  world.load_demo_film()
  if @gestures.is_empty() {
    @gestures = acts.choose(@acts_begun, world, edit @dice)
    @acts_begun += 1
  }

  if @ticks == 0 { @start = @hand.at }
  @ticks += 1
  gesture = @gestures[0]
  at = @start.mix(gesture.goal.place(world), smoothstep(0, F32(gesture.ticks), F32(@ticks)))
  @hand = Ghost { at, tool: gesture.tool }
  if gesture.is_pressed { world.press(:ghost(0), at, gesture.tool) } else { world.lift(:ghost(0)) }
  world.move_hand(:ghost(0), at)
  if @ticks >= gesture.ticks {
    _ = @gestures.remove(0)
    @ticks = 0
  }
}
