// A ghost that plays with the laundry while nobody else does, with one hand or two. It can do only
// what a visitor can.
import shading { Vec2, smoothstep, vec2 }
import ./acts { Gesture }
import ./dice { Dice }
import ./hand { Tool }
import ./laundry/bench
import ./world { World }

// How long it leaves the table to a visitor who has stopped, or who may be looking at the
// photograph.
const patience_ticks = 30 * 60
const photograph_patience_ticks = 2 * 60 * 60

// One of its hands, which shows whether or not it's pressed. Its gesture began at `start`.
pub data Ghost { at: Vec2, start: Vec2, tool: Tool = :drag }

// It's `ticks` into the first of its gestures. `waited_ticks` is how long it has stood back, and is
// none while it plays.
pub type Demonstrator {
  pub readonly hands: List<Ghost> = [Ghost { at: Vec2.zero(), start: Vec2.zero() }],
  gestures: List<Gesture> = [],
  ticks: Int = 0,
  acts_begun: Int = 0,
  waited_ticks: Int? = none,
  dice: Dice,
}

pub fn Demonstrator.new(seed: u32) -> Demonstrator { Demonstrator { dice: Dice(seed) } }

pub fn Demonstrator.is_performing(self) -> Bool { @waited_ticks is none }

// Drops whatever it's holding, throws its film away, and starts its wait again.
pub fn Demonstrator.stand_back(edit self, edit world: World) {
  claim not @is_performing() and world.camera.demo_film is none
  claim not world.hands.has(:ghost(0)) and not world.hands.has(:ghost(1))
  claim identical(world.camera.photograph, old world.camera.photograph)

  world.lift(:ghost(0))
  world.lift(:ghost(1))
  @hands.truncate(1)
  world.drop_demo_film()
  @gestures.clear()
  @ticks = 0
  @waited_ticks = 0
}

// This puts its return off, but doesn't stop it if it's playing.
pub fn Demonstrator.restart_wait(edit self) {
  claim @is_performing() == old @is_performing()

  if not @is_performing() { @waited_ticks = 0 }
}

pub fn Demonstrator.resume(edit self, edit world: World) {
  claim @is_performing() and world.camera.demo_film is not none
  claim identical(world.camera.photograph, old world.camera.photograph)

  @waited_ticks = none
  world.load_demo_film()
}

pub fn Demonstrator.step(edit self, edit world: World, is_photograph_open: Bool = false) {
  // The visitor's film is out of the sparks' way whenever it plays, and it never changes that film.
  claim if @is_performing() {
    world.camera.demo_film is not none
  } else {
    identical(world, old world)
  }

  claim identical(world.camera.photograph, old world.camera.photograph)

  // It never washes a piece.
  claim before World.press(_, _, _, tool, _) { tool != :wash }

  if @waited_ticks is some(waited) {
    patience = if is_photograph_open { photograph_patience_ticks } else { patience_ticks }
    if waited + 1 < patience { @waited_ticks = waited + 1 } else { @resume(edit world) }
    return
  }

  // A new demonstrator begins without waiting.
  world.load_demo_film()
  if @gestures.is_empty() {
    @gestures = acts.choose(@acts_begun, world, edit @dice)
    @acts_begun += 1
  }

  gesture = @gestures[0]
  @ticks += 1

  // The second hand presses first, so that the first one's piece is on top.
  if gesture.second is some(goal) {
    @reach(edit world, 1, goal.place(world), gesture)
  } else {
    world.lift(:ghost(1))
    @hands.truncate(1)
  }

  @reach(edit world, 0, gesture.goal.place(world), gesture)
  if @ticks >= gesture.ticks {
    _ = @gestures.remove(0)
    @ticks = 0
  }
}

// Takes one hand a step farther toward its goal.
fn Demonstrator.reach(edit self, edit world: World, index: Int, goal: Vec2, gesture: Gesture) {
  // The second hand comes in from the table's edge.
  edge = vec2(goal.x, bench.size.y / 2)
  if index == @hands.size { @hands.push(Ghost { at: edge, start: edge }) }

  start = if @ticks == 1 { @hands[index].at } else { @hands[index].start }
  at = start.mix(goal, smoothstep(0, F32(gesture.ticks), F32(@ticks)))
  @hands[index] = Ghost { at, start, tool: gesture.tool }
  if gesture.is_pressed {
    world.press(:ghost(index), at, gesture.tool)
  } else {
    world.lift(:ghost(index))
  }

  world.move_hand(:ghost(index), at)
}
