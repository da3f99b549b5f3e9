// The world that's on show, and all that the page may do to it.
import shading { Vec2 }
import /site/src/flares { Flares }
import /site/src/hand { HandId, Tool }
import /site/src/world { World }
import ./crackle
import ./demo
import ./photograph
import ./screen
import ./seeds

pub var world = World(seeds.first_world)
pub var tool = Tool.drag

// This outlasts the world, so that not even Start over can hurry a flare.
pub var flares = Flares()

// Nobody plays on a table that they can't see.
tested claim not photograph.is_open or @world.hands.is_empty()

// Sparks go on the demonstration's film just while it plays.
tested claim @world.ticks == 0 or (@world.camera.demo_film is not none) == demo.is_playing

// No light is left over from a film that has gone.
tested claim demo.is_playing or @flares.lit.is_empty() or @world.camera.photograph.count > 0

// The tool that a hand is using, or would press with.
pub fn tool_of(id: HandId) -> Tool { @world.hands.get(id)?.tool else @tool }

pub fn take_up(chosen: Tool) {
  @tool = chosen
  photograph.close()
  stop_demo()
}

// `joins_pointer` says that a finger or the mouse was down already. The screen keeps the photograph
// until the next frame, so a hand that lands along with the one that closed it is blind too.
pub fn press(id: HandId, at: Vec2, joins_pointer: Bool) {
  is_blind =
    photograph.is_open or (screen.shows_photograph and joins_pointer) or screen.has_gpu != true
  washed = @world.press(id, at, @tool, is_blind: is_blind)
  photograph.close()
  if washed is not none { @tool = :drag }
}

pub fn move_hand(id: HandId, to: Vec2) { @world.move_hand(id, to) }
pub fn lift(id: HandId) { @world.lift(id) }

pub fn stop_demo() {
  // The demonstration's last bolts mustn't flare over the visitor's photograph.
  if demo.is_playing { @flares.put_out() }
  demo.stop(edit @world)
}

pub fn toggle_demo(is_pointer_down: Bool) {
  @world.lift_all()
  stop_demo()
  demo.toggle(edit @world, is_pointer_down)
}

pub fn toggle_photograph() {
  @world.lift_all()
  stop_demo()
  photograph.toggle()
}

pub fn wipe_photograph() {
  @world.wipe_photograph()
  @flares.put_out()
}

pub fn start_over() {
  @world.start_over(seeds.fresh())
  @flares.put_out()
  take_up(:drag)
}

pub fn put_out_flares() { @flares.put_out() }

pub fn step_demo() { demo.step(edit @world) }

pub fn step() {
  @world.step()
  struck = @world.new_tracks()
  for track in struck { crackle.snap(track.strike.branches.size) }
  @flares.step(if struck.is_empty() or screen.prefers_less_motion() { [] } else { struck })
}
