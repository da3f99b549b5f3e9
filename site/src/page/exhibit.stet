// The page's state. It passes input to the world, steps it 60 times a second, and draws it.
import browser
import gpu
import graphics
import shading { Vec2, vec2 }
import /site/src/demonstrator { Demonstrator }
import /site/src/drawing/framing { Framing }
import /site/src/drawing/scene { Scene }
import /site/src/flares { Flares }
import /site/src/hand { HandId, Tool }
import /site/src/laundry/bench
import /site/src/world { World }
import ./arrows { Arrow, arrow_for, stride }
import ./crackle

const step_seconds = 1.0 / 60.0

var screen: HTMLCanvasElement? = none
pub var has_gpu: Bool? = none
pub var world = World(new_seed())
pub var ghost = Demonstrator(new_seed())
pub var shows_photograph = false
pub var tool = Tool.fingers

// This outlasts the world, so that not even Start over can hurry a flare.
var flares = Flares()

// The picture, the tags and the pointer all go by this one, so they agree on which way the table
// lies.
pub var framing = Framing(1, 1)

// Nothing flashes unasked at someone who prefers less motion.
pub var has_demo = not prefers_less_motion()

// The Scene holds the exposed film, so it's made again whenever this changes.
var films_loaded = 0

// Whether the canvas's latest frame is of the photograph, which lags a frame behind
// `shows_photograph`.
pub var canvas_has_photograph = false

// The fingers and the mouse that are down on the table, even those whose presses have been ended.
var pointers_down = Set<HandId>()

// The keyboard's hand shows from the first key until it's put away.
pub var is_steering = false
pub var keyboard_at = Vec2.zero()
var arrows_down = Set<Arrow>()

pub live is_demonstrating = @has_demo and @ghost.is_performing()

// Nobody plays on a table that they can't see.
tested claim not @shows_photograph or @world.hands.is_empty()

// No hand is left pressed once its owner has gone.
tested claim @world.hands.all((id, _) => match id {
  :mouse | :finger(_) => @pointers_down.has(id)
  :keyboard => @is_steering
  :ghost(_) => @is_demonstrating
})

tested claim not @is_demonstrating or @pointers_down.is_empty()

// Sparks go on the demonstration's film just while it plays, so the photograph is the visitor's.
tested claim @world.ticks == 0 or (@world.set_aside is not none) == @is_demonstrating
tested claim not (@shows_photograph and @is_demonstrating)

fn new_seed() -> u32 { u32(Random.below(1_000_000)) }

fn prefers_less_motion() -> Bool { Window.matches_media("(prefers-reduced-motion: reduce)") }

pub fn show_on(canvas: HTMLCanvasElement) { @screen = canvas }

pub fn has_focus() -> Bool {
  @screen is some(canvas) and canvas.is_same_node(document.active_element)
}

// The tool that a hand is using, or would press with.
pub fn tool_of(id: HandId) -> Tool { @world.hands.get(id)?.tool else @tool }

fn end_presses() {
  stop_steering()
  @world.lift_all()
}

// It then waits from the beginning, even if it wasn't playing.
fn stop_demo() {
  // The demonstration's last bolts mustn't flare over the visitor's photograph.
  if @is_demonstrating { @flares.put_out() }
  @ghost.stand_back(edit @world)
}

pub fn toggle_photograph() {
  end_presses()
  stop_demo()
  @shows_photograph = not @shows_photograph
}

pub fn take_up(chosen: Tool) {
  @tool = chosen
  @shows_photograph = false
  stop_demo()
}

pub fn load_film() {
  @world.load_film()
  @films_loaded += 1
}

pub fn save_photograph() {
  canvas = @screen else return
  picture = await canvas.blob("image/png") else return
  Files.download(File([picture], "static-in-the-laundry.png", type: "image/png"))
}

pub fn start_over() {
  end_presses()
  @world = World(new_seed())
  @keyboard_at = Vec2.zero()
  @films_loaded += 1
  take_up(:fingers)
}

pub fn toggle_demo() {
  end_presses()
  stop_demo()
  @has_demo = not @has_demo
  if @has_demo {
    @shows_photograph = false
    if @pointers_down.is_empty() { @ghost.resume(edit @world) }
  }
}

fn hand_of(event: PointerEvent) -> HandId {
  if event.touch or event.pen { :finger(event.id) } else { :mouse }
}

fn place_of(event: PointerEvent) -> Vec2 {
  size = vec2(F32(event.width), F32(event.height)).max(vec2(1, 1))
  @framing.to_table(vec2(F32(event.x), F32(event.y)) / size)
}

// `joins_pointer` says that a finger or the mouse was down already. The canvas keeps the photograph
// until the next frame, so a hand that lands along with the one that closed it is blind too.
fn press(id: HandId, at: Vec2, joins_pointer: Bool) {
  is_blind = @shows_photograph or (@canvas_has_photograph and joins_pointer) or @has_gpu != true
  washed = @world.press(id, at, @tool, is_blind: is_blind)
  @shows_photograph = false
  if washed is not none { @tool = :fingers }
}

pub fn press_pointer(event: PointerEvent) {
  if event.button != 0 { return }
  stop_demo()
  press(hand_of(event), place_of(event), not @pointers_down.is_empty())
  @pointers_down.add(hand_of(event))
}

// A pointer that's only passing keeps the demonstration away, but doesn't stop it.
pub fn move_pointer(event: PointerEvent) {
  if @is_demonstrating { return }
  @ghost.restart_wait()
  @world.move_hand(hand_of(event), place_of(event))
}

pub fn lift_pointer(event: PointerEvent) {
  // No pointer is down while the demonstration plays. This is then the end of a right click, or of
  // a press that began off the table, and there's no hand to lift.
  if @is_demonstrating { return }
  @ghost.restart_wait()
  _ = @pointers_down.swap_remove(hand_of(event))
  @world.lift(hand_of(event))
}

// Space or Enter presses the hand until it's hit again, so that nobody has to hold two keys at
// once.
pub fn press_key(event: KeyEvent) {
  (arrow, is_button) = (arrow_for(event.key), event.key == " " or event.key == "Enter")
  if (arrow is none and not is_button) or event.ctrl or event.alt or event.meta { return }
  event.prevent_default()
  if event.repeat { return }

  @is_steering = true
  stop_demo()
  if arrow is some(pressed) {
    @shows_photograph = false
    @arrows_down.add(pressed)
  } else if @world.hands.has(:keyboard) {
    @world.lift(:keyboard)
  } else {
    press(:keyboard, @keyboard_at, not @pointers_down.is_empty())
  }
}

pub fn release_key(event: KeyEvent) {
  arrow = arrow_for(event.key) else return
  _ = @arrows_down.swap_remove(arrow)
}

// A key that's let go after the table has lost the focus is never reported.
pub fn stop_steering() {
  @is_steering = false
  @arrows_down.clear()
  @world.lift(:keyboard)
}

fn steer() {
  if @arrows_down.is_empty() { return }
  @keyboard_at = bench.keep_on(@keyboard_at + stride(@arrows_down).rotate(@framing.right()))
  @ghost.restart_wait()
  @world.move_hand(:keyboard, @keyboard_at)
}

// A browser may take its GPU away, as after a long sleep, and then have none for a while.
task find_gpu {
  loop {
    @has_gpu = await gpu.start()
    if @has_gpu == true {
      await gpu.lost()
      @has_gpu = none
      @canvas_has_photograph = false
    }

    await sleep(2s)
  }
}

// Any input at all, anywhere on the page, shows that someone is still with the photograph.
task watch_admirer {
  run while @shows_photograph

  loop {
    await Window.wait_for(["pointerdown", "pointermove", "click", "keydown", "wheel"])
    @ghost.restart_wait()
  }
}

fn step() {
  steer()

  if @has_demo and @pointers_down.is_empty() {
    @ghost.step(edit @world, is_photograph_open: @shows_photograph)
  }

  if @is_demonstrating {
    stop_steering()
    @shows_photograph = false
  }

  @world.step()
  struck = @world.new_tracks()
  for track in struck { crackle.snap(track.strike.branches.size) }
  @flares.step(if struck.is_empty() or prefers_less_motion() { [] } else { struck })
}

task play {
  run while @has_gpu == true and @screen is some(canvas)
  restart on @films_loaded

  // A new scene begins dark, or an old flare would be seen to come up again.
  @flares.put_out()
  var scene = Scene()
  var last_frame = await Window.next_frame(), unspent = step_seconds / 4.0
  loop {
    now = await Window.next_frame()

    // Steps are all the same length. A hidden tab gets no frames, so the gap is limited.
    unspent = min(unspent + (now - last_frame) / 1000.0, 4.25 * step_seconds)
    last_frame = now
    while unspent >= step_seconds {
      step()
      unspent -= step_seconds
    }

    graphics.resize_to_display(canvas)
    @framing = Framing(F32(canvas.width), F32(canvas.height))
    scene.draw(canvas, @framing, @world, @flares, @shows_photograph)
    @canvas_has_photograph = @shows_photograph
  }
}
