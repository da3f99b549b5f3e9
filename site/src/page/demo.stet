// When the demonstration plays.
import /site/src/demonstrator { Demonstrator }
import /site/src/world { World }
import ./photograph
import ./screen
import ./seeds

pub var ghost = Demonstrator(seeds.demonstration)

// Nothing flashes unasked at someone who prefers less motion.
pub var is_on = not screen.prefers_less_motion()

pub live is_playing = @is_on and @ghost.is_performing()

tested claim not (@is_playing and photograph.is_open)

// It then waits from the beginning, even if it wasn't playing.
pub fn stop(edit world: World) { @ghost.stand_back(edit world) }

pub fn restart_wait() { @ghost.restart_wait() }

// Once it's turned on it plays at once, unless a finger or the mouse is down on the table.
pub fn toggle(edit world: World, is_pointer_down: Bool) {
  @is_on = not @is_on
  if not @is_on { return }
  photograph.close()
  if not is_pointer_down { @ghost.resume(edit world) }
}

pub fn step(edit world: World) {
  if @is_on {
    @ghost.step(edit world, is_photograph_open: photograph.is_open)
  }

  if @is_playing { photograph.close() }
}

// Any input at all, anywhere on the page, shows that someone is still with the photograph.
task watch_admirer {
  run while photograph.is_open

  loop {
    await Window.wait_for(["pointerdown", "pointermove", "click", "keydown", "wheel"])
    restart_wait()
  }
}
