// The page: the table, with a placard above it and the controls below.
import browser
import icons { Icon }
import shading { Vec2 }
import widgets/tooltips { Tooltips }
import ./hand { Hand, HandId, Tool }
import ./laundry/garments { Garment }
import ./page/controls { Controls, FilmControls, icon_of }
import ./page/crackle { BrowserSpeaker, Speaker }
import ./page/demo
import ./page/exhibit
import ./page/frames
import ./page/keyboard
import ./page/photograph
import ./page/pointers
import ./page/readouts { Balance, BallLabel, Caption, Series, Tag }
import ./page/screen

with Speaker = BrowserSpeaker {}

// No hand is left pressed once its owner has gone.
tested claim exhibit.world.hands.all((id, _) => match id {
  :mouse | :finger(_) => pointers.down.has(id)
  :keyboard => keyboard.is_in_use
  :ghost(_) => demo.is_playing
})

task play {
  run while screen.has_gpu == true and screen.canvas is some(canvas)

  await frames.play(canvas)
}

view Page() {
  // The keys would work a button if it took the table's focus, so nobody else's press may take
  // that. Nor may a resting finger open a menu, which would cancel every touch.
  <main
    class="dark"
    on.mousedown={if screen.has_focus() { event.prevent_default() }}
    on.contextmenu={if event.touch { event.prevent_default() }}
  >
    <header>
      <h1>"Static in the Laundry"</h1>
      <Series/>
      <Balance/>
    </header>
    <Stage/>
    <footer>
      <Caption/>
      <Controls/>
    </footer>
    <Tooltips/>
  </main>
}

// Shows a hand that has no pointer to stand for it.
view GhostHand(id: HandId, at: Vec2, tool: Tool) {
  live uv = screen.framing.to_canvas(at)
  live is_grabbing = tool == :drag and exhibit.world.hands.has(id)

  <span class="ghost-hand" style.left="{@uv.x * 100}%" style.top="{@uv.y * 100}%">
    <Icon name={if @is_grabbing { icons.hand_grab } else { icon_of(tool) }}/>
  </span>
}

// Shows which tool a visitor's pressed hand has. It's above the fingertip, unless there's no room.
view Mark(hand: Hand) {
  live uv = screen.framing.to_canvas(hand.at)

  <span
    class="mark"
    data-tool={hand.tool.title}
    style.--x="{@uv.x * 100}cqw"
    style.--y="{@uv.y * 100}cqh"
  >
    <Icon name={if hand.tool == :drag { icons.hand_grab } else { icon_of(hand.tool) }}/>
  </span>
}

view Stage() {
  <div class="stage">
    <canvas
      role="application"
      tabindex="0"
      aria-label="Socks, scarves and a balloon on a dark table."
      aria-describedby="keys"
      class="tool-{exhibit.tool_of(:mouse).name}"
      on.mount={screen.show_on(element)}
      on.pointerdown={pointers.press(event)}
      on.pointermove={pointers.move(event)}
      on.pointerup={pointers.lift(event)}
      on.pointercancel={pointers.lift(event)}
      on.keydown={keyboard.press_key(event)}
      on.keyup={keyboard.release_key(event)}
      on.blur={keyboard.put_away()}
    ></canvas>
    if screen.has_gpu == true and not photograph.is_open {
      <BallLabel/>
      for garment in Garment.all {
        <Tag garment={garment}/>
      }
      if demo.is_playing {
        for index, hand in demo.ghost.hands key index {
          <GhostHand id={:ghost(index)} at={hand.at} tool={hand.tool}/>
        }
      }
      for id, hand in exhibit.world.hands {
        if id is not :ghost(_) { <Mark hand={hand}/> }
      }
      if keyboard.is_in_use {
        <GhostHand id={:keyboard} at={keyboard.at} tool={exhibit.tool_of(:keyboard)}/>
      }
    }
    <p id="keys">"The arrow keys move the hand. Space presses it, and then lifts it."</p>
    if photograph.is_open { <FilmControls/> }
    if screen.has_gpu == false {
      <p class="alert">"This exhibit needs a browser with WebGPU."</p>
    }
  </div>
}
