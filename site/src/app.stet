// The page: the table, with a placard above it and the controls below.
import browser
import icons { Icon }
import shading { Vec2 }
import widgets/tooltips { Tooltips }
import ./hand { Hand, HandId, Tool }
import ./laundry/garments { Garment }
import ./page/controls { Controls, FilmControls, icon_of }
import ./page/crackle { BrowserSpeaker, Speaker }
import ./page/exhibit
import ./page/readouts { Balance, BallLabel, Caption, Series, Tag }

with Speaker = BrowserSpeaker {}

view Page() {
  // The keys would work a button if it took the table's focus, so nobody else's press may take
  // that. Nor may a resting finger open a menu, which would cancel every touch.
  <main
    class="dark"
    on.mousedown={if exhibit.has_focus() { event.prevent_default() }}
    on.contextmenu={if event.touch { event.prevent_default() }}
  >
    <header>
      <h1>"Static in the Laundry"</h1>
      <Series/>
      <Balance/>
    </header>
    <Stage/>
    <footer>
      <Caption/>
      <Controls/>
    </footer>
    <Tooltips/>
  </main>
}

// Shows a hand that has no pointer to stand for it.
view GhostHand(id: HandId, at: Vec2, tool: Tool) {
  live uv = exhibit.framing.to_canvas(at)
  live is_grabbing = tool == :fingers and exhibit.world.hands.has(id)

  <span class="ghost-hand" style.left="{@uv.x * 100}%" style.top="{@uv.y * 100}%">
    <Icon name={if @is_grabbing { icons.hand_grab } else { icon_of(tool) }}/>
  </span>
}

// Shows which tool a visitor's pressed hand has. It's above the fingertip, unless there's no room.
view Mark(hand: Hand) {
  live uv = exhibit.framing.to_canvas(hand.at)

  <span
    class="mark"
    data-tool={hand.tool.title}
    style.--x="{@uv.x * 100}cqw"
    style.--y="{@uv.y * 100}cqh"
  >
    <Icon name={if hand.tool == :fingers { icons.hand_grab } else { icon_of(hand.tool) }}/>
  </span>
}

view Stage() {
  <div class="stage">
    <canvas
      role="application"
      tabindex="0"
      aria-label="Socks, scarves and a balloon on a dark table."
      aria-describedby="keys"
      class="tool-{exhibit.tool_of(:mouse).name}"
      on.mount={exhibit.show_on(element)}
      on.pointerdown={exhibit.press_pointer(event)}
      on.pointermove={exhibit.move_pointer(event)}
      on.pointerup={exhibit.lift_pointer(event)}
      on.pointercancel={exhibit.lift_pointer(event)}
      on.keydown={exhibit.press_key(event)}
      on.keyup={exhibit.release_key(event)}
      on.blur={exhibit.stop_steering()}
    ></canvas>
    if exhibit.has_gpu == true and not exhibit.shows_photograph {
      <BallLabel/>
      for garment in Garment.all {
        <Tag garment={garment}/>
      }
      if exhibit.is_demonstrating {
        for index, hand in exhibit.ghost.hands key index {
          <GhostHand id={:ghost(index)} at={hand.at} tool={hand.tool}/>
        }
      }
      for id, hand in exhibit.world.hands {
        if id is not :ghost(_) { <Mark hand={hand}/> }
      }
      if exhibit.is_steering {
        <GhostHand id={:keyboard} at={exhibit.keyboard_at} tool={exhibit.tool_of(:keyboard)}/>
      }
    }
    <p id="keys">"The arrow keys move the hand. Space presses it, and then lifts it."</p>
    if exhibit.shows_photograph { <FilmControls/> }
    if exhibit.has_gpu == false {
      <p class="alert">"This exhibit needs a browser with WebGPU."</p>
    }
  </div>
}
