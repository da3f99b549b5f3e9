// The page: the table, with a placard above it and the controls below.
import browser
import icons { Icon }
import widgets/tooltips { Tooltips }
import ./controls { Controls, FilmControls, icon_of }
import ./crackle { BrowserSpeaker, Speaker }
import ./exhibit { follow }
import ./laundry/garments { Garment }
import ./readouts { Balance, Caption, Series, Tag }

with Speaker = BrowserSpeaker {}

view Page() {
  <main class="dark">
    <header>
      <h1>"Static in the Laundry"</h1>
      <Series/>
      <Balance/>
    </header>
    <Stage/>
    <footer>
      <Caption/>
      <Controls/>
    </footer>
    <Tooltips/>
  </main>
}

// Shows the hand when there's no pointer to stand for it.
view GhostHand() {
  live hand = exhibit.world.hand
  live uv = exhibit.framing.to_canvas(@hand.at)

  <span class="ghost-hand" style.left="{@uv.x * 100}%" style.top="{@uv.y * 100}%">
    <Icon name={if @hand.is_using(:fingers) { icons.hand_grab } else { icon_of(@hand.tool) }}/>
  </span>
}

view Stage() {
  <div class="stage">
    <canvas
      role="application"
      tabindex="0"
      aria-label="Socks, scarves and a balloon on a dark table."
      aria-describedby="keys"
      class="tool-{exhibit.tool.name}"
      on.mount={exhibit.show_on(element)}
      on.pointerdown={follow(event, event.button == 0)}
      on.pointermove={follow(event, exhibit.is_pointer_down)}
      on.pointerup={follow(event, false)}
      on.pointercancel={follow(event, false)}
      on.keydown={exhibit.press_key(event)}
      on.keyup={exhibit.release_key(event)}
      on.blur={exhibit.stop_steering()}
    ></canvas>
    if exhibit.has_gpu == true and not exhibit.shows_photograph {
      for garment in Garment.all {
        <Tag garment={garment}/>
      }
      if exhibit.is_demonstrating or exhibit.is_steering { <GhostHand/> }
    }
    <p id="keys">"The arrow keys move the hand. Space presses it, and then lifts it."</p>
    if exhibit.shows_photograph { <FilmControls/> }
    if exhibit.has_gpu == false {
      <p class="alert">"This exhibit needs a browser with WebGPU."</p>
    }
  </div>
}
