// The page: the table, with a placard above it and the controls below.
import browser
import icons { Icon }
import widgets/tooltips { Tooltips }
import ./controls { Controls, FilmControls, icon_of }
import ./exhibit { follow }
import ./laundry/garments { Garment }
import ./readouts { Balance, Caption, Series, Tag }

view Page() {
  <main class="dark">
    <header>
      <h1>"Static in the Laundry"</h1>
      <Series/>
      <Balance/>
    </header>
    <Stage/>
    <footer>
      <Caption/>
      <Controls/>
    </footer>
    <Tooltips/>
  </main>
}

view GhostHand() {
  live hand = exhibit.world.hand
  live uv = exhibit.framing.to_canvas(@hand.at)

  <span class="ghost-hand" style.left="{@uv.x * 100}%" style.top="{@uv.y * 100}%">
    <Icon name={if @hand.is_using(:fingers) { icons.hand_grab } else { icon_of(@hand.tool) }}/>
  </span>
}

view Stage() {
  <div class="stage">
    <canvas
      role="img"
      aria-label="Socks, scarves and a balloon on a dark table."
      class="tool-{exhibit.tool.name}"
      on.mount={exhibit.show_on(element)}
      on.pointerdown={follow(event, event.button == 0)}
      on.pointermove={follow(event, exhibit.pressing is not none)}
      on.pointerup={follow(event, false)}
      on.pointercancel={follow(event, false)}
    ></canvas>
    if exhibit.has_gpu == true and not exhibit.shows_photograph {
      for garment in Garment.all {
        <Tag garment={garment}/>
      }
      if exhibit.is_demonstrating { <GhostHand/> }
    }
    if exhibit.shows_photograph { <FilmControls/> }
    if exhibit.has_gpu == false {
      <p class="alert">"This exhibit needs a browser with WebGPU."</p>
    }
  </div>
}
