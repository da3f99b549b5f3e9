// The buttons below the table.
import icons { Icon }
import shading { vec2 }
import /site/src/hand { Tool }
import /site/src/laundry/bench
import ./crackle
import ./demo
import ./exhibit
import ./keyboard
import ./photograph
import ./pointers
import ./screen

pub view Controls() {
  <div class="controls">
    <div class="segmented" role="group" aria-label="Tool">
      for tool in Tool.all {
        <Button aria-pressed={exhibit.tool == tool} on.press={exhibit.take_up(tool)}>
          <Icon name={icon_of(tool)}/>
          {tool.title}
        </Button>
      }
    </div>
    <Button
      class="ghost"
      aria-label="Photograph"
      aria-pressed={photograph.is_open}
      data-tip="See the sparks' tracks by themselves"
      on.press={toggle_photograph()}
    >
      <Icon name={icons.camera}/>
      <span class="wide-only">"Photograph"</span>
    </Button>
    <IconButton
      label="Demo"
      icon={icons.sparkles}
      aria-pressed={demo.is_on}
      on.press={toggle_demo()}
    />
    <IconButton
      label="Sound"
      icon={if crackle.is_on { icons.volume_2 } else { icons.volume_x }}
      aria-pressed={crackle.is_on}
      on.press={crackle.toggle()}
    />
    <IconButton label="Start over" icon={icons.rotate_ccw} on.press={start_over()}/>
  </div>
}

// These three end every press, and the keyboard's hand is then hidden until its next key.
fn toggle_photograph() {
  keyboard.put_away()
  exhibit.toggle_photograph()
}

fn toggle_demo() {
  keyboard.put_away()
  exhibit.toggle_demo(pointers.is_any_down)
}

fn start_over() {
  keyboard.start_over()
  exhibit.start_over()
}

pub view FilmControls() {
  live corner = screen.framing.to_canvas(bench.size / 2)
  live margin = @corner.min(vec2(1, 1) - @corner)

  <div class="controls film" style.--x="{@margin.x * 100}cqw" style.--y="{@margin.y * 100}cqh">
    <Button disabled={not screen.shows_photograph} on.press={await screen.save_picture()}>
      <Icon name={icons.download}/>"Save"
    </Button>
    <Button on.press={exhibit.wipe_photograph()}><Icon name={icons.film}/>"New film"</Button>
  </div>
}

view IconButton(label: Str, icon: icons.Drawing, on.press, ...button) {
  <Button class="ghost icon" aria-label={label} data-tip={label} on.press={on.press()} ...>
    <Icon name={icon}/>
  </Button>
}

// A browser makes no click of a tap while another finger is down. So a finger works this button by
// lifting from it, and the click that a lone tap would add is prevented.
view Button(children: view(), on.press, disabled: Bool = false, ...button) {
  <button
    disabled={disabled}
    on.pointerup={if event.touch and is_within(event) and not disabled { await on.press() }}
    on.touchend={event.prevent_default()}
    on.click={if not event.touch { await on.press() }}
    ...
  >
    children()
  </button>
}

fn is_within(event: PointerEvent) -> Bool {
  0 <= event.x <= event.width and 0 <= event.y <= event.height
}

pub fn icon_of(tool: Tool) -> icons.Drawing {
  match tool {
    :drag => icons.hand
    :spray => icons.spray_can
    :sew => icons.spool
    :wash => icons.washing_machine
  }
}
