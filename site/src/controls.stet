// The buttons below the table.
import icons { Icon }
import ./crackle
import ./exhibit
import ./hand { Tool }

pub view Controls() {
  <div class="controls">
    <div class="segmented" role="group" aria-label="Tool">
      for tool in Tool.all {
        <button aria-pressed={exhibit.tool == tool} on.click={exhibit.take_up(tool)}>
          <Icon name={icon_of(tool)}/>
          {tool.title}
        </button>
      }
    </div>
    <button
      class="ghost"
      aria-label="Photograph"
      aria-pressed={exhibit.shows_photograph}
      data-tip="See the sparks' tracks by themselves"
      on.click={exhibit.toggle_photograph()}
    >
      <Icon name={icons.camera}/>
      <span class="wide-only">"Photograph"</span>
    </button>
    <IconButton
      label="Demo"
      icon={icons.sparkles}
      aria-pressed={exhibit.has_demo}
      on.click={exhibit.toggle_demo()}
    />
    <IconButton
      label="Sound"
      icon={if crackle.is_on { icons.volume_2 } else { icons.volume_x }}
      aria-pressed={crackle.is_on}
      on.click={crackle.toggle()}
    />
    <IconButton label="Start over" icon={icons.rotate_ccw} on.click={exhibit.start_over()}/>
  </div>
}

pub view FilmControls() {
  <div class="controls film">
    <button disabled={not exhibit.can_save} on.click={await exhibit.save_photograph()}>
      <Icon name={icons.download}/>"Save"
    </button>
    <button on.click={exhibit.load_film()}><Icon name={icons.film}/>"New film"</button>
  </div>
}

view IconButton(label: Str, icon: icons.Drawing, ...button) {
  <button class="ghost icon" aria-label={label} data-tip={label} ...><Icon name={icon}/></button>
}

pub fn icon_of(tool: Tool) -> icons.Drawing {
  match tool {
    :fingers => icons.hand
    :spray => icons.spray_can
    :needle => icons.spool
  }
}
