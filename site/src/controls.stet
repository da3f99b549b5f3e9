// The buttons below the table.
import icons { Icon }
import ./exhibit
import ./hand { Tool }

pub view Controls() {
  <div class="controls">
    <div class="segmented" role="group" aria-label="Tool">
      for tool in Tool.all {
        <button aria-pressed={exhibit.tool == tool} on.click={exhibit.take_up(tool)}>
          <Icon name={icon_of(tool)}/>
          {tool.title}
        </button>
      }
    </div>
    <button
      class="ghost"
      aria-pressed={exhibit.has_demo}
      data-tip="A hand plays while you don't"
      on.click={exhibit.toggle_demo()}
    >
      <Icon name={icons.sparkles}/>
      "Demo"
    </button>
  </div>
}

pub fn icon_of(tool: Tool) -> icons.Drawing {
  match tool {
    :fingers => icons.hand
    :spray => icons.spray_can
    :needle => icons.spool
  }
}
