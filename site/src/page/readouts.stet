// The words and numbers around the table.
import shading { Vec2, vec2 }
import /site/src/hand { Tool }
import /site/src/laundry/bench
import /site/src/laundry/garments { Garment }
import /site/src/laundry/shapes { line_distance }
import /site/src/news
import /site/src/rules/materials { Material }
import ./exhibit
import ./photograph
import ./screen

// Sparks show through a label that's within this many centimeters, for this many steps.
const spark_room: F32 = 25
const spark_ticks = 120

// The news is of the laundry, which the photograph doesn't show.
live happening = if photograph.is_open { none } else { exhibit.world.news.latest }
live trade = if @happening is some(:traded(latest)) { latest } else { none }

// The triboelectric series, with the two materials that are being rubbed picked out.
pub view Series() {
  <div class="series">
    <small class="positive">"turns +"</small>
    <ol aria-label="The triboelectric series">
      for material in Material.all {
        <li
          class.positive={@trade?.positive.material == material}
          class.negative={@trade?.negative.material == material}
        >
          {material.name}
        </li>
      }
    </ol>
    <small class="negative">"turns −"</small>
  </div>
}

pub view Balance() {
  live tally = exhibit.world.ledger.tally()

  <dl class="balance">
    <div><dt>"positive"</dt><dd class="positive">{signed(@tally.positive)}</dd></div>
    <div><dt>"negative"</dt><dd class="negative">{signed(@tally.negative)}</dd></div>
    <div><dt>"ground"</dt><dd>{signed(@tally.ground)}</dd></div>
    <div><dt>"sum"</dt><dd>{signed(@tally.positive + @tally.negative + @tally.ground)}</dd></div>
  </dl>
}

// A laundry tag that follows a piece, and gives its material and its charge.
pub view Tag(garment: Garment) {
  live charge = exhibit.world.charge_on(garment)

  <Label class="tag" place={exhibit.world.pile.piece(garment).tag_place()}>
    {garment.material.name}
    if @charge != 0 {
      <b class={if @charge > 0 { "positive" } else { "negative" }}>
        " {signed(@charge)}"
      </b>
    }
  </Label>
}

pub view BallLabel() {
  <Label class="ball-label" place={bench.ball + vec2(bench.ball_radius, 0)}>"ground"</Label>
}

// Words that lie on the table.
view Label(place: Vec2, children: view(), ...span) {
  live uv = screen.framing.to_canvas(place)
  live is_among_sparks = exhibit.world.new_tracks(steps: spark_ticks)
    .any(track => line_distance(place, track.strike.trunk.from, track.strike.trunk.to) < spark_room)

  <span
    class="label"
    class.sheer={@is_among_sparks}
    style.--x="{@uv.x * 100}cqw"
    style.--y="{@uv.y * 100}cqh"
    ...
  >
    children()
  </span>
}

pub view Caption() {
  <div class="caption">
    <div>
      <p class="hint">
        if photograph.is_open {
          {exhibit.world.camera.photograph.title()}
        } else {
          {exhibit.tool.hint}
        }
      </p>
      if @happening is some(latest) { <p class="news">{latest.sentence()}</p> }
    </div>
    // The longest words keep their room unseen, so that the table doesn't jump when the words
    // change.
    <div class="room">
      <p>{Tool.spray.hint}</p>
      <p><i>{news.longest_sentence()}</i></p>
    </div>
  </div>
}

fn signed(charge: Int) -> Text {
  sign = if charge > 0 { "+" } else if charge < 0 { "−" } else { "" }
  "{sign}{charge.abs().with_commas()}"
}

expect [1200, -7, 0].map(signed) == ["+1,200", "−7", "0"]
