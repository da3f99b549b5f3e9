// How a piece lies on the table, and how it drapes, stretches and bunches as it's dragged.
import shading { Vec2, direction, smoothstep, vec2 }
import ./bench
import ./lattice { Lattice, Square, brace_squares, spacing }
import ./patches { Patch }
import ./shapes { Shape }

const passes = 2

// A piece that's dropped in a tangle is this stiff until it has shaken itself out.
const untangling: F32 = 0.1

// A square that's squeezed to the first share of its area is a tangle, until it has opened to the
// second. If they were the same, a twist could open and close for ever.
const tangled_area: F32 = 0.2
const untangled_area: F32 = 0.6

// How far cloth can stretch away from a hand.
const most_stretch: F32 = 1.04

// How far it can ever stretch between two hands, which leaves a little to spare under a tenth.
const most_span: F32 = 1.09

// Cloth that's bent, or pressed to the table's edge, can go on pushing itself along. So in a hand
// that has stopped, it swings freely for the first of these steps, and has died down by the second.
const swinging_ticks = 45
const resting_ticks = 120

// A node that a hand is holding at a place.
pub data Grip { node: Size, at: Vec2 }

// `places` has the place of each of the lattice's nodes, and `moves` how far it went in the last
// step. `bunching` is how much it's squeezed along the flat piece's x and y, from 0 to 1. Hands
// have held it at `held_at` for `held_ticks` steps, and it `is_carried` if one has just moved.
pub type Cloth {
  shape: Shape,
  pub readonly mesh: Lattice,
  pub readonly places: List<Vec2>,
  pub readonly moves: List<Vec2>,
  pub readonly bunching: List<Vec2>,
  pub readonly is_still: Bool = true,
  pub readonly is_carried: Bool = false,
  is_untangling: Bool = false,
  held_at: List<Vec2> = [],
  held_ticks: Int = 0,
}

pub fn Cloth.new(shape: Shape, center: Vec2, angle: F32) -> Cloth {
  mesh = Lattice(shape)
  places = mesh.rest.map(place => center + drape(shape, place).rotate(direction(angle)))
  Cloth {
    shape,
    moves: List.filled(places.size, Vec2.zero()),
    bunching: bunching_of(mesh, places),
    places,
    mesh,
  }
}

// Nobody lays a scarf down straight.
fn drape(shape: Shape, place: Vec2) -> Vec2 {
  if shape != :scarf { return place }
  wave = direction(place.x * 0.1)
  vec2(place.x, wave.y * 2.2) + vec2(0, place.y).rotate(direction(wave.x * 0.22))
}

pub fn Cloth.center(self) -> Vec2 { mean(@places) }

fn mean(places: [Vec2]) -> Vec2 {
  var total = Vec2.zero()
  for place in places { total += place }
  total / F32(places.size)
}

pub fn Cloth.patch(self, square: Square) -> Patch {
  [a, b, c, d] = square
  corners = [@places[a], @places[b], @places[c], @places[d]]
  Patch { corners, flat: @mesh.rest[a], shape: @shape }
}

// The place on the flat piece that lies at a place on the table. Where the piece lies on itself,
// it's on the layer that's drawn last.
pub fn Cloth.flat_at(self, place: Vec2) -> Vec2? {
  for square in reverse @mesh.squares {
    if not @is_beside(square, place) and @patch(square).flat_at(place) is some(flat) { return flat }
  }

  none
}

// Whether a square is wholly to the left or the right of a place, which quickly rules most out.
fn Cloth.is_beside(self, square: Square, place: Vec2) -> Bool {
  [a, b, c, d] = square
  is_left = @places[a].x < place.x
  (@places[b].x < place.x) == is_left
    and (@places[c].x < place.x) == is_left
    and (@places[d].x < place.x) == is_left
}

// Still cloth isn't stepped until it's held or woken.
pub fn Cloth.wake(edit self) { (@is_still, @held_ticks) = (false, 0) }

// Adds to a node's speed.
pub fn Cloth.nudge(edit self, node: Size, by: Vec2) {
  @moves[node] += by
  @wake()
}

pub fn Cloth.step(edit self, grips: [Grip]) {
  claim identical(@mesh, old @mesh)

  if @is_still and grips.is_empty() { return }

  if not grips.is_empty() { @time_hold(grips) }
  @is_untangling = grips.is_empty() and @is_tangled()
  var stiffness = max(@shape.stiffness, if @is_untangling { untangling } else { 0 })

  // Two hands could otherwise squash the balloon against the table's edge.
  if @shape == :balloon and grips.size > 1 { stiffness = 1 }
  before = copy @places
  for node, move in @moves { @places[node] += move * @shape.glide }
  for _ in 0..passes {
    for grip in grips { @follow(grip) }
    for brace in @mesh.braces {
      keep_square(edit @places, brace, spacing * brace_squares, 0.22)
    }

    for square in reverse @mesh.squares { keep_square(edit @places, square, spacing, 0.6) }
    for edit place in @places { place = bench.keep_on(place) }
    @keep_shape(stiffness)
  }

  @settle(before)
  if grips is [a, b] { @keep_span(a.node, b.node) }
  @bunching = bunching_of(@mesh, @places)
}

// A hand that has moved less than the friction hasn't moved the cloth, so it counts as still.
fn Cloth.time_hold(edit self, grips: [Grip]) {
  @held_ticks += 1
  @is_carried = grips.size != @held_at.size
    or grips.any(grip => @held_at.all(at => (grip.at - at).length() > @shape.friction))
  if @is_carried { (@held_at, @held_ticks) = (grips.map(grip => grip.at), 0) }
}

fn Cloth.flat_distance(self, a: Size, b: Size) -> F32 { (@mesh.rest[a] - @mesh.rest[b]).length() }

// The nearest that one hand's node can come to it, while another hand pulls at the piece too. Cloth
// goes taut midway between them, and the balloon can't be squeezed either.
pub fn Cloth.within_span(self, own: Grip, other: Grip) -> Vec2 {
  flat = @flat_distance(own.node, other.node)
  apart = own.at - other.at
  span = if @shape == :balloon { flat } else { min(apart.length(), flat * most_stretch) }
  heading = apart.normalize() else (@places[own.node] - @places[other.node]).normalize_or_zero()
  own.at.mix(other.at, 0.5) + heading * (span / 2)
}

// Cloth that's flung about can overshoot, so this has the last word on two held nodes.
fn Cloth.keep_span(edit self, a: Size, b: Size) {
  apart = @places[a] - @places[b]
  excess = apart.length() - @flat_distance(a, b) * most_span
  if excess < 0.001 { return }
  pull = apart.normalize_or_zero() * (excess / 2)
  @places[a] -= pull
  @places[b] += pull
  @is_still = false
}

fn Cloth.is_tangled(self) -> Bool {
  least_area = spacing * spacing * (if @is_untangling { untangled_area } else { tangled_area })
  @mesh.squares.any(square => {
    [a, b, c, _] = square
    (@places[b] - @places[a]).cross(@places[c] - @places[a]) < least_area
  })
}

// Drags along every node that would otherwise be left too far behind the hand.
fn Cloth.follow(edit self, grip: Grip) {
  for node, rest in @mesh.rest {
    reach = (rest - @mesh.rest[grip.node]).length() * most_stretch
    offset = @places[node] - grip.at
    if offset.length_squared() > reach * reach {
      @places[node] = grip.at + offset.normalize_or_zero() * reach
    }
  }
}

// Moves four corners toward the true square that fits them best. That's never a mirror image, so
// cloth that gets folded over turns itself back.
fn keep_square(edit places: List<Vec2>, square: Square, side: F32, firmness: F32) {
  [a, b, c, d] = square
  center = (places[a] + places[b] + places[c] + places[d]) * 0.25
  diagonal = places[d] - places[a] + (places[b] - places[c]).perpendicular()
  corner = diagonal * (side * 0.7071 / max(diagonal.length(), 0.001))
  places[a] = places[a].mix(center - corner, firmness)
  places[b] = places[b].mix(center - corner.perpendicular(), firmness)
  places[c] = places[c].mix(center + corner.perpendicular(), firmness)
  places[d] = places[d].mix(center + corner, firmness)
}

// Moves the whole piece toward its flat shape, turned whichever way fits it best.
fn Cloth.keep_shape(edit self, stiffness: F32) {
  (center, rest_center) = (@center(), mean(@mesh.rest))
  var fit = Vec2.zero()
  for node, rest in @mesh.rest {
    offset = @places[node] - center
    fit += vec2(rest.dot(offset), rest.cross(offset))
  }

  turn = fit.normalize() else vec2(1, 0)
  for node, rest in @mesh.rest {
    @places[node] = @places[node].mix(center + (rest - rest_center).rotate(turn), stiffness)
  }
}

fn Cloth.settle(edit self, before: [Vec2]) {
  liveliness = 1 - smoothstep(swinging_ticks, resting_ticks, F32(@held_ticks))
  @is_still = true
  for node, start in before {
    move = (@places[node] - start) * liveliness
    distance = move.length()
    @moves[node] = if distance > @shape.friction {
      move * (1 - @shape.friction / distance)
    } else {
      Vec2.zero()
    }

    @places[node] = start + @moves[node]
    if distance > @shape.friction * 1.1 { @is_still = false }
  }

  if @is_still {
    @moves.fill(Vec2.zero())
    @places = before
  }
}

fn bunching_of(mesh: Lattice, places: [Vec2]) -> List<Vec2> {
  var found = List.filled(places.size, Vec2.zero())
  for square in mesh.squares {
    [a, b, c, _] = square
    sides = vec2((places[b] - places[a]).length(), (places[c] - places[a]).length())
    share = (vec2(1, 1) - sides / spacing) / 4
    for node in square { found[node] += share }
  }

  found
}
