// The sparks' light in the page's picture.
import test_tabs { becomes_true, css, wait }
import /site/src/testing/colors { is_dazzling, is_gold }
import /site/src/testing/visitor { Visitor, arrive, watch }

with test_tabs

// Peels the balloon off the wool scarf.
fn start_volley(guest: Visitor) {
  guest.rub((-2, 0), (-22, 30))
  guest.point(-2, -2)
}

// The frames, of 15 a second, in which a level rose by more than the dither.
fn rises_in(levels: [Int]) -> List<Int> {
  List
    .filled_by(levels.size, frame => frame)
    .filter(frame => { frame > 0 and levels[frame] > levels[frame - 1] + 2 })
}

test "a volley's light flares three times a second, on the table and on the photograph" {
  set_time_limit(20m)
  is_photograph = each(false, true)
  guest = arrive(width: 700, height: 400)
  if is_photograph {
    // Photograph lets go of the piece. The balloon would drift back and end its volley, but a sock
    // stays where it is.
    guest.rub((-44, -14), (-22, 30))
    guest.point(-14, -8)
    wait(200ms)
    guest.tab.press_in("Photograph", "enter")
  } else {
    start_volley(guest)
  }

  // The slate is lit beside the gap, where no track is laid, and the bolts dazzle in it.
  beside = if is_photograph { -48.0 } else { -32.0 }
  guest.look()
  var slate = List<Int>(), bolts = List<Int>()
  for _ in 0..24 {
    slate.push(guest.color(beside, 8).b)
    bolts.push(guest.scan(-26, -2, 16).count(is_dazzling))
    wait(67ms)
  }

  expect rises_in(if is_photograph { bolts } else { slate }).size >= 2
  rises = Set.of(rises_in(slate) + rises_in(bolts)).keys()
  for first in rises {
    expect rises.count(frame => first <= frame <= first + 15) <= 3
  }
}

test "for someone who prefers less motion nothing flares, and the tracks just appear" {
  set_time_limit(20m)
  guest = watch(width: 700, height: 400, prefers_less_motion: true)
  start_volley(guest)
  guest.look()
  var slate = List<Int>()
  for _ in 0..15 {
    slate.push(guest.color(-32, 8).b)
    expect not guest.scan(-26, -2, 16).any(is_dazzling)
    wait(67ms)
  }

  expect rises_in(slate).is_empty()
  expect guest.scan(-26, -2, 16).any(is_gold)
  guest.tab.press_in("Photograph", "enter")
  expect guest.strike_count() > 10
}

// This tries exhibit.stet's claim that no light is left over.
test "New film and Start over can be pressed in the middle of a flare" {
  set_time_limit(10m)
  guest = arrive(width: 700, height: 400)
  start_volley(guest)
  expect becomes_true(2s, () => guest.tab.texts(css(".news")).any(news => news.contains("leaps")))
  guest.tab.press_in("Photograph", "enter")
  expect guest.strike_count() > 0
  guest.tab.press_in(each("New film", "Start over"), "enter")
  if not guest.is_photograph_open() { guest.tab.press_in("Photograph", "enter") }
  expect guest.strike_count() == 0
}
