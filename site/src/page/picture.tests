// What the page's picture shows.
import test_tabs { TestColor, css, wait }
import /site/src/testing/colors {
  is_blue, is_dark, is_dazzling, is_gold, is_green, is_red, is_silver, is_tan, is_white, is_yellow,
}
import /site/src/testing/visitor { Visitor, arrive }

with test_tabs

test "each piece lies in its place on a dark table, in a wide window or a tall one" {
  set_time_limit(10m)
  (width, height) = each((960, 640), (400, 860))
  guest = arrive(width: width, height: height)
  guest.look()
  expect is_dark(guest.color(-15, -30))
  expect is_white(guest.color(0.9, -34.4))                       // The gleam on the earthed ball.
  expect is_yellow(guest.color(-2, 0))                           // The balloon.
  expect is_yellow(guest.color(-77, -33))                        // The wool sock's cuff.
  expect is_yellow(guest.color(-44, 27))                         // The middle of the wool scarf.
  expect is_green(guest.color(45, 29))                           // The silk scarf.
  expect is_green(guest.color(-41, -22))                         // A diamond on the polyester sock.
  expect is_tan(guest.color(30, -18))                            // The nylon sock.
  expect is_white(guest.color(64, -20))                          // The cotton sock.
  expect guest.color(69, -5).r < guest.color(64, -20).r * 3 / 4  // Its wet foot.
}

test "a piece that's dragged goes with the pointer, and lies on top of the others" {
  set_time_limit(10m)
  (width, height) = each((960, 640), (400, 860))
  guest = arrive(width: width, height: height)

  // Wool on wool makes no charge, so the sock's toe keeps its own color.
  guest.press(-59, -3)
  guest.drag(-62, 15)
  guest.drag(-65, 23)
  guest.tab.pointer_up()
  guest.drag(60, 0)
  guest.look()
  expect is_yellow(guest.color(-65, 23))
  expect is_dark(guest.color(-77, -33))
}

test "a rubbed balloon glows blue, and the wool glows red only where it was rubbed" {
  set_time_limit(10m)
  guest = arrive()
  guest.rub((-2, 0), (-45, 27))
  guest.look()
  expect is_blue(guest.color(-35, 27))
  expect is_red(guest.color(-53, 26))
  expect not is_red(guest.color(-75, 24))

  // The glow falls on the table, and picks out the lint against it.
  reds = guest.scan(-62, -54, 38).map(color => color.r).sorted()
  expect reds[0] > guest.color(10, -10).r
  expect reds[reds.size - 1] > reds[0] + 20
}

test "the lint around a charged balloon points at it like spokes" {
  set_time_limit(10m)
  guest = arrive()
  guest.rub((-2, 0), (-62, 26))
  guest.drag(2, 2)
  wait(1s)
  guest.look()

  // The picture changes little along a fiber, and sharply across it.
  var outward = 0, around = 0
  for spot in 0..150 {
    (angle, radius) = (F64(spot) * 2.4, 18 + F64(spot) / 50)
    (right, down) = (angle.cos(), angle.sin())
    (x, y) = (2 + right * radius, -1 + down * radius)
    here = guest.color(x, y).b
    outward += (guest.color(x + right * 0.4, y + down * 0.4).b - here).abs()
    around += (guest.color(x - down * 0.4, y + right * 0.4).b - here).abs()
  }

  expect around > outward * 6 / 5
}

test "parting the pieces flashes in the gap, and the tracks outlast the flash and even the GPU" {
  set_time_limit(20m)
  guest = arrive()
  guest.rub((-2, 0), (-25, 30))
  guest.point(-8, -4)
  guest.look()
  var has_flashed = false
  for _ in 0..8 {
    has_flashed = has_flashed or guest.scan(-24, -10, 14).any(is_dazzling)
    wait(67ms)
  }

  expect has_flashed

  guest.drag(8, -30)
  wait(1s)
  guest.look()
  tracks = guest.scan(-24, -10, 14)
  expect tracks.any(is_gold) and not tracks.any(is_dazzling)
  expect tracks.all(color => color.r < 220)  // Later strikes never brighten a track.
  expect not guest.scan(8, 14, 10).any(is_gold)

  guest.tab.lose_gpu(missing_for: 1s)
  wait(2200ms)
  expect guest.scan(-24, -10, 14).any(is_gold)
}

// Rubs the balloon, which is in the hand, on the far end of the silk scarf, and peels it off again.
fn spark_on_the_right(guest: Visitor) {
  for x in [46.0, 68.0, 46.0, 68.0] { guest.drag(x, 28) }
  guest.point(56, -2)
}

fn brightest_on_the_left(guest: Visitor) -> TestColor {
  guest.scan(-24, -8, 6).max_by(color => color.r + color.b) else panic("the scan has colors")
}

test "a gold track dims with each later volley, and is indigo after 300 strikes elsewhere" {
  set_time_limit(20m)
  guest = arrive(width: 700, height: 400)
  guest.rub((-2, 0), (-25, 30))
  guest.drag(-8, -4)
  wait(1s)
  guest.drag(-30, 30)
  guest.tab.pointer_up()
  guest.tab.click("Photograph")
  guest.develop()
  (first, fresh) = (guest.strike_count(), brightest_on_the_left(guest))
  expect is_gold(fresh)

  // This volley is laid while the visitor looks on.
  guest.tab.click("Photograph")
  guest.press(-30, 30)
  spark_on_the_right(guest)
  guest.look()
  wait(800ms)
  guest.tab.press_in("Photograph", "enter")
  guest.look()
  cooler = brightest_on_the_left(guest)
  expect cooler.r < fresh.r and cooler.g < fresh.g - 3

  guest.tab.pointer_up()
  guest.press(56, -2)
  for _ in 0..20 {
    spark_on_the_right(guest)
    wait(1300ms)
  }

  guest.tab.press_in("Photograph", "enter")
  expect guest.strike_count() >= first + 300
  guest.develop()
  cold = brightest_on_the_left(guest)
  expect cold.b > cold.r and cold.b > 40 and cold.r < fresh.r / 2
}

test "silver thread turns red beyond the rubbing, while the silk around it stays green" {
  set_time_limit(10m)
  guest = arrive()
  guest.look()
  expect guest.scan(46, 52, 29).any(is_white)

  guest.press(-2, 0)
  guest.drag(25, 30)
  guest.drag(8, 30)
  guest.point(25, 30)
  guest.look()
  expect guest.scan(46, 52, 29).any(color => color.r > 220 and color.g < 170)
  expect is_green(guest.color(54, 35))
}

test "the spray shows as mist and leaves a dark patch, and the needle leaves silver thread" {
  set_time_limit(10m)
  guest = arrive()
  guest.look()
  dry = guest.color(64, -20)
  expect not guest.scan(26, 34, -18).any(is_silver)

  guest.tab.click("Sew")
  expect guest.tab.has_text(css(".caption"), "sew metal thread")
  guest.press(29, -24)
  guest.drag(31, -10)
  guest.tab.pointer_up()

  guest.tab.click("Spray")
  guest.press(64, -20)
  guest.drag(64, -20)
  guest.drag(-15, -30)
  guest.look()
  expect guest.color(64, -20).r < dry.r * 3 / 4
  expect not guest.scan(-18, -12, -30).all(is_dark)
  expect guest.scan(26, 34, -18).any(is_silver)
}

test "a little charge shows as separate specks, and creeps as beads where the cloth is wet" {
  set_time_limit(40m)
  guest = arrive()
  guest.press(34, -4)
  for _ in 0..3 {
    guest.drag(56, -16)
    guest.drag(66, -16)
  }

  guest.drag(10, -10)
  wait(500ms)
  guest.look()
  nylon = guest.scan(9, 17, -6)
  expect nylon.any(color => color.r > 190) and nylon.any(color => color.r < 140)

  // Beads come and go by chance, so they're counted in six pictures.
  var bright = 0
  for _ in 0..6 {
    wet_heel = List.filled_by(11, row => F64(row) / 2 - 12).flat_map(y => guest.scan(58, 68, y))
    bright += wet_heel.count(color => color.b > 235)
    guest.tab.set_gpu_drawing(false)
    wait(200ms)
    guest.look()
  }

  expect bright >= 36  // The specks alone give about 12.
}
