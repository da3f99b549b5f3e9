import test_tabs { becomes_true, css, wait }
import /site/src/testing/colors { is_gold, is_yellow }
import /site/src/testing/visitor { Visitor, arrive, is_on, watch }

with test_tabs

// Makes some sparks, lays the pieces together so that no more fly, and saves the photograph.
fn take_photograph() -> Visitor {
  guest = arrive(width: 700, height: 400)
  guest.rub((-2, 0), (-25, 30))
  guest.drag(-8, -4)
  wait(1s)
  guest.drag(-30, 30)
  guest.tab.pointer_up()
  wait(2s)
  guest.tab.click("Photograph")
  guest.develop()
  guest.tab.click("Save")
  guest
}

test "the photograph can't be saved as a blank while the GPU is gone" {
  set_time_limit(10m)
  guest = take_photograph()
  guest.tab.lose_gpu()
  wait(500ms)
  expect guest.tab.is_disabled("Save")
}

type Upset = gpu_lost | table_shown

test "whenever Save can be pressed, it gives the photograph itself" {
  set_time_limit(10m)
  guest = take_photograph()
  upset = each(Upset.gpu_lost, :table_shown)
  match upset {
    :gpu_lost => guest.tab.lose_gpu(missing_for: 1s)
    :table_shown => {
      guest.tab.click("Photograph")
      guest.look()
      guest.tab.click("Photograph")
    }
  }

  // The visitor presses it at the first moment that they can.
  for _ in 0..150 {
    if guest.tab.is_disabled("Save") { wait(20ms) }
  }

  guest.tab.click("Save")
  guest.tab.click("New film")
  guest.look()
  guest.tab.click("Save")
  [first, second, blank] = guest.tab.downloads() else panic("it was saved three times")
  expect second.body == first.body
  expect first.body.size > blank.body.size * 3 / 2
}

fn shows_tracks(guest: Visitor, left: Int, right: Int, y: F64) -> Bool {
  guest.scan(left, right, y).any(is_gold)
}

test "the table shows the demonstration's tracks, and the visitor's photograph is kept as it was" {
  set_time_limit(20m)
  is_gpu_lost = each(false, true)
  guest = take_photograph()
  caption = guest.tab.texts(css(".hint"))
  guest.tab.click("Photograph")
  guest.look()
  expect shows_tracks(guest, -24, -8, 6)

  // It begins by peeling the nylon sock off the silk scarf, on the other side of the table.
  guest.tab.click("Demo")
  guest.look()
  expect not shows_tracks(guest, -24, -8, 6)
  guest.tab.set_gpu_drawing(false)
  wait(11s)
  if is_gpu_lost {
    guest.develop()
    expect shows_tracks(guest, 10, 30, 14) and not shows_tracks(guest, -24, -8, 6)

    // Its next film is blank, even if no frame is drawn in between.
    guest.tab.click("Demo")
    guest.tab.click("Demo")
    guest.look()
    expect not shows_tracks(guest, 10, 30, 14)
  }

  guest.tab.click("Photograph")
  expect guest.tab.texts(css(".hint")) == caption
  guest.look()
  guest.tab.click("Save")
  [before, after] = guest.tab.downloads() else panic("it was saved twice")
  expect after.body == before.body
}

test "Photograph stops the demonstration, and someone who has only watched opens a blank film" {
  set_time_limit(10m)
  guest = watch(width: 700, height: 400)
  expect becomes_true(8s, () => guest.tab.texts(css(".news")).any(news => news.contains("leaps")))
  guest.tab.click("Photograph")
  expect guest.strike_count() == 0 and is_on(guest.tab, "Demo")
  guest.tab.click("Photograph")
  wait(1s)
  expect not guest.sees_ghost_hand()
}

test "the demonstration closes a photograph that has been left for two minutes" {
  set_time_limit(20m)
  guest = watch(width: 700, height: 400)
  guest.tab.click("Photograph")
  wait(115s)
  expect guest.is_photograph_open()
  wait(10s)
  expect guest.sees_ghost_hand() and not guest.is_photograph_open()
}

type Input = key | pointer | button

test "any input, even away from the table, starts the photograph's two minutes again" {
  set_time_limit(20m)
  guest = watch(width: 700, height: 400)
  guest.tab.click("Photograph")
  wait(6s)
  match each(Input.key, :pointer, :button) {
    :key => guest.tab.press("tab")
    :pointer => guest.tab.point_at(css("h1"), 5, 5)
    :button => guest.tab.click("New film")
  }

  wait(117s)
  expect guest.is_photograph_open()
}

test "with Demo off the photograph stays open, and turning it on closes the photograph at once" {
  set_time_limit(20m)
  guest = arrive(width: 700, height: 400)
  guest.tab.click("Photograph")
  wait(5m)
  expect guest.is_photograph_open()
  guest.tab.click("Demo")
  expect guest.sees_ghost_hand() and not guest.is_photograph_open()
  wait(1s)
  expect guest.sees_ghost_hand()
}

test "once the photograph is closed, the wait is half a minute again" {
  set_time_limit(10m)
  guest = watch(width: 700, height: 400)
  guest.tab.click("Photograph")
  wait(35s)
  guest.tab.click("Photograph")
  wait(29s)
  expect not guest.sees_ghost_hand()
  wait(2s)
  expect guest.sees_ghost_hand()
}

test "the spray goes on when another tool is chosen in the middle of a press" {
  set_time_limit(10m)
  guest = arrive(width: 700, height: 400)
  guest.rub((-2, 0), (-25, 30))
  guest.tab.pointer_up()
  guest.tab.click("Spray")
  guest.press(-15, 30)
  guest.tab.press_in("Drag", "enter")
  wait(2s)
  expect guest.totals()[2] != "0"
}

// This tries exhibit.stet's claims about the hands.
test "any button can be pressed while any tool is in use" {
  set_time_limit(10m)
  guest = arrive(width: 700, height: 400)
  for held in ["Drag", "Spray", "Sew", "Wash"] {
    for button in [
      "Drag", "Spray", "Sew", "Wash", "Photograph", "Demo", "Demo", "Sound", "Start over",
    ] {
      guest.tab.click(held)
      guest.press(-2, 0)
      guest.tab.press_in(button, "enter")
      guest.drag(-4, 0)
      guest.tab.pointer_up()
      expect is_on(guest.tab, "Photograph") == (button == "Photograph")
    }
  }
}

// Makes the canvas about square, and drags the balloon 14 centimeters up the screen from the middle
// and back. The table may be turned either way.
fn does_balloon_follow(guest: Visitor, extra_height: Int, pixel_ratio: F64) -> Bool {
  (tab, canvas) = (guest.tab, css("canvas"))
  margins = (700 - guest.height).to_int_clamped(0, 700)
  tab.resize(450, 450 + margins + extra_height, pixel_ratio: pixel_ratio)
  wait(200ms)
  tab.point_at(canvas, 225, 225)
  tab.pointer_down()
  tab.point_at(canvas, 225, 190)
  wait(300ms)
  guest.look()
  color = tab.color_at(canvas, 225, 190)

  tab.set_gpu_drawing(false)
  tab.point_at(canvas, 225, 225)
  wait(300ms)
  tab.pointer_up()
  is_yellow(color)
}

test "a piece goes with the pointer when the canvas is a shade taller than it's wide" {
  set_time_limit(10m)
  expect does_balloon_follow(arrive(width: 450, height: 700), 1, 1.0)
}

test "the pointer and the picture agree at each size around the table's turn, at any zoom" {
  set_time_limit(10m)
  guest = arrive(width: 450, height: 700)
  for pixel_ratio in [0.33, 0.5, 1.25] {
    for extra_height in -1..=2 { expect does_balloon_follow(guest, extra_height, pixel_ratio) }
  }
}
