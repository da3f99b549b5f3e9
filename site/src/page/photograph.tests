// The photograph on the page, and saving it.
import test_tabs { css, wait }
import /site/src/testing/colors { is_dark, is_gold, is_yellow }
import /site/src/testing/visitor { Visitor, arrive, is_on }

with test_tabs

test "the photograph has the tracks and no laundry, and can be saved or begun again" {
  set_time_limit(20m)
  guest = arrive()

  // Nothing can be heard here, but with the sound on, each strike runs the real speaker's code.
  guest.tab.click("Sound")
  expect is_on(guest.tab, "Sound")
  guest.rub((-2, 0), (-25, 30))
  guest.point(-8, -4)
  guest.look()
  wait(400ms)
  guest.drag(-8, -26)

  // The pieces are left touching, so that no late spark marks the new film.
  guest.drag(-30, 30)
  guest.tab.pointer_up()
  wait(2s)

  guest.tab.click("Photograph")
  guest.look()
  expect guest.scan(-24, -10, 14).any(is_gold)
  expect is_dark(guest.color(64, -20))
  expect guest.tab.has_text(css(".hint"), "A long exposure of")
  guest.tab.click("Save")
  expect guest.tab.downloads().map(file => file.name) == ["static-in-the-laundry.png"]

  guest.tab.click("New film")
  guest.look()
  expect guest.scan(-24, -10, 14).all(is_dark)
  expect guest.tab.is_visible("The film is blank. Make some sparks.")
  expect guest.totals()[0] != "0"

  guest.tab.click("Start over")
  guest.look()
  expect is_yellow(guest.color(-2, 0))
  expect guest.totals() == ["0", "0", "0", "0"]
}

// Makes some sparks, lays the pieces together so that no more fly, and saves the photograph.
fn take_photograph() -> Visitor {
  guest = arrive(width: 700, height: 400)
  guest.rub((-2, 0), (-25, 30))
  guest.drag(-8, -4)
  wait(1s)
  guest.drag(-30, 30)
  guest.tab.pointer_up()
  wait(2s)
  guest.tab.click("Photograph")
  guest.develop()
  guest.tab.click("Save")
  guest
}

test "the photograph can't be saved as a blank while the GPU is gone" {
  set_time_limit(10m)
  guest = take_photograph()
  guest.tab.lose_gpu()
  wait(500ms)
  expect guest.tab.is_disabled("Save")
}

type Upset = gpu_lost | table_shown

test "whenever Save can be pressed, it gives the photograph itself" {
  set_time_limit(10m)
  guest = take_photograph()
  upset = each(Upset.gpu_lost, :table_shown)
  match upset {
    :gpu_lost => guest.tab.lose_gpu(missing_for: 1s)
    :table_shown => {
      guest.tab.click("Photograph")
      guest.look()
      guest.tab.click("Photograph")
    }
  }

  // The visitor presses it at the first moment that they can.
  for _ in 0..150 {
    if guest.tab.is_disabled("Save") { wait(20ms) }
  }

  guest.tab.click("Save")
  guest.tab.click("New film")
  guest.look()
  guest.tab.click("Save")
  [first, second, blank] = guest.tab.downloads() else panic("it was saved three times")
  expect second.body == first.body
  expect first.body.size > blank.body.size * 3 / 2
}

fn shows_tracks(guest: Visitor, left: Int, right: Int, y: F64) -> Bool {
  guest.scan(left, right, y).any(is_gold)
}

test "the table shows the demonstration's tracks, and the visitor's photograph is kept as it was" {
  set_time_limit(20m)
  is_gpu_lost = each(false, true)
  guest = take_photograph()
  caption = guest.tab.texts(css(".hint"))
  guest.tab.click("Photograph")
  guest.look()
  expect shows_tracks(guest, -24, -8, 6)

  // It begins by peeling the nylon sock off the silk scarf, on the other side of the table.
  guest.tab.click("Demo")
  guest.look()
  expect not shows_tracks(guest, -24, -8, 6)
  guest.tab.set_gpu_drawing(false)
  wait(11s)
  if is_gpu_lost {
    guest.develop()
    expect shows_tracks(guest, 10, 30, 14) and not shows_tracks(guest, -24, -8, 6)

    // Its next film is blank, even if no frame is drawn in between.
    guest.tab.click("Demo")
    guest.tab.click("Demo")
    guest.look()
    expect not shows_tracks(guest, 10, 30, 14)
  }

  guest.tab.click("Photograph")
  expect guest.tab.texts(css(".hint")) == caption
  guest.look()
  guest.tab.click("Save")
  [before, after] = guest.tab.downloads() else panic("it was saved twice")
  expect after.body == before.body
}

test "a Drag press that closes the photograph takes the piece that's behind it" {
  set_time_limit(10m)
  guest = arrive(width: 700, height: 400)
  home = guest.tag_of("rubber")
  guest.tab.click("Photograph")
  guest.press(-2, 0)
  guest.drag(-2, -12)
  expect guest.tag_of("rubber").y < home.y - 20
}

test "a Spray press that closes the photograph wets the piece that's behind it" {
  set_time_limit(10m)
  guest = arrive(width: 700, height: 400)
  guest.rub((-2, 0), (-22, 30))
  guest.tab.pointer_up()
  wait(2s)
  for button in ["Spray", "Photograph"] { guest.tab.click(button) }
  expect guest.totals()[2] == "0"
  guest.press(-30, 22)
  wait(2s)
  expect not guest.is_photograph_open() and guest.marks_of("Spray") == 1
  expect guest.totals()[2] != "0"
}
