import test_tabs { css, wait }
import ./visitor { Visitor, arrive }

with test_tabs

// Makes some sparks, lets their flashes fade, and saves the photograph.
fn take_photograph() -> Visitor {
  guest = arrive(width: 700, height: 400)
  guest.rub((-2, 0), (-25, 30))
  guest.drag(-8, -4)
  guest.drag(85, 5)
  guest.tab.pointer_up()
  wait(2s)
  guest.tab.click("Photograph")
  guest.look()
  guest.tab.click("Save")
  guest
}

test "the photograph can't be saved as a blank while the GPU is gone" {
  set_time_limit(10m)
  guest = take_photograph()
  guest.tab.lose_gpu()
  wait(500ms)
  expect guest.tab.is_disabled("Save")
}
