import test_tabs { wait }
import /site/src/testing/visitor { Visitor, arrive }

type SilentSpeaker {}

SilentSpeaker is Speaker {
  fn play(self, _branches: Int) {}
}

// Makes a volley, lays the pieces together so that no more fly, and returns the strikes so far.
fn strike_and_count(guest: Visitor, balloon: (F64, F64)) -> Int {
  guest.rub(balloon, (-25, 30))
  guest.drag(-8, -4)
  wait(500ms)
  guest.drag(-30, 30)
  guest.tab.pointer_up()
  wait(1s)
  guest.tab.click("Photograph")
  count = guest.strike_count()
  guest.tab.click("Photograph")
  count
}

test "each strike starts one sound while Sound is on, and none before or after"
    with test_tabs, Speaker = SilentSpeaker {} {
  set_time_limit(10m)
  guest = arrive(width: 700, height: 400)
  before = strike_and_count(guest, (-2, 0))
  expect before > 0 and Speaker.play.calls.size == 0

  guest.tab.click("Sound")
  during = strike_and_count(guest, (-30, 30))
  expect during > before and Speaker.play.calls.size == during - before

  guest.tab.click("Sound")
  after = strike_and_count(guest, (-30, 30))
  expect after > during and Speaker.play.calls.size == during - before
}
