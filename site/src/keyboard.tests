import test_tabs { css, wait }
import ./visitor { Visitor, watch }

with test_tabs

fn hold(guest: Visitor, key: Str, time: Duration) {
  guest.tab.key_down(key)
  wait(time)
  guest.tab.key_up(key)
}

test "a visitor with only a keyboard can rub the balloon on a scarf, and peel off sparks" {
  set_time_limit(10m)
  guest = watch(width: 700, height: 400)
  guest.tab.press("tab")
  guest.tab.press("space")
  hold(guest, "down", 550ms)
  for key in ["left", "right", "left", "right", "left"] { hold(guest, key, 1s) }
  expect guest.tab.texts(css(".news")) == ["The balloon takes electrons from the wool scarf."]
  hold(guest, "up", 700ms)
  guest.tab.press_in("Photograph", "enter")
  expect guest.tab.has_text(css(".hint"), "A long exposure of")
}
