// When the demonstration plays on the page, and when it gives way.
import test_tabs { becomes_true, css, open_blank_tab, wait }
import /site/src/testing/visitor { arrive, is_on, watch }

with test_tabs

test "the demonstration plays by itself until the table is pressed" {
  set_time_limit(10m)
  guest = watch()
  guest.point(-15, -30)
  wait(3s)
  expect guest.sees_ghost_hand()
  expect guest.tab.texts(css(".series li.negative")) == ["rubber"]
  guest.tab.pointer_down()
  expect not guest.sees_ghost_hand()
}

test "a right click on the table doesn't stop the demonstration" {
  set_time_limit(10m)
  guest = watch(width: 700, height: 400)
  wait(1s)
  guest.tab.right_click(css("canvas"))
  wait(140ms)
  expect guest.sees_ghost_hand() and guest.tab.count(css(".mark")) == 0
}

test "the demonstration is off at first for someone who prefers less motion" {
  is_reduced = each(false, true)
  tab = open_blank_tab()
  tab.set_reduced_motion(is_reduced)
  tab.visit("/")
  expect is_on(tab, "Demo") == (not is_reduced)
}

test "two ghostly hands give way to a press, and wait until half a minute after the last finger" {
  set_time_limit(20m)
  guest = watch(width: 700, height: 400)
  (tab, ghosts) = (guest.tab, css(".ghost-hand"))
  expect becomes_true(1m, () => tab.count(ghosts) == 2)
  wait(2s)
  guest.touch(1, 20, -40)
  expect tab.count(ghosts) == 0
  guest.touch(2, 30, -40)
  tab.finger_up(finger: 1)
  wait(1m)
  expect tab.count(ghosts) == 0
  tab.finger_up(finger: 2)
  wait(25s)
  expect tab.count(ghosts) == 0
  wait(10s)
  expect tab.count(ghosts) > 0
}

test "turning Demo on waits for a finger that's down, though it has ended that finger's press" {
  set_time_limit(10m)
  guest = arrive(width: 700, height: 400)
  guest.touch(1, -2, 0)
  guest.tap("Demo")
  wait(35s)
  expect guest.tab.count(css(".ghost-hand, .mark")) == 0
  guest.tab.finger_up(finger: 1)
  wait(29s)
  expect guest.tab.count(css(".ghost-hand")) == 0
  wait(2s)
  expect guest.tab.count(css(".ghost-hand")) == 1
}

test "the demonstration comes back half a minute after the last key" {
  set_time_limit(10m)
  guest = watch(width: 700, height: 400)
  guest.tab.press_in(css("canvas"), "space")
  wait(29s)
  expect guest.totals()[0] == "0"
  wait(4s)
  expect guest.tab.texts(css(".series li.positive")) == ["nylon"]
}

test "Photograph stops the demonstration, and someone who has only watched opens a blank film" {
  set_time_limit(10m)
  guest = watch(width: 700, height: 400)
  expect becomes_true(8s, () => guest.tab.texts(css(".news")).any(news => news.contains("leaps")))
  guest.tab.click("Photograph")
  expect guest.strike_count() == 0 and is_on(guest.tab, "Demo")
  guest.tab.click("Photograph")
  wait(1s)
  expect not guest.sees_ghost_hand()
}

test "the demonstration closes a photograph that has been left for two minutes" {
  set_time_limit(20m)
  guest = watch(width: 700, height: 400)
  guest.tab.click("Photograph")
  wait(115s)
  expect guest.is_photograph_open()
  wait(10s)
  expect guest.sees_ghost_hand() and not guest.is_photograph_open()
}

type Input = key | pointer | button

test "any input, even away from the table, starts the photograph's two minutes again" {
  set_time_limit(20m)
  guest = watch(width: 700, height: 400)
  guest.tab.click("Photograph")
  wait(6s)
  match each(Input.key, :pointer, :button) {
    :key => guest.tab.press("tab")
    :pointer => guest.tab.point_at(css("h1"), 5, 5)
    :button => guest.tab.click("New film")
  }

  wait(117s)
  expect guest.is_photograph_open()
}

test "with Demo off the photograph stays open, and turning it on closes the photograph at once" {
  set_time_limit(20m)
  guest = arrive(width: 700, height: 400)
  guest.tab.click("Photograph")
  wait(5m)
  expect guest.is_photograph_open()
  guest.tab.click("Demo")
  expect guest.sees_ghost_hand() and not guest.is_photograph_open()
  wait(1s)
  expect guest.sees_ghost_hand()
}

test "once the photograph is closed, the wait is half a minute again" {
  set_time_limit(10m)
  guest = watch(width: 700, height: 400)
  guest.tab.click("Photograph")
  wait(35s)
  guest.tab.click("Photograph")
  wait(29s)
  expect not guest.sees_ghost_hand()
  wait(2s)
  expect guest.sees_ghost_hand()
}
