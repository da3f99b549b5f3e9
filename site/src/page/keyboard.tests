import test_tabs { css, wait }
import /site/src/hand { Tool }
import /site/src/testing/visitor { Visitor, arrive, watch }

with test_tabs

test "a visitor with only a keyboard can rub the balloon on a scarf, and peel off sparks" {
  set_time_limit(10m)
  guest = watch(width: 700, height: 400)
  guest.tab.press("tab")
  guest.tab.press("space")
  guest.hold("down", 550ms)
  for key in ["left", "right", "left", "right", "left"] { guest.hold(key, 1s) }
  expect guest.tab.texts(css(".news")) == ["The balloon takes electrons from the wool scarf."]
  guest.hold("up", 700ms)
  guest.tab.press_in("Photograph", "enter")
  expect guest.tab.has_text(css(".hint"), "A long exposure of")
}

test "every tool works from the keyboard, whichever way the table is turned" {
  set_time_limit(20m)
  (width, height) = each((960, 640), (480, 1060))
  guest = arrive(width: width, height: height)
  guest.look()
  dry = guest.color(33, -18)
  guest.tab.focus(css("canvas"))
  guest.steer(30, -15)

  // Each one is drawn along the leg of the nylon sock, and off its cuff. The wash undoes the first
  // two, and the sock is dragged last.
  for tool in [Tool.sew, :spray, :wash, :drag] {
    guest.tab.press_in(tool.title, "enter")
    guest.tab.press_in(css("canvas"), "enter")
    guest.steer(0, -21)
    guest.tab.press("enter")
    guest.steer(0, 21)
    guest.look()
    expect match tool {
      :sew => guest.scan(26, 34, -18).any(color => color.b > 125)
      :spray => guest.color(33, -18).r < dry.r * 9 / 10
      :wash => guest.color(33, -18).r >= dry.r - 2
        and not guest.scan(26, 34, -18).any(color => color.b > 125)
      :drag => guest.scan(44, 48, 0).all(color => color.r < 45)
    }
  }
}

test "the keyboard keeps its piece from a passing pointer, and drops it when the focus leaves" {
  set_time_limit(10m)
  guest = arrive(width: 700, height: 400)
  tab = guest.tab
  start = guest.tag_of("rubber")
  expect not tab.is_visible(css("#keys, .ghost-hand"))
  tab.press_in(css("canvas"), "space")
  guest.point(60, 0)
  guest.hold("up", 400ms)
  wait(2s)
  held = guest.tag_of("rubber")
  expect held.y < start.y - 20 and tab.is_visible(css("#keys")) and guest.sees_ghost_hand()

  tab.key_down("left")
  tab.press("tab")
  wait(1s)
  expect (guest.tag_of("rubber").x - held.x).abs() < 1 and not guest.sees_ghost_hand()
}

test "after the mouse clicks Photograph and Start over, the keys still play and the film is kept" {
  set_time_limit(10m)
  guest = arrive(width: 700, height: 400)
  (tab, hand) = (guest.tab, css(".ghost-hand"))
  tab.press_in(css("canvas"), "space")
  guest.hold("up", 200ms)
  tab.click("Photograph")
  tab.click("Start over")

  guest.touch(1, -2, 0)
  for stroke in 0..8 {
    guest.stroke(1, if stroke % 2 == 0 { -30 } else { -14 }, 30)
  }

  guest.stroke(1, -2, -2)
  tab.finger_up()
  wait(5s)
  tab.click("Photograph")
  strikes = guest.strike_count()
  tab.click("Photograph")

  guest.hold("up", 400ms)
  expect tab.is_visible(hand)
  raised = tab.bounding_box(hand)
  guest.hold("up", 400ms)
  expect tab.bounding_box(hand).y < raised.y - 20
  tab.press("space")
  expect tab.count(css(".mark")) == 1
  tab.click("Photograph")
  expect strikes > 0 and guest.strike_count() == strikes

  for _ in 0..12 {
    if not tab.is_focused(css("[aria-label='Start over']")) { tab.press("tab") }
  }

  tab.press("space")
  expect guest.totals() == ["0", "0", "0", "0"]
  tab.click("Photograph")
  expect guest.strike_count() == 0
}

// What the table is like just before someone else's press.
type Setting = no_key_yet | key_pressed | photograph | photograph_without_gpu

fn set_up(guest: Visitor, setting: Setting) {
  tab = guest.tab
  tab.press_in("Drag", "enter")
  if setting is :photograph | :photograph_without_gpu {
    tab.press_in("Photograph", "enter")
    wait(140ms)
    expect tab.is_disabled("Save") == (setting == :photograph_without_gpu)
  }

  tab.focus(css("canvas"))
  if setting == :key_pressed { tab.press("space") }
}

test "no click or tap on any part of the page takes the focus from the table" {
  set_time_limit(10m)
  setting = each(Setting.no_key_yet, :key_pressed, :photograph, :photograph_without_gpu)
  guest = arrive(width: 700, height: 400)
  (tab, page) = (guest.tab, css("main"))
  if setting == :photograph_without_gpu { tab.lose_gpu(missing_for: 1h) }
  set_up(guest, setting)
  parts = tab.bounding_boxes(css("button, canvas, header > *, .hint, footer"))
  expect parts.size >= 14
  for part in parts {
    (x, y) = (part.x + part.width / 2, part.y + part.height / 2)
    set_up(guest, setting)
    tab.point_at(page, x, y)
    tab.pointer_down()
    tab.pointer_up()
    expect tab.is_focused(css("canvas"))

    set_up(guest, setting)
    tab.finger_down(page, x, y)
    tab.finger_up()
    expect tab.is_focused(css("canvas"))
  }

  tab.press("tab")
  expect not tab.is_focused(css("canvas"))
}
