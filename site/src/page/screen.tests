// The canvas and its GPU.
import test_tabs { css, open_tab, wait }
import /site/src/testing/colors { is_yellow }
import /site/src/testing/visitor { Visitor, arrive }

with test_tabs

test "a browser with no GPU is told so" {
  expect open_tab("/").is_visible("This exhibit needs a browser with WebGPU.")
}

// Makes the canvas about square, and drags the balloon 14 centimeters up the screen from the middle
// and back. The table may be turned either way.
fn does_balloon_follow(guest: Visitor, extra_height: Int, pixel_ratio: F64) -> Bool {
  (tab, table) = (guest.tab, css("canvas"))
  margins = (700 - guest.height).to_int_clamped(0, 700)
  tab.resize(450, 450 + margins + extra_height, pixel_ratio: pixel_ratio)
  wait(200ms)
  tab.point_at(table, 225, 225)
  tab.pointer_down()
  tab.point_at(table, 225, 190)
  wait(300ms)
  guest.look()
  color = tab.color_at(table, 225, 190)

  tab.set_gpu_drawing(false)
  tab.point_at(table, 225, 225)
  wait(300ms)
  tab.pointer_up()
  is_yellow(color)
}

test "a piece goes with the pointer when the canvas is a shade taller than it's wide" {
  set_time_limit(10m)
  expect does_balloon_follow(arrive(width: 450, height: 700), 1, 1.0)
}

test "the pointer and the picture agree at each size around the table's turn, at any zoom" {
  set_time_limit(10m)
  guest = arrive(width: 450, height: 700)
  for pixel_ratio in [0.33, 0.5, 1.25] {
    for extra_height in -1..=2 { expect does_balloon_follow(guest, extra_height, pixel_ratio) }
  }
}
