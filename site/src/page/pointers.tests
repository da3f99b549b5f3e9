// Fingers, the mouse and the keyboard on the page at once.
import test_tabs { css, wait }
import /site/src/testing/boxes { is_inside, square_at }
import /site/src/testing/colors { is_yellow }
import /site/src/testing/visitor { arrive }

with test_tabs

test "a second finger doesn't take the piece from the first" {
  set_time_limit(10m)
  guest = arrive()
  (start, goal, elsewhere) = (guest.pixel(-2, 0), guest.pixel(-12, -22), guest.pixel(18, 8))
  guest.tab.finger_down(css("canvas"), start.0, start.1)
  guest.tab.finger_down(css("canvas"), elsewhere.0, elsewhere.1, finger: 2)
  guest.tab.finger_up(finger: 2)
  guest.tab.finger_move(css("canvas"), goal.0, goal.1)
  wait(500ms)
  guest.look()
  expect is_yellow(guest.color(-12, -22))
}

test "a finger rubs while nine rest on the table, and a canceled touch lets go" {
  set_time_limit(10m)
  guest = arrive(width: 700, height: 400)
  for finger in 1..=9 { guest.touch(finger, 14 + F64(finger) * 6, -42) }
  guest.touch(10, -2, 0)
  guest.stroke(10, -14, 30)
  guest.tab.finger_up(finger: 1)
  guest.stroke(10, -30, 30)
  expect guest.tab.texts(css(".news")) == ["The balloon takes electrons from the wool scarf."]

  // The demonstration would wait for any finger that was still down.
  guest.tab.cancel_touch()
  guest.tab.click("Demo")
  expect guest.sees_ghost_hand()
}

test "one finger goes on carrying a sock while another sprays it" {
  set_time_limit(10m)
  guest = arrive(width: 700, height: 400)
  guest.look()
  dry = guest.color(64, -20)
  guest.tab.set_gpu_drawing(false)
  guest.touch(1, 64, -30)
  guest.tap("Spray")
  guest.touch(2, 64, -20)
  wait(600ms)
  guest.tab.finger_up(finger: 2)
  guest.look()
  expect guest.color(64, -20).r < dry.r * 3 / 4 and guest.color(63, -31).r > dry.r * 3 / 4

  guest.tab.set_gpu_drawing(false)
  before = guest.tag_of("cotton")
  guest.stroke(1, 78, -30)
  expect guest.tag_of("cotton").x > before.x + 20
}

test "the keyboard and the mouse each move their own piece, and keep it when the other lets go" {
  set_time_limit(10m)
  guest = arrive(width: 700, height: 400)
  tab = guest.tab
  tab.press_in(css("canvas"), "space")
  guest.press(33, -8)
  (balloon, sock) = (guest.tag_of("rubber"), guest.tag_of("nylon"))
  tab.key_down("up")
  guest.drag(33, 2)
  tab.key_up("up")
  expect guest.tag_of("rubber").y < balloon.y - 20 and guest.tag_of("nylon").y > sock.y + 20

  // Nor does choosing a tool, by mouse or by finger, take the keyboard's piece.
  tab.pointer_up()
  tab.click("Sew")
  tab.tap("Drag")
  tab.click(css("h1"))
  raised = guest.tag_of("rubber")
  tab.key_down("down")
  wait(300ms)
  tab.key_up("down")
  expect guest.tag_of("rubber").y > raised.y + 20

  guest.press(33, 2)
  tab.press("space")
  lowered = guest.tag_of("nylon")
  guest.drag(33, -12)
  expect guest.tag_of("nylon").y < lowered.y - 20
}

test "each pressed hand shows the mark of its own tool, whole and clear of the fingertip" {
  set_time_limit(10m)
  (width, height) = each((700, 400), (390, 800))
  guest = arrive(width: width, height: height)
  table = guest.tab.bounding_box(css("canvas"))
  places = [(-76.0, -24.0), (-89.0, -45.0), (89.0, 45.0)]
  for index, tool in ["Drag", "Spray", "Sew"] {
    guest.tap(tool)
    guest.touch(index + 1, places[index].0, places[index].1)
  }

  for index, tool in ["Drag", "Spray", "Sew"] {
    mark = guest.tab.bounding_box(css(".mark[data-tool={tool}]"))
    (x, y) = guest.pixel(places[index].0, places[index].1)
    expect mark.overlaps(square_at(table.x + x, table.y + y, 40))
    expect not mark.overlaps(square_at(table.x + x, table.y + y, 30))
    expect is_inside(mark, table)
  }

  guest.press(0, -20)
  guest.tab.press_in(css("canvas"), "space")
  guest.tab.finger_up(finger: 2)
  expect ["Drag", "Spray", "Sew"].map(tool => guest.marks_of(tool)) == [1, 0, 3]
}
