// Fingers, the mouse and the keyboard on the page at once.
import test_tabs { becomes_true, css, open_tab, wait }
import /site/src/testing/boxes { is_inside, square_at }
import /site/src/testing/visitor { arrive, is_on, watch }

with test_tabs

test "a lone tap works a button just once, and a finger that slides off it doesn't" {
  tab = open_tab("/")
  tab.tap("Demo")
  expect not is_on(tab, "Demo")
  tab.finger_down("Demo", 10, 10)
  tab.finger_move("Demo", 10, -80)
  tab.finger_up()
  expect not is_on(tab, "Demo")
}

test "a finger rubs while nine rest on the table, and a canceled touch lets go" {
  set_time_limit(10m)
  guest = arrive(width: 700, height: 400)
  for finger in 1..=9 { guest.touch(finger, 14 + F64(finger) * 6, -42) }
  guest.touch(10, -2, 0)
  guest.stroke(10, -14, 30)
  guest.tab.finger_up(finger: 1)
  guest.stroke(10, -30, 30)
  expect guest.tab.texts(css(".news")) == ["The balloon takes electrons from the wool scarf."]

  // The demonstration would wait for any finger that was still down.
  guest.tab.cancel_touch()
  guest.tab.click("Demo")
  expect guest.sees_ghost_hand()
}

test "a finger works every button while another is on the table" {
  set_time_limit(10m)
  guest = arrive(width: 700, height: 400)
  guest.touch(1, 20, -40)
  for button in ["Spray", "Sew", "Wash", "Drag", "Sound", "Demo", "Photograph"] {
    guest.tap(button)
    expect is_on(guest.tab, button)
  }

  guest.look()
  guest.tap("Save")
  guest.tap("New film")
  expect guest.tab.downloads().size == 1

  // It can't work one that's disabled.
  guest.tab.lose_gpu()
  wait(500ms)
  guest.tap(css(".film"))  // Its corner is Save's.
  expect guest.tab.is_disabled("Save") and guest.tab.downloads().size == 1
  guest.tap("Start over")
  expect not is_on(guest.tab, "Photograph")
}

test "one finger goes on carrying a sock while another sprays it" {
  set_time_limit(10m)
  guest = arrive(width: 700, height: 400)
  guest.look()
  dry = guest.color(64, -20)
  guest.tab.set_gpu_drawing(false)
  guest.touch(1, 64, -30)
  guest.tap("Spray")
  guest.touch(2, 64, -20)
  wait(600ms)
  guest.tab.finger_up(finger: 2)
  guest.look()
  expect guest.color(64, -20).r < dry.r * 3 / 4 and guest.color(63, -31).r > dry.r * 3 / 4

  guest.tab.set_gpu_drawing(false)
  before = guest.tag_of("cotton")
  guest.stroke(1, 78, -30)
  expect guest.tag_of("cotton").x > before.x + 20
}

test "the keyboard and the mouse each move their own piece, and keep it when the other lets go" {
  set_time_limit(10m)
  guest = arrive(width: 700, height: 400)
  tab = guest.tab
  tab.press_in(css("canvas"), "space")
  guest.press(33, -8)
  (balloon, sock) = (guest.tag_of("rubber"), guest.tag_of("nylon"))
  tab.key_down("up")
  guest.drag(33, 2)
  tab.key_up("up")
  expect guest.tag_of("rubber").y < balloon.y - 20 and guest.tag_of("nylon").y > sock.y + 20

  // Nor does choosing a tool, by mouse or by finger, take the keyboard's piece.
  tab.pointer_up()
  tab.click("Sew")
  tab.tap("Drag")
  tab.click(css("h1"))
  raised = guest.tag_of("rubber")
  tab.key_down("down")
  wait(300ms)
  tab.key_up("down")
  expect guest.tag_of("rubber").y > raised.y + 20

  guest.press(33, 2)
  tab.press("space")
  lowered = guest.tag_of("nylon")
  guest.drag(33, -12)
  expect guest.tag_of("nylon").y < lowered.y - 20
}

test "Photograph, Demo and Start over end every press, and those hands then do nothing" {
  set_time_limit(10m)
  button = each("Photograph", "Demo", "Start over")
  guest = arrive(width: 700, height: 400)
  tab = guest.tab
  tab.press_in(css("canvas"), "space")
  guest.press(33, -8)
  guest.touch(1, -76, -24)
  guest.touch(2, 64, -20)
  wait(500ms)
  tags = tab.bounding_boxes(css(".tag"))
  guest.tap(button)
  guest.stroke(1, -40, -20)
  guest.stroke(2, 60, 27)
  guest.drag(-44, 27)
  tab.finger_up(finger: 2)
  expect is_on(guest.tab, "Photograph") == (button == "Photograph")

  // A new press closes the photograph, and the arrows now move an empty hand.
  guest.touch(2, 20, -40)
  tab.key_down("up")
  guest.stroke(1, -2, 0)
  expect tab.count(css(".tag")) == 7
  for index, tag in tab.bounding_boxes(css(".tag")) {
    expect (tag.x - tags[index].x).abs() < 6 and (tag.y - tags[index].y).abs() < 6
  }
}

test "each pressed hand shows the mark of its own tool, whole and clear of the fingertip" {
  set_time_limit(10m)
  (width, height) = each((700, 400), (390, 800))
  guest = arrive(width: width, height: height)
  table = guest.tab.bounding_box(css("canvas"))
  places = [(-76.0, -24.0), (-89.0, -45.0), (89.0, 45.0)]
  for index, tool in ["Drag", "Spray", "Sew"] {
    guest.tap(tool)
    guest.touch(index + 1, places[index].0, places[index].1)
  }

  for index, tool in ["Drag", "Spray", "Sew"] {
    mark = guest.tab.bounding_box(css(".mark[data-tool={tool}]"))
    (x, y) = guest.pixel(places[index].0, places[index].1)
    expect mark.overlaps(square_at(table.x + x, table.y + y, 40))
    expect not mark.overlaps(square_at(table.x + x, table.y + y, 30))
    expect is_inside(mark, table)
  }

  guest.press(0, -20)
  guest.tab.press_in(css("canvas"), "space")
  guest.tab.finger_up(finger: 2)
  expect ["Drag", "Spray", "Sew"].map(tool => guest.marks_of(tool)) == [1, 0, 3]
}

test "two ghostly hands give way to a press, and wait until half a minute after the last finger" {
  set_time_limit(20m)
  guest = watch(width: 700, height: 400)
  (tab, ghosts) = (guest.tab, css(".ghost-hand"))
  expect becomes_true(1m, () => tab.count(ghosts) == 2)
  wait(2s)
  guest.touch(1, 20, -40)
  expect tab.count(ghosts) == 0
  guest.touch(2, 30, -40)
  tab.finger_up(finger: 1)
  wait(1m)
  expect tab.count(ghosts) == 0
  tab.finger_up(finger: 2)
  wait(25s)
  expect tab.count(ghosts) == 0
  wait(10s)
  expect tab.count(ghosts) > 0
}

test "turning Demo on waits for a finger that's down, though it has ended that finger's press" {
  set_time_limit(10m)
  guest = arrive(width: 700, height: 400)
  guest.touch(1, -2, 0)
  guest.tap("Demo")
  wait(35s)
  expect guest.tab.count(css(".ghost-hand, .mark")) == 0
  guest.tab.finger_up(finger: 1)
  wait(29s)
  expect guest.tab.count(css(".ghost-hand")) == 0
  wait(2s)
  expect guest.tab.count(css(".ghost-hand")) == 1
}
