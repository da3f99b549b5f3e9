import test_tabs { css, open_tab, wait }
import /site/src/testing/boxes { box_on, is_inside, window_of }
import /site/src/testing/visitor { arrive, is_on }

with test_tabs

test "the placard and the buttons fit a phone, held either way" {
  (width, height) = each((360, 740), (800, 390), (667, 375))
  tab = open_tab("/")
  tab.resize(width, height)
  expect not tab.overflows_horizontally(css("header, footer"))
  expect tab.bounding_box(css("canvas")).height > F64(height) * 0.6
}

test "every button can be seen and pressed, and the whole of Wash's hint can be read" {
  set_time_limit(10m)
  (width, height) = each((1280, 800), (390, 800), (320, 568), (667, 375))
  tab = open_tab("/")
  tab.resize(width, height)
  table = tab.bounding_box(css("canvas"))
  for tool in ["Drag", "Spray", "Sew", "Wash"] {
    tab.click(tool)
    expect tab.texts(css(".segmented [aria-pressed=true]")) == [tool]
  }

  expect tab.texts(css(".hint"))
    == ["Press a piece to wash it as good as new. Its charge drains to the ground."]
  expect tab.bounding_box(css("canvas")) == table
  boxes = tab.bounding_boxes(css("canvas, .hint, footer button"))
  expect boxes.size == 10
  for index, box in boxes {
    expect is_inside(box, window_of(width, height))
    expect not boxes[..index].any(other => other.overlaps(box))
  }

  for button in ["Photograph", "Demo", "Sound", "Start over"] { tab.click(button) }
  expect tab.texts(css(".segmented [aria-pressed=true]")) == ["Drag"]
}

test "a lone tap works a button just once, and a finger that slides off it doesn't" {
  tab = open_tab("/")
  tab.tap("Demo")
  expect not is_on(tab, "Demo")
  tab.finger_down("Demo", 10, 10)
  tab.finger_move("Demo", 10, -80)
  tab.finger_up()
  expect not is_on(tab, "Demo")
}

test "a finger works every button while another is on the table" {
  set_time_limit(10m)
  guest = arrive(width: 700, height: 400)
  guest.touch(1, 20, -40)
  for button in ["Spray", "Sew", "Wash", "Drag", "Sound", "Demo", "Photograph"] {
    guest.tap(button)
    expect is_on(guest.tab, button)
  }

  guest.look()
  guest.tap("Save")
  guest.tap("New film")
  expect guest.tab.downloads().size == 1

  // It can't work one that's disabled.
  guest.tab.lose_gpu()
  wait(500ms)
  guest.tap(css(".film"))  // Its corner is Save's.
  expect guest.tab.is_disabled("Save") and guest.tab.downloads().size == 1
  guest.tap("Start over")
  expect not is_on(guest.tab, "Photograph")
}

test "the spray goes on when another tool is chosen in the middle of a press" {
  set_time_limit(10m)
  guest = arrive(width: 700, height: 400)
  guest.rub((-2, 0), (-25, 30))
  guest.tab.pointer_up()
  guest.tab.click("Spray")
  guest.press(-15, 30)
  guest.tab.press_in("Drag", "enter")
  wait(2s)
  expect guest.totals()[2] != "0"
}

// This tries the page's claims about the hands.
test "any button can be pressed while any tool is in use" {
  set_time_limit(10m)
  guest = arrive(width: 700, height: 400)
  for held in ["Drag", "Spray", "Sew", "Wash"] {
    for button in [
      "Drag", "Spray", "Sew", "Wash", "Photograph", "Demo", "Demo", "Sound", "Start over",
    ] {
      guest.tab.click(held)
      guest.press(-2, 0)
      guest.tab.press_in(button, "enter")
      guest.drag(-4, 0)
      guest.tab.pointer_up()
      expect is_on(guest.tab, "Photograph") == (button == "Photograph")
    }
  }
}

test "Photograph, Demo and Start over end every press, and those hands then do nothing" {
  set_time_limit(10m)
  button = each("Photograph", "Demo", "Start over")
  guest = arrive(width: 700, height: 400)
  tab = guest.tab
  tab.press_in(css("canvas"), "space")
  guest.press(33, -8)
  guest.touch(1, -76, -24)
  guest.touch(2, 64, -20)
  wait(500ms)
  tags = tab.bounding_boxes(css(".tag"))
  guest.tap(button)
  guest.stroke(1, -40, -20)
  guest.stroke(2, 60, 27)
  guest.drag(-44, 27)
  tab.finger_up(finger: 2)
  expect is_on(guest.tab, "Photograph") == (button == "Photograph")

  // A new press closes the photograph, and the arrows now move an empty hand.
  guest.touch(2, 20, -40)
  tab.key_down("up")
  guest.stroke(1, -2, 0)
  expect tab.count(css(".tag")) == 7
  for index, tag in tab.bounding_boxes(css(".tag")) {
    expect (tag.x - tags[index].x).abs() < 6 and (tag.y - tags[index].y).abs() < 6
  }
}

test "Start over chooses Drag and centers the keyboard's hand, but leaves Sound and Demo alone" {
  set_time_limit(10m)
  guest = arrive(width: 700, height: 400)
  tab = guest.tab
  for button in ["Sound", "Sew"] { tab.click(button) }
  tab.focus(css("canvas"))
  guest.hold("right", 800ms)
  center = box_on(guest, (-1, -1), (1, 1))
  expect not tab.bounding_box(css(".ghost-hand")).overlaps(center)

  tab.click("Start over")
  expect is_on(tab, "Drag") and is_on(tab, "Sound") and not is_on(tab, "Demo")
  tab.press("space")
  expect guest.marks_of("Drag") == 1 and tab.bounding_box(css(".ghost-hand")).overlaps(center)
}
