import test_tabs { css, open_blank_tab, open_tab }
import /site/src/testing/boxes { is_inside, window_of }
import /site/src/testing/visitor { is_on }

with test_tabs

test "the placard and the buttons fit a phone, held either way" {
  (width, height) = each((360, 740), (800, 390), (667, 375))
  tab = open_tab("/")
  tab.resize(width, height)
  expect not tab.overflows_horizontally(css("header, footer"))
  expect tab.bounding_box(css("canvas")).height > F64(height) * 0.6
}

test "the demonstration is off at first for someone who prefers less motion" {
  is_reduced = each(false, true)
  tab = open_blank_tab()
  tab.set_reduced_motion(is_reduced)
  tab.visit("/")
  expect is_on(tab, "Demo") == (not is_reduced)
}

test "every button can be seen and pressed, and the whole of Wash's hint can be read" {
  set_time_limit(10m)
  (width, height) = each((1280, 800), (390, 800), (320, 568), (667, 375))
  tab = open_tab("/")
  tab.resize(width, height)
  table = tab.bounding_box(css("canvas"))
  for tool in ["Drag", "Spray", "Sew", "Wash"] {
    tab.click(tool)
    expect tab.texts(css(".segmented [aria-pressed=true]")) == [tool]
  }

  expect tab.texts(css(".hint"))
    == ["Press a piece to wash it as good as new. Its charge drains to the ground."]
  expect tab.bounding_box(css("canvas")) == table
  boxes = tab.bounding_boxes(css("canvas, .hint, footer button"))
  expect boxes.size == 10
  for index, box in boxes {
    expect is_inside(box, window_of(width, height))
    expect not boxes[..index].any(other => other.overlaps(box))
  }

  for button in ["Photograph", "Demo", "Sound", "Start over"] { tab.click(button) }
  expect tab.texts(css(".segmented [aria-pressed=true]")) == ["Drag"]
}
