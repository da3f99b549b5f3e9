import test_tabs { css, open_blank_tab, open_tab }

with test_tabs

test "the placard and the buttons fit a phone, held either way" {
  (width, height) = each((360, 740), (800, 390), (667, 375))
  tab = open_tab("/")
  tab.resize(width, height)
  expect not tab.overflows_horizontally(css("header, footer"))
  expect tab.bounding_box(css("canvas")).height > F64(height) * 0.6
}

test "the demonstration is off at first for someone who prefers less motion" {
  is_reduced = each(false, true)
  tab = open_blank_tab()
  tab.set_reduced_motion(is_reduced)
  tab.visit("/")
  expect tab.attribute("Demo", "aria-pressed") == "{not is_reduced}"
}
