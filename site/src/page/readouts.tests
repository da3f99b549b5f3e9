import test_tabs { css, wait }
import /site/src/testing/boxes { box_on, is_inside, window_of }
import /site/src/testing/visitor { Visitor, arrive }

with test_tabs

fn number_in(text: Str) -> Int {
  text.replace("−", "-").replace(",", "").to_int() else panic("{text} should be a number")
}

test "the balance, the tags, the series and the caption all tell of the same rub" {
  set_time_limit(10m)
  guest = arrive()
  expect guest.tab.texts(css(".balance dt")) == ["positive", "negative", "ground", "sum"]
  expect guest.totals() == ["0", "0", "0", "0"]
  expect guest.tab.texts(css(".series li"))
    == ["nylon", "wool", "silk", "cotton", "rubber", "polyester"]
  tag = guest.tab.bounding_box(css(".tag", text: "cotton"))
  (cuff_x, cuff_y) = guest.pixel(66.4, -38.6)
  expect tag.x < cuff_x < tag.x + tag.width
  expect tag.y < guest.tab.bounding_box(css("canvas")).y + cuff_y < tag.y + tag.height

  guest.press(-2, 0)
  guest.drag(-20, 30)
  guest.drag(-30, 30)
  [positive, negative, ground, sum] = guest.totals() else panic("four figures")
  expect number_in(positive) > 50 and number_in(negative) == -number_in(positive)
  expect (ground, sum) == ("0", "0")
  expect guest.tab.texts(css(".tag"))
    == ["wool {positive}", "silk", "cotton", "wool", "polyester", "nylon", "rubber {negative}"]
  expect guest.tab.texts(css(".series li.positive")) == ["wool"]
  expect guest.tab.texts(css(".series li.negative")) == ["rubber"]
  expect guest.tab.texts(css(".news")) == ["The balloon takes electrons from the wool scarf."]

  // Wetting the balloon lets some of its charge leak away, and the sum is still zero.
  guest.tab.pointer_up()
  guest.tab.click("Spray")
  guest.press(-30, 30)
  for _ in 0..4 { guest.drag(-30, 30) }
  figures = guest.totals().map(text => number_in(text))
  expect figures[2] < 0 and figures[3] == 0 and figures.sum() == 0
}

// Brings up the longest hint and the news of a spark.
fn fill_caption(guest: Visitor) {
  guest.rub((-2, 0), (-25, 30))
  guest.drag(-8, -4)
  wait(1500ms)
  guest.tab.pointer_up()
  guest.tab.click("Spray")
  expect guest.tab.has_text(css(".news"), "hold off only")
}

test "the news of a spark isn't cut off on a tablet" {
  set_time_limit(10m)
  guest = arrive(width: 1024, height: 768)
  fill_caption(guest)
  news = guest.tab.bounding_box(css(".news"))
  expect news.y + news.height <= 768
}

const windows = [
  (320, 568), (360, 740), (412, 915), (667, 375), (800, 390), (768, 1024), (912, 1368), (1024, 768),
  (1024, 1366), (1280, 800), (1920, 1080),
]

test "in any window, the placard, the caption and the buttons are whole and apart" {
  set_time_limit(10m)
  guest = arrive()
  fill_caption(guest)
  for (width, height) in windows {
    guest.tab.resize(width, height)
    boxes = guest.tab.bounding_boxes(css("h1, .series, .balance, canvas, .hint, .news, .controls"))
    for index, box in boxes {
      expect is_inside(box, window_of(width, height))
      expect not boxes[..index].any(other => other.overlaps(box))
    }

    // The table doesn't jump when the words change.
    table = guest.tab.bounding_box(css("canvas"))
    guest.tab.click("Drag")
    expect guest.tab.bounding_box(css("canvas")) == table
    guest.tab.click("Spray")
  }
}

// Charges the polyester sock, whose tag is the widest, and picks it up by the cuff.
fn hold_widest_tag(guest: Visitor) {
  guest.rub((-2, 0), (-35, -12))
  guest.tab.pointer_up()
  guest.press(-40, -34)
}

test "a tag's figure isn't cut short at the end of the table" {
  set_time_limit(10m)
  guest = arrive()
  hold_widest_tag(guest)
  guest.drag(90, -40)
  wait(1s)
  tag = guest.tag_of("polyester −")
  expect tag.x + tag.width <= 960
}

test "every tag is whole, whichever corner its piece is taken to" {
  set_time_limit(10m)
  (width, height) = each((360, 900), (667, 375))
  guest = arrive(width: width, height: height)
  hold_widest_tag(guest)
  for (x, y) in [(-90.0, -46.0), (-90.0, 46.0), (90.0, 46.0), (90.0, -46.0)] {
    guest.drag(x, y)
    wait(600ms)
    table = guest.tab.bounding_box(css("canvas"))
    for tag in guest.tab.bounding_boxes(css(".tag")) { expect is_inside(tag, table) }
  }
}

test "a volley shows through the balloon's tag, and is in the news but not under the photograph" {
  set_time_limit(10m)
  guest = arrive(width: 700, height: 400)
  tab = guest.tab
  guest.rub((-2, 0), (-22, 30))
  expect tab.count(css(".sheer")) == 0 and tab.texts(css(".series li.positive")) == ["wool"]
  tab.tap("Photograph")
  expect tab.count(css(".news, .series li.positive, .series li.negative")) == 0

  tab.pointer_up()
  tab.tap("Photograph")
  guest.press(-12, 30)
  guest.drag(-2, -2)
  wait(500ms)
  expect tab.has_text(css(".news"), "leaps") and tab.has_text(css(".tag.sheer"), "rubber")
  expect not tab.has_text(css(".tag.sheer"), "cotton")
  tab.tap("Photograph")
  expect guest.strike_count() > 0 and tab.count(css(".news")) == 0
}

test "the ball is labeled, the hint is whole, and the film's buttons are inside its frame" {
  set_time_limit(10m)
  start = arrive()
  tab = start.tab
  expect tab.texts(css(".ball-label")) == ["ground"]
  expect tab.texts(css(".hint"))
    == ["Rub one piece on another, then pull them right apart. Several hands can play."]
  for (width, height) in windows[..] + [(390, 800)] {
    tab.resize(width, height)
    wait(135ms)
    stage = tab.bounding_box(css("canvas"))
    guest = Visitor { tab, width: stage.width, height: stage.height }
    (label, hint) = (tab.bounding_box(css(".ball-label")), tab.bounding_box(css(".hint")))
    expect is_inside(label, stage) and label.overlaps(box_on(guest, (-4, -39), (8, -27)))
    expect not label.overlaps(box_on(guest, (-1.6, -36.6), (5.6, -29.4)))
    expect is_inside(hint, window_of(width, height))
    expect not tab.bounding_boxes(css("canvas, .controls")).any(other => other.overlaps(hint))

    tab.click("Photograph")
    for button in ["Save", "New film"] {
      expect is_inside(tab.bounding_box(button), box_on(guest, (-89, -45), (89, 45)))
    }

    tab.click("Photograph")
  }
}
