// Wash on the page, by the mouse, a finger and the keyboard.
import test_tabs { css, wait }
import /site/src/testing/colors { is_yellow }
import /site/src/testing/visitor { Visitor, arrive, is_on }

with test_tabs

type Washer = mouse | finger | keyboard

test "any hand washes the balloon off the scarf that it has rubbed, and then has Drag again" {
  set_time_limit(20m)
  washer = each(Washer.mouse, :finger, :keyboard)
  guest = arrive(width: 700, height: 400)
  tab = guest.tab
  home = guest.tag_of("rubber")
  guest.rub((-2, 0), (-22, 30))
  guest.drag(-30, 30)
  tab.pointer_up()
  wait(2s)
  [positive, negative, _, _] = guest.totals() else panic("there are four figures")
  expect positive != "0"

  tab.click("Wash")
  match washer {
    :mouse => guest.press(-30, 30)
    :finger => guest.touch(1, -30, 30)
    :keyboard => {
      tab.focus(css("canvas"))
      guest.steer(-30, 30)
      tab.press("space")
    }
  }

  wait(1s)
  expect guest.totals() == [positive, "0", negative, "0"]
  expect tab.texts(css(".tag"))
    == ["wool {positive}", "silk", "cotton", "wool", "polyester", "nylon", "rubber"]
  expect guest.tag_of("rubber") == home
  expect is_on(tab, "Drag") and guest.marks_of("Wash") == 1

  lift(guest, washer)
  expect tab.count(css(".mark")) == 0
  guest.press(-2, 0)
  guest.drag(-2, -12)
  expect guest.tag_of("rubber").y < home.y - 20
  guest.tap("Photograph")
  expect guest.strike_count() == 0
}

test "a press on bare table leaves Wash chosen, and one on a sock washes only that sock" {
  set_time_limit(10m)
  guest = arrive(width: 700, height: 400)
  tab = guest.tab
  guest.look()
  (nylon, cotton) = (guest.color(30, -18), guest.color(64, -20))
  tab.click("Spray")
  guest.press(30, -18)
  for (x, y) in [(30.0, -18.0), (30.0, -18.0), (64.0, -20.0), (64.0, -20.0)] { guest.drag(x, y) }
  tab.pointer_up()
  tags = tab.bounding_boxes(css(".tag"))

  tab.click("Wash")
  guest.press(20, -40)
  guest.drag(33, -8)
  tab.pointer_up()
  guest.look()
  expect is_on(tab, "Wash") and guest.color(30, -18).r < nylon.r * 9 / 10

  guest.press(33, -8)
  guest.drag(64, -20)
  tab.pointer_up()
  guest.look()
  expect (guest.color(30, -18).r - nylon.r).abs() <= 2 and guest.color(64, -20).r < cotton.r * 3 / 4
  expect is_on(tab, "Drag") and tab.bounding_boxes(css(".tag")) == tags
}

test "a wash takes no piece or tool from another finger, and the next finger drags" {
  set_time_limit(10m)
  guest = arrive(width: 700, height: 400)
  tab = guest.tab
  guest.rub((-2, 0), (-45, 27))
  guest.tap("Spray")
  guest.touch(1, 20, -40)
  guest.tap("Wash")
  guest.touch(2, 30, -40)
  wait(2s)
  expect is_on(tab, "Wash") and tab.count(css(".tag", showing: "rubber −")) == 1
  held = guest.tag_of("rubber")

  guest.touch(3, -35, 27)
  guest.touch(4, 64, -20)
  wait(300ms)
  expect tab.texts(css(".tag", showing: "rubber")) == ["rubber"]
  expect guest.tag_of("rubber").y == held.y
  expect ["Drag", "Spray", "Wash"].map(tool => guest.marks_of(tool)) == [2, 1, 2]
  guest.drag(-20, 0)
  expect guest.tag_of("rubber").y < held.y - 20
}

test "a wash stops the demonstration, and sends back the piece that it was holding" {
  set_time_limit(10m)
  guest = arrive(width: 700, height: 400)
  home = guest.tag_of("nylon")
  guest.tab.click("Wash")
  guest.tab.click("Demo")
  wait(3s)
  expect is_on(guest.tab, "Wash") and guest.tab.count(css(".tag", showing: "nylon +")) == 1

  hand = guest.tab.bounding_box(css(".ghost-hand"))
  table = guest.tab.bounding_box(css("canvas"))
  (left, top) = (hand.x + hand.width / 2 - table.x, hand.y + hand.height / 2 - table.y)
  guest.tab.finger_down(css("canvas"), left, top)
  wait(1s)
  expect guest.tag_of("nylon") == home and not guest.sees_ghost_hand()
}

test "a click on the scarf's yellow diamond, just beside a sock, washes the scarf" {
  set_time_limit(10m)
  guest = arrive(width: 1280, height: 800)
  tab = guest.tab
  guest.press(-44, -14)
  for y in [-2.0, 10.0, 18.0, 27.0] { guest.drag(-44, y) }
  wait(1s)
  tab.pointer_up()
  wait(3s)
  sock = css(".tag", showing: "polyester −")
  (label, place) = (tab.texts(sock), tab.bounding_box(sock))
  guest.look()
  expect is_yellow(guest.color(-52.5, 26)) and tab.count(css(".tag", showing: "wool +")) == 1

  tab.click("Wash")
  guest.press(-52.5, 26)
  wait(300ms)
  expect tab.count(css(".tag", showing: "wool +")) == 0
  expect tab.texts(sock) == label and tab.bounding_box(sock) == place
}

test "a press that closes the photograph washes nothing, and the next one does" {
  set_time_limit(10m)
  guest = arrive(width: 700, height: 400)
  tab = guest.tab
  guest.rub((-2, 0), (-22, 30))
  tab.pointer_up()
  wait(2s)
  tab.click("Wash")
  tab.click("Photograph")
  wait(300ms)
  before = guest.totals()
  guest.press(-70, 23)
  expect guest.totals() == before and before[0] != "0"
  expect is_on(tab, "Wash") and not is_on(tab, "Photograph")

  tab.pointer_up()
  guest.press(-70, 23)
  expect guest.totals()[0] == "0" and is_on(tab, "Drag")
}

// Presses the balloon in its starting place, where the keyboard's hand is too.
fn press_balloon(guest: Visitor, washer: Washer) {
  match washer {
    :mouse => guest.press(0, 0)
    :finger => guest.touch(1, 0, 0)
    :keyboard => guest.tab.press_in(css("canvas"), "space")
  }
}

fn lift(guest: Visitor, washer: Washer) {
  match washer {
    :mouse => guest.tab.pointer_up()
    :finger => guest.tab.finger_up(finger: 1)
    :keyboard => guest.tab.press("space")
  }
}

// Drag is chosen just when a press has washed a piece, so this watches for that.
test "no hand washes a piece while the table can't be seen" {
  set_time_limit(10m)
  is_photograph = each(true, false)
  guest = arrive(width: 700, height: 400)
  tab = guest.tab
  for washer in Washer.all {
    tab.click("Wash")
    if is_photograph { tab.click("Photograph") } else { tab.lose_gpu(missing_for: 1s) }
    wait(140ms)
    press_balloon(guest, washer)
    expect is_on(tab, "Wash") and not is_on(tab, "Photograph")

    // The hand is still pressed when the table comes back, and has to lift before it can wash.
    wait(if is_photograph { 140ms } else { 2200ms })
    expect is_on(tab, "Wash") and guest.marks_of("Wash") == 1
    lift(guest, washer)
    press_balloon(guest, washer)
    expect is_on(tab, "Drag")
    lift(guest, washer)
  }
}

// The balloon begins under the table's center, which is where these all land.
test "neither a right click nor a key with Ctrl or Alt presses a hand, but a plain Space washes" {
  set_time_limit(10m)
  guest = arrive(width: 700, height: 400)
  tab = guest.tab
  tab.click("Wash")
  tab.right_click(css("canvas"))
  for key in ["ctrl+space", "alt+enter"] { tab.press_in(css("canvas"), key) }
  expect tab.count(css(".ghost-hand, .mark")) == 0 and is_on(tab, "Wash")
  tab.press("space")
  expect guest.marks_of("Wash") == 1 and is_on(tab, "Drag")
}

test "an arrow closes the photograph with no press, so the next Space washes" {
  set_time_limit(10m)
  guest = arrive(width: 700, height: 400)
  tab = guest.tab
  tab.click("Wash")
  tab.click("Photograph")
  wait(140ms)
  tab.press_in(css("canvas"), "left")
  expect not guest.is_photograph_open() and tab.count(css(".mark")) == 0 and is_on(tab, "Wash")
  wait(140ms)
  tab.press("space")
  expect is_on(tab, "Drag")
}
