// What a visitor does and sees in the page's tests. Places are in centimeters from the table's
// center, and are turned into pixels here without the help of the page's own Framing.
import test_tabs { BoundingBox, BrowserTab, TestColor, css, open_blank_tab, wait }

pub data Visitor { tab: BrowserTab, width: F64, height: F64 }

// Opens the page and turns the demonstration off, before it has touched anything.
pub fn arrive(width: Int = 960, height: Int = 640) -> Visitor {
  guest = watch(width: width, height: height)
  guest.tab.click("Demo")
  guest
}

// The test's GPU is slow, so nothing is drawn until the visitor looks.
pub fn watch(width: Int = 960, height: Int = 640, prefers_less_motion: Bool = false) -> Visitor {
  tab = open_blank_tab()
  tab.add_gpu()
  tab.resize(width, height)
  tab.set_frame_rate(15)
  if prefers_less_motion { tab.set_reduced_motion(true) }
  tab.visit("/")
  wait(70ms)
  tab.set_gpu_drawing(false)
  box = tab.bounding_box(css("canvas"))
  Visitor { tab, width: box.width, height: box.height }
}

pub fn Visitor.pixel(self, x: F64, y: F64) -> (F64, F64) {
  scale = min(max(@width, @height) / 183, min(@width, @height) / 95)
  (right, down) = if @height > @width { (-y, x) } else { (x, y) }
  (@width / 2 + right * scale, @height / 2 + down * scale)
}

pub fn Visitor.look(self) {
  @tab.set_gpu_drawing(true)
  wait(135ms)
}

// The test's GPU wasn't drawing when the sparks struck, but a new one lays every track again.
pub fn Visitor.develop(self) {
  @tab.lose_gpu(missing_for: 1s)
  @look()
  wait(2200ms)
}

pub fn Visitor.color(self, x: F64, y: F64) -> TestColor {
  (left, top) = @pixel(x, y)
  @tab.color_at(css("canvas"), left, top)
}

pub fn Visitor.point(self, x: F64, y: F64) {
  @tab.set_gpu_drawing(false)
  (left, top) = @pixel(x, y)
  @tab.point_at(css("canvas"), left, top)
}

pub fn Visitor.press(self, x: F64, y: F64) {
  @point(x, y)
  @tab.pointer_down()
}

// Moves the pointer, and gives whatever it's holding the time to catch up.
pub fn Visitor.drag(self, x: F64, y: F64) {
  @point(x, y)
  wait(300ms)
}

pub fn Visitor.touch(self, finger: Int, x: F64, y: F64) {
  (left, top) = @pixel(x, y)
  @tab.finger_down(css("canvas"), left, top, finger: finger)
}

// Moves a finger, and gives whatever it's holding the time to catch up.
pub fn Visitor.stroke(self, finger: Int, x: F64, y: F64) {
  (left, top) = @pixel(x, y)
  @tab.finger_move(css("canvas"), left, top, finger: finger)
  wait(300ms)
}

// Taps a button with a finger that's not on the table.
pub fn Visitor.tap(self, button: Str) {
  @tab.finger_down(button, 10, 10, finger: 10)
  @tab.finger_up(finger: 10)
}

pub fn Visitor.hold(self, key: Str, time: Duration) {
  @tab.key_down(key)
  wait(time)
  @tab.key_up(key)
}

// Moves the keyboard's hand some centimeters across the table, by the arrows that point that way on
// the screen.
pub fn Visitor.steer(self, x: Int, y: Int) {
  @tab.set_gpu_drawing(false)
  (right, down) = if @height > @width { (-y, x) } else { (x, y) }
  @hold(if right < 0 { "left" } else { "right" }, 1s * right.abs() / 45)
  @hold(if down < 0 { "up" } else { "down" }, 1s * down.abs() / 45)
}

// Picks up whatever is at one place, and rubs it from side to side at another.
pub fn Visitor.rub(self, from: (F64, F64), on: (F64, F64)) {
  @press(from.0, from.1)
  for _ in 0..4 {
    @drag(on.0 - 10, on.1)
    @drag(on.0 + 10, on.1)
  }
}

// The colors along a level line, at every quarter of a centimeter.
pub fn Visitor.scan(self, left: Int, right: Int, y: F64) -> List<TestColor> {
  List.filled_by((right - left) * 4, step => @color(F64(left) + F64(step) / 4, y))
}

// The number of strikes that the open photograph's caption gives.
pub fn Visitor.strike_count(self) -> Int {
  caption = @tab.texts(css(".hint"))[0]
  if caption == "The film is blank. Make some sparks." { return 0 }
  count = caption.strip_prefix("A long exposure of ") else panic("the photograph should be open")
  count.cut(' ').0.to_int() else panic("the caption should give a count")
}

// The figures for positive charge, negative charge, the ground and their sum.
pub fn Visitor.totals(self) -> List<Text> { @tab.texts(css(".balance dd")) }

pub fn Visitor.tag_of(self, material: Str) -> BoundingBox {
  @tab.bounding_box(css(".tag", showing: material))
}

// How many pressed hands show a tool's mark.
pub fn Visitor.marks_of(self, tool: Str) -> Int { @tab.count(css(".mark[data-tool={tool}]")) }

pub fn Visitor.is_photograph_open(self) -> Bool { @tab.is_visible("New film") }

// The demonstration's hands are ghostly, and so is the keyboard's.
pub fn Visitor.sees_ghost_hand(self) -> Bool { @tab.is_visible(css(".ghost-hand")) }

// This takes a tab, since some tests of the buttons have no GPU, and so no Visitor.
pub fn is_on(tab: BrowserTab, button: Str) -> Bool {
  state = tab.attribute(button, "aria-pressed")
  expect state == "true" or state == "false"
  state == "true"
}
