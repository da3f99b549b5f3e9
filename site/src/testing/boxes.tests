// Where things are in the page's window.
import test_tabs { BoundingBox, css }
import ./visitor { Visitor }

pub fn is_inside(box: BoundingBox, frame: BoundingBox) -> Bool {
  frame.x - 0.5 <= box.x <= frame.x + frame.width - box.width + 0.5
    and frame.y - 0.5 <= box.y <= frame.y + frame.height - box.height + 0.5
}

pub fn window_of(width: Int, height: Int) -> BoundingBox {
  BoundingBox { x: 0, y: 0, width: F64(width), height: F64(height) }
}

pub fn square_at(x: F64, y: F64, reach: F64) -> BoundingBox {
  BoundingBox { x: x - reach, y: y - reach, width: reach * 2, height: reach * 2 }
}

// The part of the window that's between two corners on the table.
pub fn box_on(guest: Visitor, from: (F64, F64), to: (F64, F64)) -> BoundingBox {
  stage = guest.tab.bounding_box(css("canvas"))
  (a, b) = (guest.pixel(from.0, from.1), guest.pixel(to.0, to.1))
  BoundingBox {
    x: stage.x + min(a.0, b.0),
    y: stage.y + min(a.1, b.1),
    width: (a.0 - b.0).abs(),
    height: (a.1 - b.1).abs(),
  }
}
