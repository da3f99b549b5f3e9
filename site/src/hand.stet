// The hand that plays with the laundry, and what it's holding.
import shading { Vec2 }

pub table Tool | title: Str | hint: Str {
  fingers      | "Drag"     | "Rub one piece on another, then peel them slowly apart."
  spray        | "Spray"    | "Hold to mist the cloth. Charge creeps through damp patches, and leaks to the ground."
  needle       | "Sew"      | "Draw on a sock or a scarf to sew metal thread. Charge races along it."
}

pub data Hand { at: Vec2 = Vec2.zero(), is_pressed: Bool = false, tool: Tool = :fingers }

pub fn Hand.is_using(self, tool: Tool) -> Bool { @is_pressed and @tool == tool }
