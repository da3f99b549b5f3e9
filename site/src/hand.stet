// The hands that play with the laundry, and their tools.
import shading { Vec2 }

pub table Tool | title: Str | hint: Str {
  drag         | "Drag"     | "Rub one piece on another, then pull them right apart. Several hands can play."
  spray        | "Spray"    | "Hold to mist the cloth. Charge creeps through damp patches, and leaks to the ground."
  sew          | "Sew"      | "Draw on a sock or a scarf to sew metal thread. Charge races along it."
  wash         | "Wash"     | "Press a piece to wash it as good as new. Its charge drains to the ground."
}

// A finger has the browser's number for it, and the demonstration numbers its own hands.
pub type HandId = mouse | keyboard | finger(Int) | ghost(Int)

pub const most_fingers = 10

// A hand that's pressed on the table. With Sew, `last_site` is where its needle last went through.
pub data Hand { at: Vec2, tool: Tool, last_site: Size? = none }
