// The hand that plays with the laundry.
import shading { Vec2 }

pub data Hand { at: Vec2 = Vec2.zero(), is_pressed: Bool = false }
