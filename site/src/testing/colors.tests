// Names for the colors in the page's picture.
import test_tabs { TestColor }

pub fn is_dark(color: TestColor) -> Bool { max(color.r, max(color.g, color.b)) < 45 }
pub fn is_yellow(color: TestColor) -> Bool { color.r > color.g > color.b + 25 }
pub fn is_green(color: TestColor) -> Bool { color.g > color.r + 10 and color.g > color.b }
pub fn is_white(color: TestColor) -> Bool { color.b > 70 and (color.r - color.b).abs() < 12 }
pub fn is_silver(color: TestColor) -> Bool { color.b > 125 and is_white(color) }
pub fn is_tan(color: TestColor) -> Bool { color.r > color.g > color.b > 35 }
pub fn is_gold(color: TestColor) -> Bool { color.r > color.g > color.b and color.g > 70 }
pub fn is_dazzling(color: TestColor) -> Bool { color.g > 200 and color.b > 230 }

pub fn is_red(color: TestColor) -> Bool {
  color.r > 110 and color.r > 2 * color.g and color.r > 2 * color.b
}

pub fn is_blue(color: TestColor) -> Bool { color.b > 110 and color.b > color.g > color.r }
