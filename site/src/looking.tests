// Helpers for the tests that open the page and look at its picture.
import test_tabs { BrowserTab, TestColor, css, open_blank_tab, wait }

pub fn open_yard(width: Int = 800, height: Int = 500, has_touch: Bool = false) -> BrowserTab {
  tab = open_blank_tab()
  if has_touch { tab.add_touch_screen() }
  tab.add_gpu()
  tab.resize(width, height)
  tab.set_frame_rate(10)
  tab.visit("/")
  wait(300ms)
  tab
}

// Takes some steps without drawing, which is much quicker, and then draws.
pub fn unseen(tab: BrowserTab, steps: fn()) {
  tab.set_gpu_drawing(false)
  steps()
  tab.set_gpu_drawing(true)
  wait(200ms)
}

pub fn skip(tab: BrowserTab, time: Duration) { unseen(tab, () => wait(time)) }

pub fn color(tab: BrowserTab, x: Int, y: Int) -> TestColor {
  tab.color_at(css("canvas"), F64(x), F64(y))
}

// How many of 25 points in a square around (x, y) have a color that passes the test.
pub fn count_near(
  tab: BrowserTab,
  x: Int,
  y: Int,
  reach: Int,
  passes: fn(TestColor) -> Bool,
) -> Int {
  List
    .filled_by(25, k => color(tab, x + (k % 5 - 2) * reach / 2, y + (k / 5 - 2) * reach / 2))
    .count(passes)
}

// The colors of 60 points on a circle.
pub fn around(tab: BrowserTab, x: F64, y: F64, radius: F64) -> List<TestColor> {
  List.filled_by(60, k => {
    angle = F64(k * 6).to_radians()
    tab.color_at(css("canvas"), x + angle.cos() * radius, y + angle.sin() * radius)
  })
}

pub fn point(tab: BrowserTab, x: Int, y: Int) { tab.point_at(css("canvas"), F64(x), F64(y)) }

// Presses at the first point, and drags through the others with a pause at each. The pointer is
// left down.
pub fn drag_through(tab: BrowserTab, points: [(Int, Int)]) {
  unseen(tab, () => {
    for k, (x, y) in points {
      point(tab, x, y)
      if k == 0 { tab.pointer_down() }
      wait(2s)
    }
  })
}

// ## Colors

pub fn is_white(seen: TestColor) -> Bool { min(seen.r, min(seen.g, seen.b)) > 215 }

pub fn is_shaded_snow(seen: TestColor) -> Bool { 150 < seen.r < 210 and seen.b > seen.r + 25 }

pub fn is_green(seen: TestColor) -> Bool { seen.g > seen.r + 15 and seen.g > seen.b + 10 }

pub fn is_leafy(seen: TestColor) -> Bool { seen.r + 15 < seen.g < 150 and seen.g > seen.b }

pub fn is_warm(seen: TestColor) -> Bool { seen.r > seen.b + 70 }

pub fn is_lemon(seen: TestColor) -> Bool { min(seen.r, seen.g) > seen.b + 80 }

pub fn is_stony(seen: TestColor) -> Bool { 60 < seen.g < 180 and (seen.r - seen.b).abs() < 35 }

pub fn is_sky_blue(seen: TestColor) -> Bool { seen.b > seen.r + 80 and seen.g > seen.r + 40 }

pub fn is_red(seen: TestColor) -> Bool { seen.r > seen.g + 90 and seen.r > seen.b + 90 }

pub fn is_watery(seen: TestColor) -> Bool { seen.b > seen.r + 15 and seen.g > seen.r + 15 }

pub fn is_violet(seen: TestColor) -> Bool { seen.b > seen.g + 60 and seen.r > seen.g + 15 }

pub fn is_gold(seen: TestColor) -> Bool { seen.r > 245 and 190 < seen.g < 210 and seen.b < 80 }

pub fn is_dark(seen: TestColor) -> Bool { max(seen.r, max(seen.g, seen.b)) < 100 }

pub fn is_navy(seen: TestColor) -> Bool { seen.r < 60 and seen.b > seen.g + 60 }

pub fn is_dusky(seen: TestColor) -> Bool { 100 < seen.r < 160 and seen.b > seen.r + 40 }

pub fn is_snowy(seen: TestColor) -> Bool { 170 < seen.r <= seen.b + 5 }

pub fn is_brown(seen: TestColor) -> Bool { seen.b + 8 < seen.r < 200 and seen.g < seen.r }
