// Tests of the real page, which a `Player` drives. Places are in cells from the lawn's top left
// corner. In a window of 800 by 500 or 1200 by 750, the lawn is 252 cells across and 150 down.
import shading { Vec2, vec2 }
import test_tabs { TestColor, becomes_true, css, open_tab, wait }
import ./colors {
  is_brown, is_dark, is_dusky, is_gold, is_green, is_leafy, is_lemon, is_navy, is_pink, is_red,
  is_shaded_snow, is_sky_blue, is_snowy, is_stony, is_violet, is_warm, is_watery, is_white,
}
import ./controls { commands }
import ./disc { Disc }
import ./layout { Layout }
import ./player { Player }
import ./yard { Yard }

with test_tabs

// A straight run over sunny snow, along the bottom hedge.
const run_start = vec2(105, 137)
const mid_run = vec2(157, 137)
const run_end = vec2(191, 137)

// A way from the bottom hedge, round through the violet pot's spill, to the open lawn.
const tour = [vec2(150, 137), vec2(229, 126), vec2(212, 72), vec2(181, 58)]

// Clean snow by the bottom hedge, where a test scatters a handful of maple leaves.
const leaf_heap = vec2(146.5, 135)

// This is where the hand begins, and so where the arrows start from.
const first_hand = vec2(126, 127.5)

// ## The picture

test "a browser without WebGPU is told so" {
  tab = open_tab("/")
  wait(100ms)
  expect tab.is_visible("This page needs WebGPU.")
}

test "the lawn is white in the sun, blue in the fir's shadow, and has a hedge" {
  set_time_limit(10m)
  player = Player()
  (in_the_sun, under_the_fir, right_hedge) = (vec2(126, 23.5), vec2(47, 35.5), vec2(255.5, 75))
  expect is_white(player.color(in_the_sun))
  expect is_shaded_snow(player.color(under_the_fir))
  expect player.count_near(right_hedge, 2, is_leafy) > 8
}

test "leaves, pebbles and spilled paint lie in their own patches" {
  set_time_limit(10m)
  player = Player()
  (maple_leaves, pebbles, sky_pot) = (vec2(113.5, 114), vec2(133.5, 63), vec2(149, 99))
  expect player.count_near(maple_leaves, 5.3, is_warm) > 3
  expect player.count_near(pebbles, 4.2, is_stony) > 1
  wait(1s)
  player.look()
  expect player.count_near(sky_pot, 17, is_sky_blue) > 1
}

test "a drag rolls a ball, which has mittens behind it, a shadow and a green track" {
  set_time_limit(10m)
  var player = Player()
  ball = run_end - vec2(0, 34.5)
  expect is_white(player.color(mid_run))
  player.drag([run_start, run_end, ball], pause: 2s, lets_go: false)
  player.look()
  expect is_green(player.color(mid_run))
  (shadow, mittens) = (ball + vec2(9, 6), ball + vec2(0, 9.5))
  expect is_shaded_snow(player.color(shadow))
  expect player.count_near(mittens, 4.2, is_red) > 2

  // Back on its own track, the ball's sunny side stands out against the grass.
  player.tab.pointer_up()
  player.drag([ball, run_end, mid_run], pause: 2s, lets_go: false)
  player.look()
  expect player.count_near(mid_run - 1.5, 2, is_white) > 15
}

test "the thaw bares the lawn, and melts a ball into a puddle and a ring of its color" {
  set_time_limit(10m)
  var player = Player()
  player.drag(tour, pause: 2s)
  player.tab.click("Thaw")
  wait(21s)
  player.look()
  (untouched_lawn, ball) = (vec2(126, 140.5), tour[3])
  puddle = ball - vec2(0, 7.5)
  expect is_green(player.color(untouched_lawn))
  expect player.count_near(puddle, 0.8, is_watery) > 12
  wait(20s)
  player.look()
  expect is_green(player.color(ball))
  for outward in [vec2(-1, 0), vec2(1, 0)] {
    expect player.along(ball + outward * 15.5, ball + outward * 25.5, 27).any(is_violet)
  }
}

test "the plate in the corner shows the spiral of the ball that's being rolled" {
  set_time_limit(10m)
  var player = Player()
  player.drag(tour, pause: 2s, lets_go: false)
  player.look()
  plate = player.plate()
  across = player.along(plate.center, plate.center - vec2(plate.radius * 0.8, 0), 60)
  expect across.count(is_green) > 3 and across.count(is_white) > 10
  expect player.count_near(plate.center, plate.radius * 0.65, is_violet) > 0
}

test "tapping a ball opens its slice, where the core is tied to the start of its path" {
  set_time_limit(10m)
  var player = Player()
  player.drag(tour, pause: 2s)
  player.drag([tour[3]])
  player.let_slice_open()
  plate = player.plate()
  player.point(plate.center)
  player.look()
  expect is_gold(player.color(plate.center)) and is_gold(player.color(tour[0]))

  // The path is a white line with a dark edge, down the middle of the track.
  on_path = tour[0].mix(tour[1], 0.5)
  expect is_white(player.color(on_path))
  expect player.along(on_path, on_path + vec2(0, 3.4), 6).any(is_dark)
  expect player.count_near(plate.center, plate.radius * 0.53, is_white) > 10
}

test "leaves show on one side of a slice, and pointing at them ties them to where they lay" {
  set_time_limit(10m)
  var player = Player()
  player.tab.click("Scatter")
  player.drag([leaf_heap, leaf_heap], pause: 2200ms)
  player.tab.click("Roll")
  player.drag([leaf_heap + vec2(83, 5.5), leaf_heap - vec2(41, 1.5)], pause: 2200ms)
  player.tab.click("Slice")
  player.let_slice_open()
  player.look()
  plate = player.plate()
  (to_leaves, reach) = (vec2(-0.19, -0.68) * plate.radius, plate.radius / 15)
  expect player.count_near(plate.center + to_leaves, reach, is_warm) > 15
  expect player.count_near(plate.center - to_leaves, reach, is_warm) == 0

  // In the yard, which has shrunk to make room, their ghosts lie on the track.
  expect player.count_near(leaf_heap, 4, is_warm) > 12
  expect player.count_near(leaf_heap, 4, is_gold) == 0
  player.point(plate.center + to_leaves)
  player.look()
  expect is_gold(player.color(plate.center + to_leaves))
  expect player.count_near(leaf_heap, 4, is_gold) > 0
}

test "two children are already rolling in the first picture" {
  set_time_limit(10m)
  player = Player()
  (blue_coat, yellow_coat) = (vec2(92.5, 70.5), vec2(193, 80.5))
  expect player.count_near(blue_coat, 4.2, is_navy) > 2
  expect player.count_near(yellow_coat, 4.2, is_warm) > 2
}

test "a ball only presses a groove in the powder under the fir" {
  set_time_limit(10m)
  var player = Player()
  (in_the_sun, powder, by_the_fir) = (vec2(102, 23.5), vec2(47, 23.5), vec2(19, 23.5))
  untouched = player.color(powder)
  player.drag([in_the_sun, by_the_fir], pause: 2s, lets_go: false)
  player.look()
  groove = player.color(powder)
  expect groove.r < untouched.r - 15 and groove.b > groove.g
}

test "daisies follow the thaw, and then snow falls by lamplight and covers the lawn again" {
  set_time_limit(10m)
  player = Player()
  (daisies, lamp) = (vec2(64.8, 82.7), vec2(107, -1))
  player.tab.click("Thaw")
  wait(28s)
  player.look()
  expect player.count_near(daisies, 2.7, is_white) == 0
  wait(18s)
  player.look()
  expect player.count_near(daisies, 2.7, is_white) > 0

  player.tab.click("Snow")
  wait(11s)
  player.look()

  // Flakes cover about one point in a hundred, here in ten rows above the bottom hedge.
  var lawn = List<TestColor>()
  for row in 0..10 {
    y = 121.5 + F32(row) * 1.7
    lawn.append(player.along(vec2(74, y), vec2(177, y), 50))
  }

  expect lawn.count(is_dusky) > 400 and lawn.any(is_white)
  expect player.count_near(lamp, 1.5, seen => seen.r > 240) > 5
}

test "the tools pour a stroke of paint, and scatter leaves" {
  set_time_limit(10m)
  var player = Player()
  tab = player.tab
  tab.click("Pour violet")
  player.drag([run_start - vec2(31, 0), mid_run], pause: 2s)
  player.look()
  expect tab.attribute("Pour violet", "aria-pressed") == "true"
  expect is_violet(player.color(run_start)) and player.count_near(run_end, 3.4, is_warm) == 0
  tab.click("Scatter")
  player.drag([run_end, run_end], pause: 2s, lets_go: false)
  player.look()
  expect player.count_near(run_end, 3.4, is_warm) > 12
}

test "the yard is as it was after the GPU has been lost and found" {
  set_time_limit(10m)
  var player = Player()
  tab = player.tab
  player.drag([run_start, run_end], pause: 2s)

  // Drawing stays on, since the page has to paint its scenery again.
  tab.set_gpu_drawing(true)
  tab.lose_gpu()
  expect becomes_true(1s, () => not tab.is_visible("Thaw"))
  expect becomes_true(10s, () => tab.is_visible("Thaw"))
  player.look()
  expect is_green(player.color(mid_run)) and is_white(player.color(run_start - vec2(31, 0)))
}

test "paint and leaves show on a ball, then in its slice, and at last in a ring that flowers" {
  set_time_limit(10m)
  var player = Player()
  (tab, paint_start, paint_end) = (player.tab, vec2(57, 135), vec2(126, 135))
  tab.click("Pour violet")
  player.drag([paint_start, paint_start, paint_end], pause: 2100ms)
  tab.click("Scatter")
  player.drag([leaf_heap, leaf_heap], pause: 2200ms)

  tab.click("Roll")
  (in_the_paint, past_the_leaves) = (paint_end - vec2(7, 0), leaf_heap + vec2(17.5, -5))
  player.drag([paint_start, in_the_paint], pause: 2s, lets_go: false)
  player.look()
  expect player.count_near(in_the_paint, 2.7, is_violet) > 12
  player.point(past_the_leaves)
  wait(2s)
  player.look()
  expect player.count_near(past_the_leaves, 4.2, is_red) > 3
  expect player.around(player.plate().center, player.plate().radius * 0.81).any(is_red)

  tab.pointer_up()
  tab.click("Thaw")
  wait(32s)
  player.look()
  expect player.around(past_the_leaves, 16.3).count(is_warm) > 20
  inner_ring = player.around(past_the_leaves, 9.1)
  expect inner_ring.count(is_violet) > 40
  wait(14s)
  player.look()

  // A crocus is a paler violet than the ring that it grows on.
  flowering = player.around(past_the_leaves, 9.1)
  petals =
    List.filled_by(60, k => is_violet(flowering[k]) and flowering[k].g > inner_ring[k].g + 15)
  expect petals.count(is_petal => is_petal) > 8
}

test "README.md's first visit shows two stripes, then a spiral, and then two rings" {
  set_time_limit(10m)
  var player = Player()
  (tab, open_lawn) = (player.tab, vec2(150, 105))
  (left, halfway, right) = (vec2(63, 145), vec2(126, 145), vec2(189, 145))
  for (key, from, to) in [("1", left, halfway), ("3", halfway, right)] {
    tab.press(key)
    player.drag([from, to])
  }

  player.look(save_as: "visit-stripes")
  expect is_pink(player.color(left.mix(halfway, 0.5)))
  expect is_lemon(player.color(halfway.mix(right, 0.5)))

  tab.press("r")
  player.drag([left, right, open_lawn], pause: 3s)
  player.drag([open_lawn])
  player.let_slice_open()
  player.look(save_as: "visit-slice")
  plate = player.plate()
  expect player.around(plate.center, plate.radius * 0.3).count(is_pink) > 20
  expect player.around(plate.center, plate.radius * 0.65).count(is_lemon) > 20

  for key in ["escape", "t"] { tab.press(key) }
  player.layout.openness = 0
  wait(35s)
  player.look(save_as: "visit-rings")
  expect player.around(open_lawn, 8).count(is_pink) > 40
  expect player.around(open_lawn, 13).count(is_lemon) > 40
}

// ## The words and the buttons

test "the page shows a tally that adds up, and a caption for an open slice" {
  set_time_limit(10m)
  tab = Player().tab
  expect tab.is_visible("Drag on sunny snow to roll a ball. Tap a ball to slice it.")
  tab.click("Slice")
  wait(2s)
  expect tab.has_text(css(".caption"), "cm across")
    and tab.has_text(css(".caption"), "1 lost mitten")
  tab.click("Close")
  tab.click("Thaw")
  wait(3s)
  expect tab.count(css(".caption")) == 0
  expect tab.is_visible("The thaw has come. What was gathered last drops first.")

  figures = tab.texts(css(".tally b")).filter_map(text => text.replace(",", "").to_int())
  [lawn, rolled, melted, fallen] = figures else panic("the tally should have four figures")
  expect lawn + rolled + melted == fallen and lawn > melted > rolled > 0
}

test "once snow has cut a thaw short, the melted and rolled figures stand still" {
  set_time_limit(10m)
  tab = Player().tab
  expect tab.texts(css(".tally")) == ["2,678 lawn + 96 rolled + 0 melted = 2,774 kg fallen"]
  for key in ["t", "s"] {
    tab.press(key)
    wait(3s)
  }

  before = tab.texts(css(".tally b"))
  for _ in 0..20 {
    wait(100ms)
    expect tab.texts(css(".tally b"))[1..3] == before[1..3]
  }

  expect before[2] != "0" and tab.texts(css(".tally b"))[3] != before[3]
}

test "in spring there's nothing to slice, by the button or the key" {
  set_time_limit(10m)
  tab = Player(width: 1200, height: 750).tab
  expect not tab.is_disabled("Slice")
  tab.press("t")
  spring_hint = "Each ring is part of a journey. It will snow again soon."
  for _ in 0..60 {
    if not tab.is_visible(spring_hint) { wait(1s) }
  }

  expect tab.is_visible(spring_hint) and tab.is_disabled("Slice")
  tab.press("c")
  wait(200ms)
  expect tab.count(css(".caption")) == 0 and tab.is_visible(spring_hint)
}

test "a double click leaves the slice open, on the Slice button or where Close then appears" {
  set_time_limit(10m)
  tab = Player(width: 1200, height: 750).tab
  tab.click("Slice")
  wait(2s)
  close = tab.bounding_box("Close")
  tab.press("escape")
  wait(2s)
  if each(true, false) {
    tab.hover("Slice")
  } else {
    tab.point_at(css("canvas"), close.x + close.width - 8, close.y + close.height - 8)
  }

  for _ in 0..2 {
    tab.pointer_down()
    wait(100ms)
    tab.pointer_up()
    wait(200ms)
    expect tab.count(css(".caption")) == 1
  }
}

// ## The keys

test "each tool has its key" {
  set_time_limit(10m)
  tab = Player().tab
  for (key, label) in [
    ("1", "Pour cherry"), ("5", "Pour violet"), ("l", "Scatter"), ("b", "Build"), ("r", "Roll"),
  ] {
    tab.press(key)
    wait(200ms)
    expect tab.attribute(label, "aria-pressed") == "true"
  }
}

test "holding C opens the slice, and leaves it open" {
  set_time_limit(10m)
  tab = Player().tab
  tab.key_down("c")
  for _ in 0..3 {
    tab.key_repeat("c")
    wait(200ms)
    expect tab.count(css(".caption")) == 1
  }
}

test "no key that's still held undoes what was chosen after it" {
  set_time_limit(10m)
  tab = Player().tab
  for command in commands { tab.key_down(command.keys) }
  for label in ["Scatter", "Roll", "Snow", "Thaw", "Slice", "Slice"] {
    tab.click(label)
    wait(200ms)
    hint = tab.texts(css("hgroup p"))
    for command in commands {
      tab.key_repeat(command.keys)
      wait(110ms)
      expect tab.texts(css("hgroup p")) == hint
    }
  }
}

test "the keys alone can roll a ball and slice it" {
  set_time_limit(10m)
  player = Player()
  tab = player.tab
  for key in ["right", "up"] {
    tab.key_down(key)
    wait(2s)
    tab.key_up(key)
    wait(1s)
  }

  player.look()
  expect is_green(player.color(first_hand + vec2(35, 0)))
  for (key, captions) in [("c", 1), ("escape", 0)] {
    tab.press(key)
    wait(1s)
    expect tab.count(css(".caption")) == captions
  }
}

test "with Shift, the arrows move a mitten to where the next stroke begins" {
  set_time_limit(10m)
  player = Player()
  tab = player.tab
  tab.press("5")
  for key in ["shift", "right"] { tab.key_down(key) }
  wait(1s)
  tab.key_up("right")
  player.look()

  // The arrows move the hand 36 cells a second.
  (passed, reached) = (first_hand + vec2(17, 0), first_hand + vec2(36, 0))
  expect is_white(player.color(passed)) and is_red(player.color(reached))
  tab.key_up("shift")
  tab.key_down("right")
  wait(1s)
  player.look()
  expect is_white(player.color(passed)) and is_violet(player.color(reached + vec2(19, 0)))
}

const home = vec2(200, 120)

// Build is in hand, over a ball that has been rolled home.
fn with_a_ball_at_home() -> Player {
  var player = Player(width: 1200, height: 750)
  player.drag([home + vec2(-70, 15), home], pause: 4s)
  player.tab.press("b")
  player
}

// A tap opens a slice only if there's a ball under it.
fn expect_ball_at_home(edit player: Player) {
  player.drag([home])
  expect player.tab.count(css(".caption")) == 1
}

test "while Shift is down, Z undoes nothing and C opens no slice" {
  set_time_limit(10m)
  var player = with_a_ball_at_home()
  tab = player.tab
  player.drag([home, home - vec2(60, 0)])
  tab.key_down("shift")
  for key in ["z", "c"] { tab.press("shift+{key}") }
  wait(200ms)
  expect tab.count(css(".caption")) == 0
  tab.key_up("shift")
  for hint in [
    "Drag a ball onto a heavier one, or a thing onto a ball.",
    "There's nothing to undo.",
  ] {
    tab.press("z")
    wait(200ms)
    expect tab.is_visible(hint)
  }

  expect_ball_at_home(edit player)
}

test "turning back with the arrows is one carry, so Undo goes to where it began" {
  set_time_limit(10m)
  var player = with_a_ball_at_home()
  tab = player.tab
  tab.key_down("left")
  wait(3s)
  tab.key_down("right")
  wait(50ms)
  tab.key_up("left")
  wait(500ms)
  tab.key_up("right")
  tab.press("z")
  expect_ball_at_home(edit player)
}

test "a carry lasts through every set of arrows that can be down, and ends when none is" {
  set_time_limit(10m)
  var player = with_a_ball_at_home(), held = Set<Text>()
  tab = player.tab

  // One key changes at a time, which passes through all fifteen sets.
  for key in "left up left right left up left down left up left right left up left".words() {
    if held.has(key) { tab.key_up(key) } else { tab.key_down(key) }
    if held.has(key) { held.swap_remove(key) } else { held.add(key) }
    wait(300ms)
    expect (held, tab.has_text(css("hgroup p"), "Let go to put it on")) == (held, true)
  }

  tab.key_up("down")
  wait(200ms)
  expect tab.is_visible("Drag a ball onto a heavier one, or a thing onto a ball.")
  tab.press("z")
  expect_ball_at_home(edit player)
}

// ## Windows of every shape

test "on a phone everything fits, and a second finger doesn't take the ball from the first" {
  set_time_limit(10m)
  player = Player(width: 360, height: 740)
  for panel in player.tab.bounding_boxes(css(".panel")) { expect 0 <= panel.x <= 360 - panel.width }

  // This lawn is 139 cells across and 272 down, so the first finger is by the bottom hedge.
  (from, to, elsewhere) = (vec2(79, 261), vec2(34, 252.5), vec2(123, 185))
  player.touch(from)
  wait(200ms)
  player.touch(elsewhere, finger: 2)
  player.tab.finger_up(finger: 2)
  player.slide_finger(to)
  wait(2s)
  player.look()
  expect is_green(player.color(from.mix(to, 0.5))) and is_white(player.color(elsewhere))
}

// How many of the signs and the toolbar reach over the plate, whether that's open or in its corner.
fn panels_over_plate(player: Player) -> Int {
  plate = player.layout.plate()
  player.tab.bounding_boxes(css(".panel")).count(panel => {
    (corner, size) = (vec2(F32(panel.x), F32(panel.y)), vec2(F32(panel.width), F32(panel.height)))
    plate.has(plate.center.max(corner).min(corner + size))
  })
}

test "on a phone that's held sideways, no words cover an open slice" {
  set_time_limit(10m)
  var player = Player()
  player.tab.press("c")
  player.let_slice_open()
  player.resize(740, 340)
  expect panels_over_plate(player) == 0
}

test "in a window of any shape, no words or buttons cover an open slice" {
  set_time_limit(10m)
  var player = Player(), covered = List<(Int, Int)>()
  player.tab.press("c")
  player.let_slice_open()
  for width in [320, 568, 667, 721, 900, 1001, 1400] {
    for height in [320, 400, 568, 800] {
      player.resize(width, height)
      if panels_over_plate(player) > 0 { covered.push((width, height)) }
    }
  }

  expect covered == []
}

test "every button is in view, and the signs end where the layout expects" {
  set_time_limit(10m)
  var player = Player()
  tab = player.tab
  tab.press("b")
  for (width, height) in [(1200, 750), (320, 568), (361, 640), (421, 700), (721, 400)] {
    player.resize(width, height)
    buttons = tab.bounding_boxes(css(".toolbar button"))
    expect buttons.size == 12
    for box in buttons {
      expect 0 <= box.x <= F64(width) - box.width and 0 <= box.y <= F64(height) - box.height
    }

    signs = tab.bounding_box(css(".signs"))
    expect F32(signs.y + signs.height) <= player.layout.signs_bottom()
  }
}

test "the toolbar doesn't cover the plate in the corner" {
  set_time_limit(10m)
  var player = Player()
  for (width, height) in [(320, 568), (1100, 1000), (1200, 1000), (1200, 750)] {
    player.resize(width, height)
    expect panels_over_plate(player) == 0
  }
}

test "no sign or button is over the lawn, by mouse or touch, even once the tally has grown long" {
  set_time_limit(10m)
  var player = Player(has_touch: each(false, true))
  tab = player.tab
  for (key, time) in [("t", 40s), ("s", 14s)] {
    tab.press(key)
    wait(time)
  }

  var covered = List<(Int, Int)>()
  for width in [320, 375, 421, 568, 667, 721, 799, 800, 1001, 1200] {
    for height in [320, 375, 568, 750] {
      if max(width, height) < 568 { continue }
      player.resize(width, height)
      panels = tab.bounding_boxes(css(".panel"))
      expect panels.size == 3
      for yard in [Yard.shaped_for(0.56), Yard.shaped_for(1.78)] {
        laid_out = Layout { ..player.layout, yard }
        (top, bottom) = (laid_out.to_window(Vec2.zero()).y, laid_out.to_window(yard.size()).y)
        if panels.any(box => F32(box.y + box.height) > top and F32(box.y) < bottom - 0.01) {
          covered.push((width, height))
        }
      }
    }
  }

  expect covered == []
}

test "a ball shows in the plate's corner, and the plate shrinks to make room" {
  set_time_limit(10m)
  var player = Player(width: 1200, height: 750)
  (tab, corner) = (player.tab, vec2(238, 136))
  player.drag([vec2(130, 136), corner], pause: 4s)
  wait(12s)
  player.look(save_as: "corner")

  // The track runs up to the ball, where the plate would have been.
  expect player.sees(corner - vec2(10, 0), is_green)
  expect player.count_near(corner, 1.9, is_snowy) > 20
  player.drag([corner, corner + vec2(6, 0)], pause: 1s)
  expect tab.count(css(".caption")) == 0

  // Even at its smallest, the plate is a button beside the lawn.
  player.layout.tuck = 1
  player.point(player.plate().center)
  tab.pointer_down()
  wait(200ms)
  expect tab.count(css(".caption")) == 1
}

// ## Snowmen

const eyes = [vec2(-2, -1.2), vec2(2, -1.2)]
const nose = vec2(0, 1.5)

fn expect_snowman(player: Player, discs: [Disc], picture: Str) {
  player.look(save_as: picture)
  (body, head) = (discs[1], discs[2])
  for disc in discs {
    expect player.sees(disc.center + vec2(-0.7, 0.3) * disc.radius, is_snowy)
  }

  for eye in eyes { expect player.sees(head.center + eye, is_stony) }
  expect player.sees(head.center + nose + vec2(1, 0.3), is_warm)
  expect player.sees(head.center - vec2(0, head.radius + 2.4), is_warm)
  for side in [-1, 1] {
    expect player.sees(body.center + vec2(F32(side) * (body.radius + 2.5), 0), is_brown)
  }
}

// Drags the hat off and takes that back, by the button and then by Z with an arrow key still down.
fn slip_and_undo(edit player: Player, discs: [Disc], picture: Str) {
  (tab, head) = (player.tab, discs[2])
  (hat, landed) = (head.center - vec2(0, head.radius + 2.4), discs[0].center + vec2(-22, 14))
  player.drag([hat, landed])
  wait(100ms)
  player.look(save_as: "{picture}-slipped")
  expect player.sees(landed, is_lemon) and not player.sees(hat, is_lemon)
  tab.click("Undo")
  expect_snowman(player, discs, picture)
  wait(100ms)
  player.look()
  expect not player.sees(landed, is_lemon)

  player.drag([hat])
  tab.press("escape")
  wait(1500ms)
  tab.key_down("left")
  wait(500ms)
  expect tab.is_visible("Let go to put it on the lawn.")
  tab.press("z")
  wait(500ms)
  tab.key_up("left")
  tab.press("z")
  expect_snowman(player, discs, picture)
  expect tab.is_visible("There's nothing to undo.")
}

fn build_and_look(width: Int, height: Int) {
  var player = Player(width: width, height: height)
  player.retire_children()
  (store, foot) = (player.lay_in_store(), player.layout.yard.size() * vec2(0.5, 0.55))
  player.tab.press("b")
  sizes = store.balls.map(at => player.read_slice(at)[0])
  player.drag([store.balls[0], foot])

  // The keys stack the balls, put on the carrot and slice each ball.
  for at in store.balls[1..] {
    player.reach_for(at)
    player.steer_to(foot)
  }

  radii = sizes.map(size => F32(size.cut(' ').0.to_int() else panic("it has no width")) / 10)
  for k, wanted in [11.0, 8.1, 5.1] { expect radii[k].is_near(F32(wanted), 0.6) }
  discs = player.find_snowman(foot, radii)
  (body, head) = (discs[1], discs[2])
  player.reach_for(store.carrots)
  player.steer_to(head.center)
  carrot = player.hand
  captions = discs.map(disc => player.read_slice(disc.center))
  expect captions.map(caption => caption[0]) == sizes and captions[2][1].contains("1 carrot")

  player.drag([carrot, foot, head.center + nose])
  for eye in eyes { player.drag([store.pebbles, head.center + eye]) }
  for side in [-1, 1] {
    player.drag([store.twigs, body.center + vec2(F32(side) * 7, 0)])
  }

  player.drag([store.pot, head.center - vec2(0, head.radius)])
  expect_snowman(player, discs, "snowman-{width}")
  slip_and_undo(edit player, discs, "undo-{width}")

  // It's taken apart, and built again against the top hedge.
  hedge = vec2(foot.x + 40, 0)
  (head_rest, body_rest, grip) = (foot + vec2(-30, 0), foot + vec2(30, 0), vec2(-2.5, 3.5))
  for (from, to) in [
    (head.center + grip, head_rest),
    (body.center, body_rest),
    (foot, hedge),
    (body_rest, hedge),
  ] {
    player.drag([from, to])
  }

  _ = player.find_snowman(hedge, radii[..2])
  player.drag([head_rest + grip, hedge])
  at_hedge = player.find_snowman(hedge, radii)
  expect_snowman(player, at_hedge, "snowman-{width}-at-hedge")
}

test "a snowman shows its eyes, nose, arms and hat, in the open and against the top hedge" {
  set_time_limit(60m)
  build_and_look(1200, 750)
}

test "on a small phone too, a snowman shows its eyes, nose, arms and hat" {
  set_time_limit(60m)
  build_and_look(320, 568)
}

test "a ball that's left behind a snowman still shows, though the snowman is larger" {
  set_time_limit(10m)
  var player = Player(width: 1200, height: 750)
  player.retire_children()
  (tab, store, foot) = (player.tab, player.lay_in_store(), vec2(126, 90))
  behind = foot - vec2(0, 18)
  tab.press("b")
  for from in [store.balls[2], player.place(244, 110)] { player.drag([from, behind]) }
  for from in store.balls[..2] { player.drag([from, foot]) }
  player.drag([behind - vec2(0, 6), foot + vec2(40, 0)])

  // The snowman's body has maple leaves just there, which the ball is shown over until it's taken.
  wait(1s)
  player.look(save_as: "behind")
  maple_leaves = behind - vec2(0, 1.5)
  expect player.count_near(maple_leaves, 2.3, is_snowy) > 22
  player.drag([behind, foot + vec2(40, 20)])
  player.look()
  expect player.count_near(maple_leaves, 2.3, is_warm) > 5
}

test "a ring shows where a carried ball will land, and letting go over the toolbar puts it down" {
  set_time_limit(10m)
  var player = Player()
  (tab, large, small) = (player.tab, vec2(160, 130), vec2(60, 130))
  player.drag([vec2(100, 130), large], pause: 3s)
  player.drag([small])
  tab.click("Build")
  for (from, to, hint, ring) in [
    (large, small, "Too heavy to go on top, so it lands beside.", small + vec2(15.2, 0)),
    (small, small + vec2(9, 0), "Let go to put it on the ball.", small + vec2(9, -9.3)),
  ] {
    if from == small { tab.pointer_up() }
    player.drag([from, to + vec2(1, 0)], lets_go: false)
    wait(100ms)
    player.look(save_as: "carried")
    expect tab.is_visible(hint)
    expect player.sees(ring, seen => if from == large { is_red(seen) } else { is_green(seen) })
  }

  tab.hover(css(".toolbar"))
  tab.pointer_up()
  wait(200ms)
  expect tab.is_visible("Drag a ball onto a heavier one, or a thing onto a ball.")
}
