import shading { Vec2, vec2 }
import test_tabs { BrowserTab, becomes_true, css, open_tab, wait }
import ./controls { commands }
import ./disc { Disc }
import ./layout { Layout }
import ./looking {
  around, color, count_near, drag_through, is_brown, is_dark, is_dusky, is_gold, is_green, is_leafy,
  is_lemon, is_navy, is_red, is_shaded_snow, is_sky_blue, is_snowy, is_stony, is_violet, is_warm,
  is_watery, is_white, open_yard, point, skip, unseen,
}
import ./player { Player }
import ./yard { Yard }

with test_tabs

test "a browser without WebGPU is told so" {
  tab = open_tab("/")
  wait(100ms)
  expect tab.is_visible("This page needs WebGPU.")
}

test "the lawn is white in the sun, blue in the fir's shadow, and has a hedge" {
  set_time_limit(10m)
  tab = open_yard()
  expect is_white(color(tab, 400, 107))
  expect is_shaded_snow(color(tab, 192, 139))
  expect count_near(tab, 741, 243, 5, is_leafy) > 8
}

test "leaves, pebbles and spilled paint lie in their own patches" {
  set_time_limit(10m)
  tab = open_yard()
  expect count_near(tab, 367, 345, 14, is_warm) > 3
  expect count_near(tab, 420, 211, 11, is_stony) > 1
  skip(tab, 1s)
  expect count_near(tab, 460, 306, 45, is_sky_blue) > 1
}

test "a drag rolls a ball, which has mittens behind it, a shadow and a green track" {
  set_time_limit(10m)
  tab = open_yard()
  expect is_white(color(tab, 481, 406))
  drag_through(tab, [(346, 406), (572, 406), (572, 315)])
  expect is_green(color(tab, 481, 406))
  expect is_shaded_snow(color(tab, 595, 331))
  expect count_near(tab, 572, 340, 11, is_red) > 2

  // Back on its own track, the ball stands out against the grass.
  tab.pointer_up()
  drag_through(tab, [(572, 315), (572, 406), (481, 406)])
  expect count_near(tab, 477, 402, 5, is_white) > 15
}

test "the thaw bares the lawn, and melts a ball into a puddle and a ring of its color" {
  set_time_limit(10m)
  tab = open_yard()
  drag_through(tab, [(463, 406), (672, 378), (626, 234), (545, 197)])
  tab.pointer_up()
  tab.click("Thaw")
  skip(tab, 21s)
  expect is_green(color(tab, 400, 415))
  expect count_near(tab, 545, 175, 2, is_watery) > 12
  skip(tab, 20s)
  expect is_green(color(tab, 545, 197))
  for side in [-1, 1] {
    expect List.filled_by(27, k => color(tab, 545 + side * (41 + k), 197)).any(is_violet)
  }
}

test "the plate in the corner shows the spiral of the ball that's being rolled" {
  set_time_limit(10m)
  tab = open_yard()
  drag_through(tab, [(463, 406), (672, 378), (626, 234), (545, 197)])
  across = List.filled_by(60, k => color(tab, 712 - k, 352))
  expect across.count(is_green) > 3 and across.count(is_white) > 10
  expect count_near(tab, 712, 352, 48, is_violet) > 0
}

test "tapping a ball opens its slice, where the core is tied to the start of its path" {
  set_time_limit(10m)
  tab = open_yard()
  drag_through(tab, [(463, 406), (672, 378), (626, 234), (545, 197)])
  tab.pointer_up()
  tab.pointer_down()
  tab.pointer_up()
  point(tab, 620, 190)
  skip(tab, 1s)
  expect is_gold(color(tab, 620, 190)) and is_gold(color(tab, 247, 340))

  // The path is a white line with a dark edge, down the middle of the track.
  expect is_white(color(tab, 305, 332))
  expect List.filled_by(6, k => color(tab, 305, 332 + k)).any(is_dark)
  expect count_near(tab, 620, 190, 80, is_white) > 10
}

test "leaves show on one side of a slice, and pointing at them ties them to where they lay" {
  set_time_limit(10m)
  tab = open_yard()
  tab.click("Scatter")
  drag_through(tab, [(454, 401)])
  tab.pointer_up()
  tab.click("Roll")
  drag_through(tab, [(672, 415), (346, 397)])
  tab.pointer_up()
  tab.click("Slice")
  skip(tab, 1s)
  expect count_near(tab, 592, 88, 10, is_warm) > 15 and count_near(tab, 648, 292, 10, is_warm) == 0

  // In the yard, which has shrunk to make room, their ghosts lie on the track.
  expect count_near(tab, 241, 338, 6, is_warm) > 12 and count_near(tab, 241, 338, 6, is_gold) == 0
  point(tab, 592, 88)
  wait(200ms)
  expect is_gold(color(tab, 592, 88)) and count_near(tab, 241, 338, 6, is_gold) > 0
}

test "two children are already rolling in the first picture" {
  set_time_limit(10m)
  tab = open_yard()
  expect count_near(tab, 312, 231, 11, is_navy) > 2
  expect count_near(tab, 576, 257, 11, is_warm) > 2
}

test "a ball only presses a groove in the powder under the fir" {
  set_time_limit(10m)
  tab = open_yard()
  untouched = color(tab, 192, 107)
  drag_through(tab, [(337, 107), (119, 107)])
  groove = color(tab, 192, 107)
  expect groove.r < untouched.r - 15 and groove.b > groove.g
}

test "daisies follow the thaw, and then snow falls by lamplight and covers the lawn again" {
  set_time_limit(10m)
  tab = open_yard()
  tab.click("Thaw")
  skip(tab, 28s)
  expect count_near(tab, 239, 263, 7, is_white) == 0
  skip(tab, 18s)
  expect count_near(tab, 239, 263, 7, is_white) > 0

  tab.click("Snow")
  skip(tab, 11s)

  // Flakes cover about one point in a hundred.
  lawn = List.filled_by(500, k => color(tab, 264 + k % 50 * 11 / 2, 365 + k / 50 * 9 / 2))
  expect lawn.count(is_dusky) > 400 and lawn.any(is_white)
  expect count_near(tab, 350, 43, 4, seen => seen.r > 240) > 5
}

test "the tools pour a stroke of paint, and scatter leaves" {
  set_time_limit(10m)
  tab = open_yard()
  tab.click("Pour violet")
  drag_through(tab, [(264, 401), (445, 401)])
  tab.pointer_up()
  expect tab.attribute("Pour violet", "aria-pressed") == "true"
  expect is_violet(color(tab, 355, 401)) and count_near(tab, 572, 397, 9, is_warm) == 0
  tab.click("Scatter")
  drag_through(tab, [(572, 397)])
  expect count_near(tab, 572, 397, 9, is_warm) > 12
}

test "the page shows a tally that adds up, and a caption for an open slice" {
  set_time_limit(10m)
  tab = open_yard()
  tab.set_gpu_drawing(false)
  expect tab.is_visible("Drag on sunny snow to roll a ball. Tap a ball to slice it.")
  tab.click("Slice")
  wait(2s)
  expect tab.has_text(css(".caption"), "cm across")
    and tab.has_text(css(".caption"), "1 lost mitten")
  tab.click("Close")
  tab.click("Thaw")
  wait(3s)
  expect tab.count(css(".caption")) == 0
  expect tab.is_visible("The thaw has come. What was gathered last drops first.")

  figures = tab.texts(css(".tally b")).filter_map(text => text.replace(",", "").to_int())
  [lawn, rolled, melted, fallen] = figures else panic("the tally should have four figures")
  expect lawn + rolled + melted == fallen and lawn > melted > rolled > 0
}

test "once snow has cut a thaw short, the melted and rolled figures stand still" {
  set_time_limit(10m)
  tab = open_yard()
  tab.set_gpu_drawing(false)
  expect tab.texts(css(".tally")) == ["2,678 lawn + 96 rolled + 0 melted = 2,774 kg fallen"]
  for key in ["t", "s"] {
    tab.press(key)
    wait(3s)
  }

  before = tab.texts(css(".tally b"))
  for _ in 0..20 {
    wait(100ms)
    expect tab.texts(css(".tally b"))[1..3] == before[1..3]
  }

  expect before[2] != "0" and tab.texts(css(".tally b"))[3] != before[3]
}

test "in spring there's nothing to slice, by the button or the key" {
  set_time_limit(10m)
  tab = Player(1200, 750).tab
  expect not tab.is_disabled("Slice")
  tab.press("t")
  spring_hint = "Each ring is part of a journey. It will snow again soon."
  for _ in 0..60 {
    if not tab.is_visible(spring_hint) { wait(1s) }
  }

  expect tab.is_visible(spring_hint) and tab.is_disabled("Slice")
  tab.press("c")
  wait(200ms)
  expect tab.count(css(".caption")) == 0 and tab.is_visible(spring_hint)
}

test "each tool has its key" {
  set_time_limit(10m)
  tab = open_yard()
  tab.set_gpu_drawing(false)
  for (key, label) in [
    ("1", "Pour cherry"), ("5", "Pour violet"), ("l", "Scatter"), ("b", "Build"), ("r", "Roll"),
  ] {
    tab.press(key)
    wait(200ms)
    expect tab.attribute(label, "aria-pressed") == "true"
  }
}

test "a double click leaves the slice open, on the Slice button or where Close then appears" {
  set_time_limit(10m)
  tab = open_yard(width: 1200, height: 750)
  tab.set_gpu_drawing(false)
  tab.click("Slice")
  wait(2s)
  close = tab.bounding_box("Close")
  tab.press("escape")
  wait(2s)
  if each(true, false) {
    tab.hover("Slice")
  } else {
    tab.point_at(css("canvas"), close.x + close.width - 8, close.y + close.height - 8)
  }

  for _ in 0..2 {
    tab.pointer_down()
    wait(100ms)
    tab.pointer_up()
    wait(200ms)
    expect tab.count(css(".caption")) == 1
  }
}

test "holding C opens the slice, and leaves it open" {
  set_time_limit(10m)
  tab = open_yard()
  tab.set_gpu_drawing(false)
  tab.key_down("c")
  for _ in 0..3 {
    tab.key_repeat("c")
    wait(200ms)
    expect tab.count(css(".caption")) == 1
  }
}

test "no key that's still held undoes what was chosen after it" {
  set_time_limit(10m)
  tab = open_yard()
  tab.set_gpu_drawing(false)
  for command in commands { tab.key_down(command.keys) }
  for label in ["Scatter", "Roll", "Snow", "Thaw", "Slice", "Slice"] {
    tab.click(label)
    wait(200ms)
    hint = tab.texts(css("hgroup p"))
    for command in commands {
      tab.key_repeat(command.keys)
      wait(110ms)
      expect tab.texts(css("hgroup p")) == hint
    }
  }
}

test "the keys alone can roll a ball and slice it" {
  set_time_limit(10m)
  tab = open_yard()
  unseen(tab, () => {
    for key in ["right", "up"] {
      tab.key_down(key)
      wait(2s)
      tab.key_up(key)
      wait(1s)
    }
  })

  expect is_green(color(tab, 491, 381))

  tab.set_gpu_drawing(false)
  for (key, captions) in [("c", 1), ("escape", 0)] {
    tab.press(key)
    wait(1s)
    expect tab.count(css(".caption")) == captions
  }
}

test "with Shift, the arrows move a mitten to where the next stroke begins" {
  set_time_limit(10m)
  tab = open_yard()
  tab.press("5")
  unseen(tab, () => {
    for key in ["shift", "right"] { tab.key_down(key) }
    wait(1s)
    tab.key_up("right")
  })

  expect is_white(color(tab, 445, 381)) and is_red(color(tab, 495, 381))
  unseen(tab, () => {
    tab.key_up("shift")
    tab.key_down("right")
    wait(1s)
  })

  expect is_white(color(tab, 445, 381)) and is_violet(color(tab, 545, 381))
}

const home = vec2(200, 120)

// Build is in hand, over a ball that has been rolled home.
fn with_a_ball_at_home() -> Player {
  var player = Player(1200, 750)
  player.drag([home + vec2(-70, 15), home], pause: 4s)
  player.tab.press("b")
  player
}

// A tap opens a slice only if there's a ball under it.
fn expect_ball_at_home(edit player: Player) {
  player.drag([home])
  expect player.tab.count(css(".caption")) == 1
}

test "while Shift is down, Z undoes nothing and C opens no slice" {
  set_time_limit(10m)
  var player = with_a_ball_at_home()
  tab = player.tab
  player.drag([home, home - vec2(60, 0)])
  tab.key_down("shift")
  for key in ["z", "c"] { tab.press("shift+{key}") }
  wait(200ms)
  expect tab.count(css(".caption")) == 0
  tab.key_up("shift")
  for hint in [
    "Drag a ball onto a heavier one, or a thing onto a ball.",
    "There's nothing to undo.",
  ] {
    tab.press("z")
    wait(200ms)
    expect tab.is_visible(hint)
  }

  expect_ball_at_home(edit player)
}

test "turning back with the arrows is one carry, so Undo goes to where it began" {
  set_time_limit(10m)
  var player = with_a_ball_at_home()
  tab = player.tab
  tab.key_down("left")
  wait(3s)
  tab.key_down("right")
  wait(50ms)
  tab.key_up("left")
  wait(500ms)
  tab.key_up("right")
  tab.press("z")
  expect_ball_at_home(edit player)
}

test "a carry lasts through every set of arrows that can be down, and ends when none is" {
  set_time_limit(10m)
  var player = with_a_ball_at_home(), held = Set<Text>()
  tab = player.tab

  // One key changes at a time, which passes through all fifteen sets.
  for key in "left up left right left up left down left up left right left up left".words() {
    if held.has(key) { tab.key_up(key) } else { tab.key_down(key) }
    if held.has(key) { held.swap_remove(key) } else { held.add(key) }
    wait(300ms)
    expect (held, tab.has_text(css("hgroup p"), "Let go to put it on")) == (held, true)
  }

  tab.key_up("down")
  wait(200ms)
  expect tab.is_visible("Drag a ball onto a heavier one, or a thing onto a ball.")
  tab.press("z")
  expect_ball_at_home(edit player)
}

test "on a phone everything fits, and a second finger doesn't take the ball from the first" {
  set_time_limit(10m)
  tab = open_yard(width: 360, height: 740)
  for panel in tab.bounding_boxes(css(".panel")) { expect 0 <= panel.x <= 360 - panel.width }
  unseen(tab, () => {
    tab.finger_down(css("canvas"), 198, 637)
    wait(200ms)
    tab.finger_down(css("canvas"), 285, 488, finger: 2)
    tab.finger_up(finger: 2)
    tab.finger_move(css("canvas"), 110, 620)
    wait(2s)
  })

  expect is_green(color(tab, 154, 628)) and is_white(color(tab, 285, 488))
}

fn panels_over_slice(tab: BrowserTab, width: Int, height: Int, openness: F32 = 1) -> Int {
  tab.resize(width, height)
  wait(200ms)
  window = vec2(F32(width), F32(height))
  plate = Layout { window, yard: Yard.shaped_for(1.6), openness }.plate()
  tab.bounding_boxes(css(".panel")).count(panel => {
    (corner, size) = (vec2(F32(panel.x), F32(panel.y)), vec2(F32(panel.width), F32(panel.height)))
    plate.has(plate.center.max(corner).min(corner + size))
  })
}

test "on a phone that's held sideways, no words cover an open slice" {
  set_time_limit(10m)
  tab = open_yard()
  tab.set_gpu_drawing(false)
  tab.press("c")
  expect panels_over_slice(tab, 740, 340) == 0
}

test "in a window of any shape, no words or buttons cover an open slice" {
  set_time_limit(10m)
  tab = open_yard()
  tab.set_gpu_drawing(false)
  tab.press("c")
  var covered = List<(Int, Int)>()
  for width in [320, 568, 667, 721, 900, 1001, 1400] {
    for height in [320, 400, 568, 800] {
      if panels_over_slice(tab, width, height) > 0 { covered.push((width, height)) }
    }
  }

  expect covered == []
}

test "the yard is as it was after the GPU has been lost and found" {
  set_time_limit(10m)
  tab = open_yard()
  drag_through(tab, [(346, 406), (572, 406)])
  tab.pointer_up()

  // Drawing stays on, since the page has to paint its scenery again.
  tab.lose_gpu()
  expect becomes_true(1s, () => not tab.is_visible("Thaw"))
  expect becomes_true(10s, () => tab.is_visible("Thaw"))
  wait(200ms)
  expect is_green(color(tab, 481, 406)) and is_white(color(tab, 264, 406))
}

test "paint and leaves show on a ball, then in its slice, and at last in a ring that flowers" {
  set_time_limit(10m)
  tab = open_yard()
  tab.click("Pour violet")
  drag_through(tab, [(219, 401), (400, 401)])
  tab.pointer_up()
  tab.click("Scatter")
  drag_through(tab, [(454, 401)])
  tab.pointer_up()

  tab.click("Roll")
  drag_through(tab, [(219, 401), (382, 401)])
  expect count_near(tab, 382, 401, 7, is_violet) > 12
  unseen(tab, () => {
    point(tab, 500, 387)
    wait(2s)
  })

  expect count_near(tab, 500, 387, 11, is_red) > 3
  expect around(tab, 712, 352, 60).any(is_red)

  tab.pointer_up()
  tab.click("Thaw")
  skip(tab, 32s)
  expect around(tab, 500, 387, 43).count(is_warm) > 20
  inner_ring = around(tab, 500, 387, 24)
  expect inner_ring.count(is_violet) > 40
  skip(tab, 14s)

  // A crocus is a paler violet than the ring that it grows on.
  flowering = around(tab, 500, 387, 24)
  petals =
    List.filled_by(60, k => is_violet(flowering[k]) and flowering[k].g > inner_ring[k].g + 15)
  expect petals.count(is_petal => is_petal) > 8
}

test "every button is in view, and the signs end where the layout expects" {
  set_time_limit(10m)
  tab = open_yard()
  tab.set_gpu_drawing(false)
  tab.press("b")
  for (width, height) in [(1200, 750), (320, 568), (361, 640), (421, 700), (721, 400)] {
    tab.resize(width, height)
    wait(200ms)
    buttons = tab.bounding_boxes(css(".toolbar button"))
    expect buttons.size == 12
    for box in buttons {
      expect 0 <= box.x <= F64(width) - box.width and 0 <= box.y <= F64(height) - box.height
    }

    expected = Layout {
      window: vec2(F32(width), F32(height)),
      yard: Yard.shaped_for(1.6),
      openness: 0,
    }

    signs = tab.bounding_box(css(".signs"))
    expect F32(signs.y + signs.height) <= expected.signs_bottom()
  }
}

test "the toolbar doesn't cover the plate in the corner" {
  set_time_limit(10m)
  tab = open_yard()
  tab.set_gpu_drawing(false)
  for (width, height) in [(320, 568), (1100, 1000), (1200, 1000), (1200, 750)] {
    expect panels_over_slice(tab, width, height, openness: 0) == 0
  }
}

test "no sign or button is over the lawn, by mouse or touch, even once the tally has grown long" {
  set_time_limit(10m)
  tab = open_yard(has_touch: each(false, true))
  tab.set_gpu_drawing(false)
  for (key, time) in [("t", 40s), ("s", 14s)] {
    tab.press(key)
    wait(time)
  }

  var covered = List<(Int, Int)>()
  for width in [320, 375, 421, 568, 667, 721, 799, 800, 1001, 1200] {
    for height in [320, 375, 568, 750] {
      if max(width, height) < 568 { continue }
      tab.resize(width, height)
      wait(200ms)
      panels = tab.bounding_boxes(css(".panel"))
      expect panels.size == 3
      for yard in [Yard.shaped_for(0.56), Yard.shaped_for(1.78)] {
        laid_out = Layout { window: vec2(F32(width), F32(height)), yard, openness: 0 }
        (top, bottom) = (laid_out.to_window(Vec2.zero()).y, laid_out.to_window(yard.size()).y)
        if panels.any(box => F32(box.y + box.height) > top and F32(box.y) < bottom - 0.01) {
          covered.push((width, height))
        }
      }
    }
  }

  expect covered == []
}

test "a ball shows in the plate's corner, and the plate shrinks to make room" {
  set_time_limit(10m)
  var player = Player(1200, 750)
  (tab, corner) = (player.tab, vec2(238, 136))
  player.drag([vec2(130, 136), corner], pause: 4s)
  skip(tab, 12s)
  tab.screenshot("corner")

  // The track runs up to the ball, where the plate would have been.
  expect player.sees(corner - vec2(10, 0), is_green)
  expect count_near(tab, 1079, 630, 8, is_snowy) > 20
  tab.set_gpu_drawing(false)
  player.drag([corner, corner + vec2(6, 0)], pause: 1s)
  expect tab.count(css(".caption")) == 0
  point(tab, 1178, 716)
  tab.pointer_down()
  wait(200ms)
  expect tab.count(css(".caption")) == 1
}

const eyes = [vec2(-2, -1.2), vec2(2, -1.2)]
const nose = vec2(0, 1.5)

fn expect_snowman(player: Player, discs: [Disc], picture: Str) {
  player.tab.set_gpu_drawing(true)
  wait(200ms)
  player.tab.screenshot(picture)
  (body, head) = (discs[1], discs[2])
  for disc in discs {
    expect player.sees(disc.center + vec2(-0.7, 0.3) * disc.radius, is_snowy)
  }

  for eye in eyes { expect player.sees(head.center + eye, is_stony) }
  expect player.sees(head.center + nose + vec2(1, 0.3), is_warm)
  expect player.sees(head.center - vec2(0, head.radius + 2.4), is_warm)
  for side in [-1, 1] {
    expect player.sees(body.center + vec2(F32(side) * (body.radius + 2.5), 0), is_brown)
  }

  player.tab.set_gpu_drawing(false)
}

// Drags the hat off and takes that back, by the button and then by Z with an arrow key still down.
fn slip_and_undo(edit player: Player, discs: [Disc], picture: Str) {
  (tab, head) = (player.tab, discs[2])
  (hat, landed) = (head.center - vec2(0, head.radius + 2.4), discs[0].center + vec2(-22, 14))
  player.drag([hat, landed])
  unseen(tab, () => wait(100ms))
  tab.screenshot("{picture}-slipped")
  expect player.sees(landed, is_lemon) and not player.sees(hat, is_lemon)
  tab.click("Undo")
  expect_snowman(player, discs, picture)
  unseen(tab, () => wait(100ms))
  expect not player.sees(landed, is_lemon)

  tab.set_gpu_drawing(false)
  player.drag([hat])
  tab.press("escape")
  wait(1500ms)
  tab.key_down("left")
  wait(500ms)
  expect tab.is_visible("Let go to put it on the lawn.")
  tab.press("z")
  wait(500ms)
  tab.key_up("left")
  tab.press("z")
  expect_snowman(player, discs, picture)
  expect tab.is_visible("There's nothing to undo.")
}

fn build_and_look(width: Int, height: Int) {
  var player = Player(width, height)
  player.retire_children()
  (store, foot) = (player.lay_in_store(), player.layout.yard.size() * vec2(0.5, 0.55))
  player.tab.press("b")
  sizes = store.balls.map(at => player.read_slice(at)[0])
  player.drag([store.balls[0], foot])

  // The keys stack the balls, put on the carrot and slice each ball.
  for at in store.balls[1..] {
    player.reach_for(at)
    player.steer_to(foot)
  }

  radii = sizes.map(size => F32(size.cut(' ').0.to_int() else panic("it has no width")) / 10)
  for k, wanted in [11.0, 8.1, 5.1] { expect radii[k].is_near(F32(wanted), 0.6) }
  discs = player.find_snowman(foot, radii)
  (body, head) = (discs[1], discs[2])
  player.reach_for(store.carrots)
  player.steer_to(head.center)
  carrot = player.hand
  captions = discs.map(disc => player.read_slice(disc.center))
  expect captions.map(caption => caption[0]) == sizes and captions[2][1].contains("1 carrot")

  player.drag([carrot, foot, head.center + nose])
  for eye in eyes { player.drag([store.pebbles, head.center + eye]) }
  for side in [-1, 1] {
    player.drag([store.twigs, body.center + vec2(F32(side) * 7, 0)])
  }

  player.drag([store.pot, head.center - vec2(0, head.radius)])
  expect_snowman(player, discs, "snowman-{width}")
  slip_and_undo(edit player, discs, "undo-{width}")

  // It's taken apart, and built again against the top hedge.
  hedge = vec2(foot.x + 40, 0)
  (head_rest, body_rest, grip) = (foot + vec2(-30, 0), foot + vec2(30, 0), vec2(-2.5, 3.5))
  for (from, to) in [
    (head.center + grip, head_rest),
    (body.center, body_rest),
    (foot, hedge),
    (body_rest, hedge),
  ] {
    player.drag([from, to])
  }

  _ = player.find_snowman(hedge, radii[..2])
  player.drag([head_rest + grip, hedge])
  at_hedge = player.find_snowman(hedge, radii)
  expect_snowman(player, at_hedge, "snowman-{width}-at-hedge")
}

test "a snowman shows its eyes, nose, arms and hat, in the open and against the top hedge" {
  set_time_limit(60m)
  build_and_look(1200, 750)
}

test "on a small phone too, a snowman shows its eyes, nose, arms and hat" {
  set_time_limit(60m)
  build_and_look(320, 568)
}

test "a ball that's left behind a snowman still shows, though the snowman is larger" {
  set_time_limit(10m)
  var player = Player(1200, 750)
  player.retire_children()
  (tab, store, foot) = (player.tab, player.lay_in_store(), vec2(126, 90))
  behind = foot - vec2(0, 18)
  tab.press("b")
  for from in [store.balls[2], player.place(244, 110)] { player.drag([from, behind]) }
  for from in store.balls[..2] { player.drag([from, foot]) }
  player.drag([behind - vec2(0, 6), foot + vec2(40, 0)])

  // The snowman's body has maple leaves just there, which the ball is shown over until it's taken.
  skip(tab, 1s)
  tab.screenshot("behind")
  expect count_near(tab, 600, 350, 10, is_snowy) > 22
  unseen(tab, () => player.drag([behind, foot + vec2(40, 20)]))
  expect count_near(tab, 600, 350, 10, is_warm) > 5
}

test "a ring shows where a carried ball will land, and letting go over the toolbar puts it down" {
  set_time_limit(10m)
  var player = Player(800, 500)
  (tab, large, small) = (player.tab, vec2(160, 130), vec2(60, 130))
  player.drag([vec2(100, 130), large], pause: 3s)
  player.drag([small])
  tab.click("Build")
  for (from, to, hint, ring) in [
    (large, small, "Too heavy to go on top, so it lands beside.", small + vec2(15.2, 0)),
    (small, small + vec2(9, 0), "Let go to put it on the ball.", small + vec2(9, -9.3)),
  ] {
    if from == small { tab.pointer_up() }
    player.drag([from, to + vec2(1, 0)], lets_go: false)
    unseen(tab, () => wait(100ms))
    tab.screenshot("carried")
    expect tab.is_visible(hint)
    expect player.sees(ring, seen => if from == large { is_red(seen) } else { is_green(seen) })
    tab.set_gpu_drawing(false)
  }

  point(tab, 400, 475)
  tab.pointer_up()
  wait(200ms)
  expect tab.is_visible("Drag a ball onto a heavier one, or a thing onto a ball.")
}
