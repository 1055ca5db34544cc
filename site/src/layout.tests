import ./hand { Tool }
import ./session {
  Request, Session, builder, builder_with, carry, center, drag, press_at, run, world_of,
}
import ./snowman { shown_at }
import ./world { build_snowman, middle, move_ball }

// The page's tests go by cells, so this is the one place that says which pixels those are.
test "the lawn and the plate are at these pixels, with the slice closed and open" {
  (window, openness, lawn_from, lawn_to, plate_at, plate_radius) = each(
    (vec2(800, 500), 0, vec2(68.4, 45.3), vec2(731.6, 440), vec2(712, 352), 74),
    (vec2(800, 500), 1, vec2(27.8, 140.3), vec2(396.2, 359.7), vec2(620, 190.2), 150),
    (vec2(360, 740), 0, vec2(44, 125.9), vec2(316, 658.2), vec2(286, 606), 60),
    (vec2(360, 740), 1, vec2(117.7, 87), vec2(242.3, 330.8), vec2(180, 472.6), 110),
    (vec2(1200, 750), 0, vec2(61.2, 48.6), vec2(1138.8, 690), vec2(1087, 637), 99),
  )
  shown = Layout { window, yard: Yard.shaped_for(window.x / window.y), openness: F32(openness) }
  expect (shown.to_window(Vec2.zero()) - lawn_from).length() < 0.1
  expect (shown.to_window(shown.yard.size()) - lawn_to).length() < 0.1
  expect (shown.plate().center - plate_at).length() < 0.1
  expect shown.plate().radius.round() == F32(plate_radius)
}

test "at its smallest, the plate is a button of 40 pixels beside the lawn" {
  tucked = Layout { window: vec2(1200, 750), yard: Yard.shaped_for(1.6), openness: 0, tuck: 1 }
  expect tucked.plate() == Disc { center: vec2(1178, 716), radius: 20 }
}

// ## Keeping snowmen in view

test "wherever a snowman stands, each ball is clear of the signs and buttons, and can be tapped" {
  set_time_limit(5m)
  window = each(vec2(1200, 750), vec2(320, 568), vec2(740, 340))
  var session = builder(each([200, 80, 20], [3, 2, 1]), window: window)
  share = vec2(F32(each(0.0, 0.65, 0.9)), F32(each(0.0, 0.3, 0.85, 1.0)))
  build_snowman(edit world_of(edit session), session.world.yard.size() * share)
  for (ball, stays_open) in [(0, false), (1, false), (2, true), (1, true), (0, true)] {
    run(edit session, 1)
    (shown, disc) = (session.layout(), session.world.disc(ball))
    expect shown.to_window(disc.center - disc.radius - 6).y > shown.signs_bottom()
    expect shown.to_window(disc.center + disc.radius).y < window.y - 50
    press_at(edit session, disc.center)
    session.handle(:release)
    expect session.slicer.is_open and session.slicer.ball == ball
    if not stays_open { session.handle(:close_slice) }
  }
}

test "the view draws back only for a snowman that needs it, and never during a drag" {
  var session = builder([200, 80, 20])
  (usual, y) = (session.layout().yard_camera(), each(0, 75))
  build_snowman(edit world_of(edit session), vec2(150, F32(y)))
  for _ in 0..60 {
    session.step()
    expect (session.layout().yard_camera() == usual) == (y == 75)
    expect session.layout().to_window(session.world.yard.size() + 10).y < 750
  }

  for ball in [2, 1] {
    before = session.layout().yard_camera()
    carry(edit session, center(session, ball), vec2(F32(ball) * 40, 100))
    expect session.layout().yard_camera() == before
    session.handle(:release)
    run(edit session, 2)
  }

  expect session.layout().yard_camera() == usual
}

// ## Keeping every ball in view

test "a ball that's rolled into the plate's corner can be rolled out again" {
  var session = Session(vec2(1200, 750), 1)
  session.handle(:press(vec2(620, 640)))
  session.handle(:point(session.layout().to_window(vec2(238, 136))))
  run(edit session, 6)
  session.handle(:release)
  run(edit session, 12)
  expect (center(session, 2) - vec2(238, 136)).length() < 1

  var tapped = copy session
  tapped.handle(:press(tapped.layout().plate().center))
  expect tapped.slicer.is_open

  drag(edit session, center(session, 2), vec2(200, 120))
  expect not session.slicer.is_open and center(session, 2).x < 230
}

// The toolbar is 60 pixels high on a touch screen. app.tests measures it, and the signs.
fn is_uncovered(session: Session, at: Vec2) -> Bool {
  (shown, pixel) = (session.layout(), session.layout().to_window(at))
  shown.signs_bottom() <= pixel.y <= session.window.y - 60 and not shown.plate().has(pixel)
}

fn expect_in_view(session: Session) {
  for ball in session.world.balls {
    expect is_uncovered(session, shown_at(ball, session.world.ledger).center)
  }
}

test "the plate shrinks from a ball that's carried to its corner, and Undo brings it back" {
  var session = builder_with([(40, middle)])
  whole = session.layout().plate()
  expect whole == Disc { center: vec2(1087, 637), radius: 99 }
  drag(edit session, middle, vec2(238, 136))
  expect session.layout().plate().radius < 50
  session.handle(:undo)
  expect session.layout().plate() == whole
}

test "on a phone, a small ball can be seen and taken at each hedge, and by the plate" {
  set_time_limit(5m)
  (opened, turned) = each(
    (vec2(320, 568), vec2(320, 568)),
    (vec2(568, 320), vec2(568, 320)),
    (vec2(375, 667), vec2(667, 375)),
  )
  var yard = builder([2], window: opened)
  yard.window = turned
  size = yard.world.yard.size()
  for (x, y) in [(50, 0), (100, 50), (50, 100), (0, 50), (82, 83), (91, 61)] {
    expect move_ball(edit world_of(edit yard), 0, size * vec2(F32(x), F32(y)) / 100) is none
    place = center(yard, 0)
    expect is_uncovered(yard, place)
    for tool in [Tool.roll, :build] {
      var session = copy yard
      session.handle(:choose(tool))
      drag(edit session, place, size / 2)
      expect not session.slicer.is_open and (center(session, 0) - place).length() > 10
    }
  }
}

type Short = Int where 320 <= it <= 1400
type Long = Int where 568 <= it <= 2600

// A place is a share of the lawn, and reaches a little past the hedge.
type Rearranging = carry(ball: u8, x: u8, y: u8) | stack(ball: u8, onto: u8) | undo | turn_phone

test "in any window, wherever the balls are, each can be seen and taken, and so can the plate" (
  short: Short,
  long: Long,
  is_upright: Bool,
  changes: List<Rearranging>,
) {
  set_time_limit(5m)
  window = if is_upright { vec2(F32(short), F32(long)) } else { vec2(F32(long), F32(short)) }
  var session = builder([200, 20, 1], window: window)
  for change in changes {
    match change {
      :carry(ball, x, y) => {
        to = session.world.yard.size() * (vec2(F32(x), F32(y)) / 230 - 0.05)
        carry(edit session, center(session, Int(ball) % 3), to)
      }
      :stack(ball, onto) => {
        carry(edit session, center(session, Int(ball) % 3), center(session, Int(onto) % 3))
      }
      :undo => session.handle(:undo)
      :turn_phone => session.window = vec2(session.window.y, session.window.x)
    }

    for request in [Request.close_slice, :release, :close_slice] {
      session.handle(request)
      expect_in_view(session)
    }

    for _ in 0..10 { session.step() }
    expect_in_view(session)
    for (number, disc) in session.world.discs() {
      var pressed = copy session
      press_at(edit pressed, disc.center)
      expect not pressed.slicer.is_open and pressed.hand.ball(pressed.world) == number
    }

    // It's at least a fingertip across, and all in the window.
    plate = session.layout().plate()
    expect plate.radius >= 20
      and (plate.center + plate.radius).min(session.window) == plate.center + plate.radius
    var tapped = copy session
    tapped.handle(:press(plate.center))
    expect tapped.slicer.is_open
  }
}
