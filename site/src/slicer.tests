// What the plate shows, and where its bead goes.
import ./session { run, with_a_ball, with_a_resting_ball }

test "the bead goes to the point of the spiral that's pointed at" {
  var session = with_a_ball()
  session.handle(:toggle_slice)
  run(edit session, 1)
  scale = session.layout().slice_scale(session.world.balls[2].radius)
  for k in 1..=10 {
    along = F32(k) * 0.6
    session.handle(:point(session.layout().plate().center + place_of(along) * scale))
    session.step()
    expect session.slicer.bead.is_near(along, 0.001)
  }
}

test "the spiral's round tip is the end of the journey, and beyond it is the turn before" {
  var session = with_a_ball()
  session.handle(:toggle_slice)
  run(edit session, 1)
  end = session.world.balls[2].radius
  scale = session.layout().slice_scale(end)

  // These are a third of a cell and several cells along the band.
  for (past, found) in [(end + 0.01, end), (end + 0.2, end + 0.2 - band_width)] {
    session.handle(:point(session.layout().plate().center + place_of(past) * scale))
    session.step()
    expect session.slicer.bead.is_near(found, 0.001)
  }
}

test "the plate keeps the player's ball for ten seconds, and then shows one that's rolling" {
  var session = with_a_resting_ball()

  // It was let go two seconds ago.
  run(edit session, 7)
  expect session.slicer.ball == 2
  run(edit session, 2)
  shown = session.world.ball(session.slicer.ball) else panic("the plate is empty")
  expect shown.is_rolling()
  expect session.world.children.any(
    child => child.errand is :rolling(number, _) and number == shown.spiral
  )
}

test "the slice closes when the last ball has melted" {
  var session = with_a_ball()
  session.handle(:toggle_slice)
  session.handle(:begin(:thaw))
  while not session.world.balls.is_empty() {
    expect session.slicer.is_open
    session.step()
  }

  expect not session.slicer.is_open
}
