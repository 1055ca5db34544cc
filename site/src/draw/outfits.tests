import ../world { dress, move_ball, with_balls }

test "a thing stays where it was put on a ball that's carried, stacked, or pushed over bare grass" {
  var world = with_balls([200, 80])
  for _ in 0..40 {
    world.push(1, vec2(10, -30))
    world.step()
  }

  offset = vec2(3, -4)
  expect dress(edit world, 1, Thing { kind: :pebble, look: 0 }, offset) is none
  expect move_ball(edit world, 1, vec2(F32(each(20, 40)), 120)) is none
  for _ in 0..30 {
    world.push(1, vec2(0, 15))
    world.step()
  }

  center = world.disc(1).center
  [eye] = figures(world.balls[1], world.ledger.spirals[1], center) else panic("it should be worn")
  expect (eye.at - center - offset).length() < 0.001
}
