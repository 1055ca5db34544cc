import ./lawns { lawn, snowy }
import ./world { World }

fn play(seconds: Int, may_roll: Bool) -> (Child, List<Ball>) {
  var ledger = snowy(), luck = Dice(1), balls = List<Ball>()
  var child = Child { at: vec2(50, 50), goal: vec2(60, 50) }
  for _ in 0..seconds * 60 {
    child.step(edit balls, edit ledger, lawn, edit luck, may_roll)
    for edit rolled in balls { rolled.roll(edit ledger, lawn) }
  }

  (child, balls)
}

test "a child rolls one ball until it's large, and then starts another" {
  (_, balls) = play(80, true)
  expect balls.size >= 2 and balls[0].radius >= 9 and not balls[0].is_rolling()
}

test "out of season, a child only walks about" {
  (child, balls) = play(40, false)
  expect balls.is_empty() and child.stride > 100
}

test "a child lets go of the ball that the player takes, and of no other" {
  var children = [play(5, true).0]
  call_off(edit children, 1)
  expect children[0].errand is :rolling(0, _)
  call_off(edit children, 0)
  expect children[0].errand is :resting
}

test "a child lets go of a ball that's pushed" {
  var world = World(lawn, 1)
  world.let_children_in()
  for _ in 0..60 { world.step() }
  :rolling(number, _) = world.children[0].errand else panic("the child should be rolling by now")
  world.push(number, vec2(5, 0))
  expect world.children.map(one => one.errand is :resting) == [true, false]
}
