// What `World.undo` is proved to do. Each of these compares the world `now` with the one `before`
// it, and `refusal` is its answer. None of this is built into the page.
import ../refusal { Refusal }
import ../rules/ledger { Ledger }
import ../rules/spiral { Layer }
import ../world { World }

// It peels nothing, and melts nothing.
pub spec fn moves_no_snow(now: Ledger, before: Ledger) -> Bool {
  now.cells.size == before.cells.size
    and (every k, was in before.cells { now.cells[k].snow == was.snow })
    and now.spirals.size == before.spirals.size
    and every k, was in before.spirals { now.spirals[k].snow == was.snow }
}

// Each ball is still there, as large as it was and facing the same way.
pub spec fn keeps_each_ball(now: World, before: World) -> Bool {
  now.balls.size == before.balls.size and every k, was in before.balls {
    now.balls[k].spiral == was.spiral
      and identical((now.balls[k].radius, now.balls[k].spin), (was.radius, was.spin))
  }
}

// A ball that lay on the lawn always goes back, and just to its place unless it has grown.
pub spec fn returns_ball_to_lawn(now: World, before: World, refusal: Refusal?) -> Bool {
  if before.origin is some(:lawn(number, place)) {
    refusal is none and now.ledger.is_lone(number) and every ball in now.balls {
      if ball.spiral == number and not (ball.radius > place.radius) {
        identical(ball.at, place.center)
      }
    }
  }
}

// A ball that was stacked goes back unless it has outgrown the one that it rested on.
pub spec fn returns_ball_to_snowman(now: World, before: World, refusal: Refusal?) -> Bool {
  if before.origin is some(:snowman(number, lower)) {
    (refusal is none) == (before.ledger.why_not_stack(number, lower) is none)
      and if refusal is none {
        now.ledger.rests_on.get(number) == lower and now.ledger.load == :nothing
      }
  }
}

// A thing that was worn goes back to the same side of its ball, unless it has been wound in.
pub spec fn returns_thing_to_outfit(now: World, before: World, refusal: Refusal?) -> Bool {
  if before.origin is some(:outfit(number, side, met_at)) and before.loose_thing() is some(thing) {
    refusal is none
      and now.ledger.spirals[number].worn > 0
      and now.ledger.spirals[number].layers.last()
        == Layer { from: met_at, snow: 0, dye: none, things: [thing] }
      and every ball in now.balls {
        if ball.spiral == number { identical(ball.spots[ball.spots.size - 1].side, side) }
      }
  }
}

// There's one step and no redo, and a refusal changes nothing.
pub spec fn works_once(now: World, before: World, refusal: Refusal?) -> Bool {
  (refusal == :nothing_to_undo) == (before.origin is none)
    and if refusal is none { now.origin is none } else { identical(now, before) }
}
