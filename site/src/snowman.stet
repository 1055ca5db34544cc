// Where each ball is, and the room that a snowman takes. A ball has up to three places:
//
// - `Ball.at` is the point of the lawn that it's over. All of a snowman's balls have the same one.
// - `disc_of` is the room that it takes in the yard, which is what's tapped and what other balls
//   bump into. A snowman stands upright there, with each ball farther up the picture than the last.
// - `shown_at` is where it's drawn. That's its disc, unless it's being carried.
import math { tau }
import shading { Vec2, direction, vec2 }
import ./ball { Ball, are_same_balls, radius_of }
import ./disc { Disc }
import ./rules/ledger { Ledger }
import ./yard { Yard }

// No hat or twig reaches more than this many cells above a head.
const headroom: F32 = 11

// The rows of the yard that snowmen take up, in cells. `top` may be far beyond the hedge. As
// `weight` goes from 0 to 1, the view draws back until they're all between the signs and the
// toolbar.
pub data Skyline { top: F32 = 0, bottom: F32 = 0, weight: F32 = 0 }

pub Skyline is vector

// The disc of a ball of this radius when it rests on another.
pub fn perched(lower: Disc, radius: F32) -> Disc {
  Disc { center: lower.center - vec2(0, lower.radius * 0.9 + radius * 0.55), radius }
}

// The radii of the balls that a ball stands on, from the bottom up.
pub fn radii_beneath(ball: Size, ledger: Ledger) -> List<F32> {
  lower = ledger.rests_on.get(ball) else return []
  radii_beneath(lower, ledger) + [radius_of(ledger.spirals[lower].snow)]
}

// The room that a ball takes. A carried ball's is on the lawn beneath it.
pub fn disc_of(ball: Ball, ledger: Ledger) -> Disc {
  radii = radii_beneath(ball.spiral, ledger) + [ball.radius]
  var disc = Disc { center: ball.at, radius: radii[0] }
  for radius in radii[1..] { disc = perched(disc, radius) }
  disc
}

// Where a ball is drawn. A carried one is a little higher in the picture, and nearer to the viewer.
pub fn shown_at(ball: Ball, ledger: Ledger) -> Disc {
  if ledger.load != :ball(ball.spiral) { return disc_of(ball, ledger) }
  Disc { center: ball.at - vec2(0, 2 + ball.radius * 0.4), radius: ball.radius * 1.1 }
}

pub fn standing_discs(balls: [Ball], ledger: Ledger) -> List<Disc> {
  balls.filter_map(ball => {
    if ledger.is_in_snowman(ball.spiral) { disc_of(ball, ledger) } else { none }
  })
}

// This is none if there are no snowmen.
pub fn skyline_of(balls: [Ball], ledger: Ledger) -> Skyline? {
  standing = standing_discs(balls, ledger)
  Skyline {
    top: try standing.map(disc => disc.center.y - disc.radius - headroom).min(),
    bottom: try standing.map(disc => disc.center.y + disc.radius).max(),
    weight: 1,
  }
}

// About the nearest place inside the hedge where a disc overlaps none of the others. If the lawn
// has no such place, it's only kept inside the hedge.
pub fn clear_place(wanted: Disc, others: [Disc], yard: Yard) -> Vec2 {
  for ring in 0..85 {
    for turn in 0..24 {
      offset = direction(F32(turn) / 24 * tau) * (F32(ring * ring) * 0.05)
      tried = Disc { ..wanted, center: yard.keep_inside(wanted.center + offset, wanted.radius) }
      if others.all(other => other.overlap(tried) <= 0) { return tried.center }
    }
  }

  yard.keep_inside(wanted.center, wanted.radius)
}

// A lone ball that has run into a snowman is put clear of it, and loses its speed toward it. What's
// left of another snowman hasn't run into anything.
pub fn give_way(edit balls: [Ball], ledger: Ledger, yard: Yard) {
  claim are_same_balls(balls, old balls)

  standing = standing_discs(balls, ledger)
  for edit ball in balls {
    disc = Disc { center: ball.at, radius: ball.radius }
    if not ledger.is_lone(ball.spiral) or ball.is_at_foot() { continue }
    if standing.all(other => other.overlap(disc) <= 0) { continue }
    ball.at = clear_place(disc, standing, yard)
    away = (ball.at - disc.center).normalize_or_zero()
    ball.velocity -= away * min(ball.velocity.dot(away), 0)
  }
}
