// A snowball as a thing that rolls. What it's made of is kept in the ledger, as a spiral.
import shading { Vec2, Vec3, direction, saturate, sqrt, vec2, vec3 }
import ./disc { Disc }
import ./rules/cell { Grams }
import ./rules/ledger { Ledger, same_except }
import ./rules/spiral { Spiral }
import ./weather { step_seconds }
import ./yard { Yard }

// A ball weighs this many grams times the cube of its radius, which makes it 290 kg a cubic meter.
pub const density: F32 = 150

// The track that a ball peels is this share of its width.
const grip: F32 = 0.74

// The rate at which a ball loses its speed, per second.
const rolling_drag: F32 = 3

// Even a small ball's radius grows by only about this much for each cell that it rolls.
const most_growth: F32 = 0.1

const handful_radius: F32 = 3
const fewest_cells_to_pack = 14

pub fn radius_of(snow: Grams) -> F32 { (F32(snow) / density).cbrt() }

// How a ball has turned, as two of its own axes. z points up at the viewer.
pub type Spin { x: Vec3 = vec3(1, 0, 0), y: Vec3 = vec3(0, 1, 0) }

pub fn Spin.to_yard(self, on_ball: Vec3) -> Vec3 {
  @x * on_ball.x + @y * on_ball.y + @x.cross(@y) * on_ball.z
}

pub fn Spin.to_ball(self, in_yard: Vec3) -> Vec3 {
  vec3(in_yard.dot(@x), in_yard.dot(@y), in_yard.dot(@x.cross(@y)))
}

// The axes are squared up each time, so that rounding never bends the ball.
fn Spin.roll(edit self, heading: Vec2, angle: F32) {
  (x, y) = (tipped(@x, heading, angle).normalize_or_zero(), tipped(@y, heading, angle))
  (@x, @y) = (x, (y - x * x.dot(y)).normalize_or_zero())
}

fn tipped(axis: Vec3, heading: Vec2, angle: F32) -> Vec3 {
  ahead = axis.xy().dot(heading)
  turned = vec2(ahead, axis.z).rotate(direction(-angle))
  Vec3.of(axis.xy() + heading * (turned.x - ahead), turned.y)
}

// Where a layer stuck: on which side of the ball, how far from its center, and where the ball was.
pub data Spot { side: Vec3, radius: F32, ball_at: Vec2 }

// `spiral` is its number in the ledger, and `spots` has an item for each of that spiral's layers.
// `softened` is how deep the thaw has reached into layers that haven't melted yet, and `drops`
// counts the layers that have dropped things. `last_foot` is where it was when it was last built
// on, which `is_at_foot` goes by.
pub data Ball {
  spiral: Size,
  at: Vec2,
  radius: F32 = 0,
  velocity: Vec2 = Vec2.zero(),
  spin: Spin = Spin {},
  spots: List<Spot> = [],
  softened: F32 = 0,
  drops: Size = 0,
  last_foot: Vec2? = none,
}

pub spec fn Ball.matches(self, spirals: [Spiral]) -> Bool {
  @spiral < spirals.size and @spots.size == spirals[@spiral].layers.size
}

// Each ball has a spiral of its own, and each spiral that holds anything has a ball.
pub spec fn are_paired(balls: [Ball], spirals: [Spiral]) -> Bool {
  (every ball in balls { ball.matches(spirals) })
    and balls.all_distinct(ball => ball.spiral)
    and every number, wound in spirals {
      wound.layers.is_empty() or any ball in balls { ball.spiral == number }
    }
}

pub spec fn are_solid(balls: [Ball]) -> Bool {
  every ball in balls { ball.spots.size > 0 }
}

// They may have moved, but they have the same insides.
pub spec fn are_same_balls(now: [Ball], before: [Ball]) -> Bool {
  now.size == before.size and every k, ball in now {
    ball.spiral == before[k].spiral and ball.spots.size == before[k].spots.size
  }
}

pub spec fn only_moved(now: [Ball], before: [Ball]) -> Bool {
  now.size == before.size and every k, was in before {
    identical(now[k], Ball {
      ..was,
      at: now[k].at,
      velocity: now[k].velocity,
      last_foot: now[k].last_foot,
    })
  }
}

// Each ball goes on as it was going, or else is now at rest.
pub spec fn moved_only_to_rest(now: [Ball], before: [Ball]) -> Bool {
  now.size == before.size and every k, was in before {
    identical((now[k].at, now[k].velocity), (was.at, was.velocity))
      or identical(now[k].velocity, Vec2.zero())
  }
}

spec fn keeps_powder(now: Ledger, before: Ledger) -> Bool {
  now.cells.size == before.cells.size and every k, met in before.cells {
    if met.dampness < 50 { now.cells[k] == met }
  }
}

// Packs a handful of snow into a new ball, if enough of it is damp.
pub fn pack(edit ledger: Ledger, yard: Yard, at: Vec2) -> Ball? {
  spec before = old ledger.spirals
  claim keeps_powder(ledger, old ledger)
  claim if result is none { identical(ledger, old ledger) }

  // A new ball fills a spiral that was empty or is new, and leaves the others alone.
  claim if result is some(packed) {
    packed.matches(ledger.spirals)
      and packed.spots.size > 0
      and (packed.spiral >= before.size or before[packed.spiral].layers.is_empty())
      and ledger.spirals.size >= before.size
      and every k, wound in ledger.spirals {
        k == packed.spiral
          or if k < before.size { wound == before[k] } else { wound.layers.is_empty() }
      }
  }

  handful = yard.cells_within(at, handful_radius)
  if handful.count(cell => ledger.cells[cell].is_sticky()) < fewest_cells_to_pack { return none }
  var ball = Ball { spiral: ledger.empty_spiral(), at }
  ball.gather(edit ledger, yard, handful_radius)
  ball
}

pub fn Ball.is_rolling(self) -> Bool { @velocity.length() > 1 }

// Whether it's where its snowman stood, even if the balls above have gone. Such a ball doesn't give
// way to a snowman in front of it, so that its rings stay around its foot.
//
// The places are meant to be exactly equal, and `last_foot` is never cleared. Nothing rounds a
// resting ball's place, so the least push or knock takes it off its foot, and Undo, which restores
// that place exactly, puts it back on. So nothing that moves a ball has to update it.
pub fn Ball.is_at_foot(self) -> Bool { @last_foot == @at }

pub fn Ball.distance_to(self, at: Vec2) -> F32 { (at - @at).length() - @radius }

// Whether the ball overlaps a disc, or will before it stops if nobody pushes it.
pub fn Ball.coasts_into(self, disc: Disc) -> Bool {
  heading = @velocity.normalize_or_zero()
  travel = (disc.center - @at).dot(heading).clamp(0, @velocity.length() / rolling_drag)
  disc.overlap(Disc { center: @at + heading * travel, radius: @radius + travel * most_growth }) > 0
}

// The spot that's seen at this offset from the ball's center.
pub fn Ball.spot_at(self, offset: Vec2) -> Spot {
  across = offset / @radius
  upper_side = Vec3.of(across, sqrt(saturate(1 - across.length_squared())))
  Spot { side: @spin.to_ball(upper_side), radius: @radius, ball_at: @at }
}

// Pushes for one step, toward a velocity in cells a second. A larger ball is slower to answer, and
// can't be made to go as fast.
pub fn Ball.push(edit self, wanted: Vec2) {
  speed = min(wanted.length(), 900 / (6 + @radius))
  @velocity = @velocity.mix(wanted.normalize_or_zero() * speed, step_seconds * 110 / (4 + @radius))
}

pub fn Ball.roll(edit self, edit ledger: Ledger, yard: Yard) {
  proved require @matches(ledger.spirals)
  claim @matches(ledger.spirals) and @spiral == old @spiral
  claim same_except(ledger.spirals, old ledger.spirals, @spiral)
  claim keeps_powder(ledger, old ledger)
  claim ledger.spirals[@spiral].has_core((old ledger).spirals[@spiral])
  claim ledger.fallen == old ledger.fallen and ledger.meltwater == old ledger.meltwater
  claim ledger.scattered == old ledger.scattered

  // A ball that's carried, or is in a snowman, doesn't roll and peels nothing.
  claim if not old ledger.is_lone(@spiral) {
    identical(ledger, old ledger) and identical(@at, old @at)
  }

  // Nor does a ball at rest, which is how Undo leaves each one that it moves.
  claim if identical(old @velocity, Vec2.zero()) { identical(ledger, old ledger) }

  if not ledger.is_lone(@spiral) {
    @velocity = Vec2.zero()
    return
  }

  if @velocity.length() < 0.05 {
    @velocity = Vec2.zero()
    if not @is_at_foot() { @at = yard.keep_inside(@at, @radius) }
    return
  }

  @velocity *= 1 - step_seconds * rolling_drag
  travel = yard.keep_inside(@at + @velocity * step_seconds, @radius) - @at
  heading = travel.normalize() else return
  @at += travel

  // A dressed ball slides, so that nothing it wears goes out of reach until it's wound in.
  if ledger.spirals[@spiral].worn == 0 { @spin.roll(heading, travel.length() / @radius) }
  @gather(edit ledger, yard, @radius * grip)
}

fn Ball.gather(edit self, edit ledger: Ledger, yard: Yard, reach: F32) {
  proved require @matches(ledger.spirals) and ledger.is_lone(@spiral)
  claim @matches(ledger.spirals) and @spiral == old @spiral
  claim same_except(ledger.spirals, old ledger.spirals, @spiral)
  claim keeps_powder(ledger, old ledger)
  claim ledger.spirals[@spiral].has_core((old ledger).spirals[@spiral])

  // This is why a ball that's just been packed is never hollow.
  claim @spots.size > 0
    or every cell in yard.cells_within(old @at, reach) { not (old ledger).cells[cell].is_sticky() }

  covered = yard.cells_within(@at, reach)
  for k, cell in covered {
    invariant @spots.size > 0 or identical(ledger, old ledger)
    invariant @spots.size > 0
      or every met in covered[..k] { not (old ledger).cells[met].is_sticky() }

    if not ledger.peel(@spiral, cell) { continue }
    @radius = radius_of(ledger.spirals[@spiral].snow)
    offset = (yard.center_of(cell) - @at) / reach * 0.9
    underside = Vec3.of(offset, -sqrt(saturate(1 - offset.length_squared())))
    @spots.push(Spot { side: @spin.to_ball(underside), radius: @radius, ball_at: @at })
  }
}

// Lone balls that overlap move apart, and the lighter one gives way the most.
pub fn jostle(edit balls: [Ball], ledger: Ledger) {
  claim are_same_balls(balls, old balls)

  for k in 0..balls.size {
    for other in 0..k {
      apart = balls[k].at - balls[other].at
      overlap = balls[k].radius + balls[other].radius - apart.length()
      if overlap <= 0 { continue }
      if not ledger.is_lone(balls[k].spiral) or not ledger.is_lone(balls[other].spiral) { continue }
      shove = (apart.normalize() else vec2(1, 0)) * overlap
      share = 1 / (1 + (balls[k].radius / balls[other].radius).powi(3))
      balls[k].bump(shove * share)
      balls[other].bump(shove * (share - 1))
    }
  }
}

fn Ball.bump(edit self, shove: Vec2) {
  @at += shove
  @velocity += shove * 8
}
