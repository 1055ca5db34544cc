// The neighbors' children, who roll balls of their own whether or not anyone joins in.
import shading { Vec2, direction, sin, vec2 }
import ./ball { Ball, are_paired, are_same_balls, are_solid, pack }
import ./dice { Dice }
import ./rules/ledger { Ledger }
import ./thaw { ring_radius }
import ./weather { step_seconds }
import ./yard { Yard }

// In cells a second.
const walking_speed: F32 = 13
const pushing_speed: F32 = 8.5

// The children start no more balls once there are this many, which leaves some snow for the player.
const enough_balls = 6

const arms_length: F32 = 6

pub type Errand = resting | walking | rolling(ball: Size, wanted_radius: F32)

// `seconds` is the time spent on this errand, and `stride` is the whole distance walked.
pub data Child {
  at: Vec2,
  heading: Vec2 = vec2(1, 0),
  goal: Vec2,
  errand: Errand = :walking,
  seconds: F32 = 0,
  stride: F32 = 0,
}

pub fn Child.step(
  edit self,
  edit balls: List<Ball>,
  edit ledger: Ledger,
  yard: Yard,
  edit dice: Dice,
  may_roll: Bool,
) {
  proved require are_paired(balls, ledger.spirals) and are_solid(balls)
  claim are_paired(balls, ledger.spirals) and are_solid(balls)

  before = @at
  @seconds += step_seconds
  match @errand {
    :resting => if @seconds > 4 { @set_off(ledger, yard, edit dice) }
    :walking => {
      @walk(balls, ledger)
      if @has_arrived() or @seconds > 14 {
        @begin(:resting)
        if may_roll and balls.size < enough_balls {
          @start_ball(edit balls, edit ledger, yard, edit dice)
        }
      }
    }
    :rolling(number, wanted_radius) => {
      if @has_arrived() { @goal = @choose_goal(ledger, yard, edit dice) }
      if may_roll { @roll(edit balls, number, wanted_radius, yard) } else { @begin(:resting) }
    }
  }

  @stride += (@at - before).length()
}

// Makes any child who's rolling this ball let go of it, since the player has moved it or built on
// it.
pub fn call_off(edit children: [Child], ball: Size) {
  for edit child in children {
    if child.errand is :rolling(number, _) and number == ball { child.begin(:resting) }
  }
}

fn Child.begin(edit self, errand: Errand) { (@errand, @seconds) = (errand, 0) }

fn Child.set_off(edit self, ledger: Ledger, yard: Yard, edit dice: Dice) {
  @goal = @choose_goal(ledger, yard, edit dice)
  @begin(:walking)
}

// A goal that's close by but no longer ahead counts as reached, or the child would circle it.
fn Child.has_arrived(self) -> Bool {
  toward = @goal - @at
  toward.length() < 20 or (toward.length() < 30 and toward.dot(@heading) < 0)
}

fn Child.turn_toward(edit self, wanted: Vec2, radians_a_second: F32) {
  angle = @heading.cross(wanted).atan2(@heading.dot(wanted))
  turn = (angle * 2).clamp(-1, 1) * radians_a_second * step_seconds
  @heading = @heading.rotate(direction(turn)).normalize_or_zero()
}

fn Child.walk(edit self, balls: [Ball], ledger: Ledger) {
  @turn_toward(@goal - @at, 3)
  @at += @heading * (walking_speed * step_seconds)
  for ball in balls {
    if ledger.load == :ball(ball.spiral) { continue }
    overlap = arms_length - ball.distance_to(@at)
    if overlap > 0 { @at += (@at - ball.at).normalize_or_zero() * (overlap * 0.2) }
  }
}

fn Child.start_ball(
  edit self,
  edit balls: List<Ball>,
  edit ledger: Ledger,
  yard: Yard,
  edit dice: Dice,
) {
  proved require are_paired(balls, ledger.spirals) and are_solid(balls)
  claim are_paired(balls, ledger.spirals) and are_solid(balls)

  ball = pack(edit ledger, yard, @at + @heading * (arms_length + 2)) else return
  @goal = @choose_goal(ledger, yard, edit dice)
  @begin(:rolling(ball.spiral, dice.between(9, 12)))
  balls.push(ball)
}

fn Child.roll(edit self, edit balls: [Ball], number: Size, wanted_radius: F32, yard: Yard) {
  claim are_same_balls(balls, old balls)

  k = balls.find_where(ball => ball.spiral == number) else return @begin(:resting)
  @push(edit balls[k])
  is_finished = balls[k].radius >= wanted_radius and has_room(balls[k], balls, yard)
  if is_finished or @seconds > 50 { @begin(:resting) }
}

// Nobody pushes a snowball quite straight.
fn Child.push(edit self, edit ball: Ball) {
  @turn_toward((@goal - @at).rotate(direction(sin(@seconds * 0.9) * 0.45)), 0.65)
  ball.push(@heading * pushing_speed * 1.3)
  @at = @at.mix(ball.at - @heading * (ball.radius + arms_length), 0.3)
}

// Whether a ball's rings would be clear of the hedge and of the other balls, if it melted here.
fn has_room(ball: Ball, balls: [Ball], yard: Yard) -> Bool {
  reach = ring_radius(ball.radius)
  yard.keep_inside(ball.at, reach + 4) == ball.at
    and balls.all(other => other.spiral == ball.spiral or other.distance_to(ball.at) > reach * 1.4)
}

fn Child.choose_goal(self, ledger: Ledger, yard: Yard, edit dice: Dice) -> Vec2 {
  glances = List.filled_by(16, _ => {
    ahead = @heading.rotate(direction(dice.between(-1.1, 1.1)))
    yard.keep_inside(@at + ahead * dice.between(60, 90), 24)
  })

  glances.max_by(goal => @appeal(goal, ledger, yard)) else @goal
}

// The best way to go is far and straight on, over damp snow that has colors and things in it.
fn Child.appeal(self, goal: Vec2, ledger: Ledger, yard: Yard) -> F32 {
  var finds = 0
  for k in 3..=8 {
    for number in yard.cells_within(@at.mix(goal, F32(k) / 8), 3) {
      cell = ledger.cells[number]
      if cell.is_sticky() {
        finds += (if cell.dye is none { 1 } else { 3 }) + cell.things.size * 12
      }
    }
  }

  F32(finds) * min((goal - @at).length() / 40, 1)
    + (goal - @at).normalize_or_zero().dot(@heading) * 110
}
