// What letting go would do with the player's load. The world, the hint and the picture all ask
// here, so what's shown is what happens.
import shading { Vec2, vec2 }
import ./disc { Disc }
import ./refusal { Refusal }
import ./rules/spiral { most_worn }
import ./snowman { clear_place, perched, radii_beneath }
import ./thaw { hedge_overhang }
import ./world { World }

// What's refused lands this many cells clear of every ball.
const elbow_room: F32 = 0.5

// A thing that's let go within this many cells of a ball touches it, and is worn on its rim.
pub const thing_reach: F32 = 2

// The load ends up at `place`. That's on the ball `onto`, or else on the lawn.
pub data Landing { place: Disc, onto: Size? = none, refusal: Refusal? = none }

// This is none if nothing is carried.
pub fn Landing.of(world: World, hand: Vec2) -> Landing? {
  match world.ledger.load {
    :nothing => none
    :thing(_, _) => thing_landing(world, hand)
    :ball(number) => ball_landing(world, number, hand)
  }
}

fn ball_landing(world: World, number: Size, hand: Vec2) -> Landing {
  radius = world.disc(number).radius
  here = Disc { center: world.yard.keep_inside(hand, radius), radius }
  over = (world.ball_under(hand) else ball_touching(world, here))
    else return Landing { place: here }
  top = world.ledger.top_of(over)
  match world.ledger.why_not_stack(number, top) {
    some(why) => Landing { place: beside(world, over, here), refusal: :stacking(why) }
    none => Landing { place: perched(world.disc(top), radius), onto: top }
  }
}

fn thing_landing(world: World, hand: Vec2) -> Landing {
  here = Disc { center: world.yard.keep_inside(hand, hedge_overhang), radius: hedge_overhang }
  onto = world.ball_under(hand, slack: thing_reach) else {
    // What's brought in from beyond the hedge mustn't be lost under a ball.
    hiding = world.ball_under(here.center, slack: 0) else return Landing { place: here }
    return Landing { place: beside(world, hiding, here) }
  }

  if world.ledger.spirals[onto].worn == most_worn {
    return Landing { place: beside(world, onto, here), refusal: :fully_dressed }
  }

  Landing { place: Disc { center: world.disc(onto).nearest_to(hand), radius: thing_reach }, onto }
}

fn ball_touching(world: World, here: Disc) -> Size? {
  (number, disc) = try world.discs().max_by(((_, other)) => other.overlap(here))
  if disc.overlap(here) > 0 { number } else { none }
}

// This is to one side of a ball's foot, since above its head it would look as if it had gone on
// top.
fn beside(world: World, number: Size, here: Disc) -> Disc {
  ball = world.ball(number) else panic("that ball has melted")
  apart = (radii_beneath(number, world.ledger).first() else ball.radius) + elbow_room + here.radius
  aside = vec2(if here.center.x < ball.at.x { -apart } else { apart }, 0)
  wanted = Disc { ..here, center: ball.at + world.yard.turn_inside(ball.at, aside, here.radius) }
  others = world.discs().map(((_, disc)) => Disc { ..disc, radius: disc.radius + elbow_room })
  Disc { ..here, center: clear_place(wanted, others, world.yard) }
}
