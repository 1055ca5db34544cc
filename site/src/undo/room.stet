// How a ball that goes back finds room, and how other balls make room for it.
import shading { Vec2, vec2 }
import ../ball { Ball, moved_only_to_rest, only_moved }
import ../disc { Disc }
import ../rules/ledger { Ledger }
import ../snowman { clear_place, disc_of, standing_discs }
import ../yard { Yard }

// A ball that makes room stops this many cells clear.
const clearance: F32 = 0.1

// Where a carried ball lands that goes back to this place. Only another carry could have built a
// snowman there, so it fits as it did, unless it has grown into one or into the hedge.
pub fn room_at(place: Disc, radius: F32, balls: [Ball], ledger: Ledger, yard: Yard) -> Vec2 {
  if not (radius > place.radius) { return place.center }
  home = Disc { center: yard.keep_inside(place.center, radius), radius }
  standing = standing_discs(balls, ledger)
  if standing.all(other => other.overlap(home) <= 0) { return home.center }
  lone = balls.filter(ball => ledger.is_lone(ball.spiral)).map(ball => disc_of(ball, ledger))

  // On a lawn that's full of lone balls, some of them will have to make room.
  clear_place(Disc { center: clear_place(home, standing + lone, yard), radius }, standing, yard)
}

// A ball that was in the way. It may be stopped without moving, as when it's against the hedge.
pub data Stop { ball: Size, has_moved: Bool }

// Stops each lone ball just clear of the one that has gone back, and of any that this has moved, so
// that nothing is left to shove them.
pub fn make_room(edit balls: [Ball], returned: Size, ledger: Ledger, yard: Yard) -> List<Stop> {
  claim only_moved(balls, old balls)
  claim leaves_alone(returned, balls, old balls)
  claim moved_only_to_rest(balls, old balls)

  // A ball at its foot stays there, unless that's the very ground that's wanted.
  back = balls.first_where(ball => ball.spiral == returned) else panic("that ball has melted")
  var settled = List<Disc>(), loose = Set<Size>()
  for ball in balls {
    invariant not loose.has(returned)

    stays = ball.is_at_foot() and ball.distance_to(back.at) >= back.radius
    if stays or ball.spiral == returned or not ledger.is_lone(ball.spiral) {
      settled.push(disc_of(ball, ledger))
    } else {
      loose.add(ball.spiral)
    }
  }

  // Only what's settled from `next` on has newly arrived.
  var next = settled.size, stops = List<Stop>()
  for ball in balls {
    if ledger.top_of(ball.spiral) == returned { settled.push(disc_of(ball, ledger)) }
  }

  while settled.get(next) is some(pusher) {
    invariant not loose.has(returned) and leaves_alone(returned, balls, old balls)

    for edit ball in balls {
      invariant not loose.has(returned) and leaves_alone(returned, balls, old balls)

      if not loose.has(ball.spiral) or not ball.coasts_into(pusher) { continue }
      overlap = max(pusher.overlap(Disc { center: ball.at, radius: ball.radius }), 0)
      away = (ball.at - pusher.center).normalize() else vec2(1, 0)
      wanted = Disc { center: ball.at + away * (overlap + clearance), radius: ball.radius }
      at = clear_place(wanted, settled, yard)
      stops.push(Stop { ball: ball.spiral, has_moved: at != ball.at })
      (ball.at, ball.velocity) = (at, Vec2.zero())
      settled.push(Disc { ..wanted, center: at })
      loose.swap_remove(ball.spiral)
    }

    next += 1
  }

  stops
}

pub spec fn leaves_alone(number: Size, now: [Ball], before: [Ball]) -> Bool {
  now.size == before.size
    and every k, was in before { was.spiral != number or identical(now[k], was) }
}
