// Follows "A first visit" in README.md, in drawn yards. app.tests follows it on the real page.
import shading { Vec2, direction, vec2 }
import ./rules/cell { Paint }
import ./session { Session, carry, center, drag, press_at, run }
import ./thaw { Stain }

// How long the visitor takes to read each step, in seconds.
type Pause = Int where 0 <= it <= 15

// How far inside the hedge they drag, in cells.
type Inset = Int where 2 <= it <= 6

type Screen = laptop | monitor | phone

table window_of(screen: Screen) -> Vec2 {
  :laptop  => vec2(1200, 750)
  :monitor => vec2(1920, 900)
  :phone   => vec2(375, 667)
}

// How far from a ball's place one of its colors has landed, on one side, with the nearest first. A
// stain runs along its ring, which tells it from those of other balls.
fn ring_of(stains: [Stain], paint: Paint, middle: Vec2, side: Vec2) -> List<F32> {
  stains
    .filter(stain => {
      outward = (stain.at - middle).normalize_or_zero()
      stain.paint == paint and outward.dot(side) > 0.92 and stain.along.dot(outward).abs() < 0.0001
    })
    .map(stain => (stain.at - middle).length())
    .sorted()
}

test "in any new yard, a first visit leaves a yellow ring around a pink one" (
  seed: u16,
  screen: Screen,
  pause: Pause,
  inset: Inset,
) {
  set_time_limit(10m)
  var session = Session(window_of(screen), seed)
  size = session.world.yard.size()
  marks = List.filled_by(3, k => vec2(size.x * F32(k + 1) / 4, size.y - F32(inset)))
  for k, paint in [Paint.cherry, :lemon] {
    run(edit session, pause)
    session.handle(:choose(:pour(paint)))
    drag(edit session, marks[k], marks[k + 1])
  }

  run(edit session, pause)
  session.handle(:choose(:roll))
  carry(edit session, marks[0], marks[2])
  run(edit session, 3)
  session.handle(:point(session.layout().to_window(size * vec2(0.6, 0.7))))
  run(edit session, 3)
  number = session.hand.held else panic("no ball has formed")
  session.handle(:release)
  dyes = session.world.ledger.spirals[number].layers.filter_map(layer => layer.dye?.paint)
  expect dyes[..20].all(paint => paint == :cherry) and dyes.count(paint => paint == :lemon) > 50

  run(edit session, pause)
  press_at(edit session, center(session, number))
  session.handle(:release)
  expect session.slicer.is_open and session.slicer.ball == number
  run(edit session, pause)
  session.handle(:close_slice)

  session.handle(:begin(:thaw))
  run(edit session, 5)
  middle = center(session, number)
  run(edit session, 35)
  expect session.world.ball(number) is none
  for k in 0..8 {
    (stains, side) = (session.world.thaw.stains, direction(F32(k) * 0.785))
    (pink, yellow) = (ring_of(stains, :cherry, middle, side), ring_of(stains, :lemon, middle, side))
    expect pink[0] < yellow[0]
  }
}
