// How balls melt from the outside, and the rings that they leave on the grass.
import shading { Vec2, direction }
import ./ball { Ball, radius_of }
import ./rules/cell { Paint, Thing }
import ./rules/ledger { Ledger, same_except }
import ./snowman { disc_of, radii_beneath }
import ./weather { step_seconds }
import ./yard { Yard }

// In a full thaw, a ball's radius shrinks by this many cells a second.
const shrink_rate: F32 = 0.5

// A thing that was put on has no snow to melt. It counts as this many cells deep, so that such
// things fall one by one.
const loose_depth: F32 = 0.1

// Turning by this much for each layer spreads any run of layers evenly round a ring.
const golden_angle: F32 = 2.399963

// Whatever lands within this many cells of the hedge is hidden under it.
pub const hedge_overhang: F32 = 3

// What leaves a ball of this radius slides off its side, and comes to rest this far from its
// center.
pub fn ring_radius(radius: F32) -> F32 { 1 + radius * (1.6 + radius * 0.06) }

// The bare grass between the bands of a snowman's rings, in cells.
const band_gap: F32 = 2

// A stacked ball's rings lie this much farther out, beyond those of every ball beneath it.
fn band_start(ball: Size, ledger: Ledger) -> F32 {
  var start: F32 = 0
  for radius in radii_beneath(ball, ledger) { start += ring_radius(radius) + band_gap }
  start
}

// Dye that has soaked into the grass. `along` is the way that its ring runs there. In an outer band
// the same dye has a longer ring to fill, so it runs `stretch` times as far.
pub data Stain { at: Vec2, along: Vec2, stretch: F32, paint: Paint, strength: F32 }

// The ledger has this thing on its cell already, but it's shown on its way until `progress` is 1.
pub data Slide { thing: Thing, cell: Size, from: Vec2, seconds: F32 = 1, progress: F32 = 0 }

pub type Thaw { pub readonly stains: List<Stain> = [], pub readonly slides: List<Slide> = [] }

pub fn Thaw.new() -> Thaw { Thaw {} }

// Melts a ball for one step. `warmth` runs from 0 to 1.
pub fn Thaw.melt(edit self, edit ball: Ball, edit ledger: Ledger, yard: Yard, warmth: F32) {
  proved require ball.matches(ledger.spirals)
  claim ball.matches(ledger.spirals) and ball.spiral == old ball.spiral
  claim same_except(ledger.spirals, old ledger.spirals, ball.spiral)
  claim ledger.fallen == old ledger.fallen and ledger.meltwater >= old ledger.meltwater
  claim ledger.scattered == old ledger.scattered

  // What's left of a ball is its core, and in the cold that's all of it.
  claim ledger.spirals[ball.spiral].layers
    == (old ledger).spirals[ball.spiral].layers[..ball.spots.size]
  claim if warmth == 0 { identical(ledger, old ledger) }

  // A snowman melts from the top down.
  claim if old ledger.is_built_on(ball.spiral) { identical(ledger, old ledger) }

  if warmth == 0 or ledger.is_built_on(ball.spiral) { return }
  ball.softened += shrink_rate * warmth * step_seconds
  while ledger.spirals[ball.spiral].layers.last()?.snow is some(outermost) {
    smaller = radius_of(ledger.spirals[ball.spiral].snow - outermost)
    depth = if outermost == 0 { loose_depth } else { ball.radius - smaller }
    if depth >= ball.softened { return }
    @shed_layer(edit ball, edit ledger, yard)
    ball.spots.pop()
    ball.softened -= depth
    ball.radius = smaller
  }
}

fn Thaw.shed_layer(edit self, edit ball: Ball, edit ledger: Ledger, yard: Yard) {
  proved require not ledger.is_built_on(ball.spiral)
  claim not ledger.is_built_on(ball.spiral) and ball.spiral == old ball.spiral

  // Things take their turns apart from the dye, so that even a few of them make a ring.
  has_things = ledger.spirals[ball.spiral].layers.last()?.things.is_empty() == false
  if has_things { ball.drops += 1 }
  turn = direction(F32(if has_things { ball.drops } else { ball.spots.size }) * golden_angle)

  // Where the hedge cuts a ring off, the layer goes to another part of the same ring.
  reach = band_start(ball.spiral, ledger) + ring_radius(ball.radius)
  offset = yard.turn_inside(ball.at, turn * reach, hedge_overhang)
  (at, outward) = (ball.at + offset, offset.normalize_or_zero())
  (cell, from) = (yard.cell_at(at), disc_of(ball, ledger).center + outward * ball.radius)
  layer = ledger.melt_layer(ball.spiral, cell)
  for thing in layer.things { @slides.push(Slide { thing, cell, from }) }

  if layer.dye is some(dye) {
    @stains.push(Stain {
      at,
      along: outward.perpendicular(),
      stretch: min(reach / ring_radius(ball.radius), 4),
      paint: dye.paint,
      strength: F32(dye.strength) / 100,
    })
  }
}

pub fn Thaw.show_slides(edit self, take slides: List<Slide>) { @slides.append(slides) }

// Stains last until new snow washes them out.
pub fn Thaw.step(edit self, is_snowing: Bool) {
  for edit slide in @slides { slide.progress += step_seconds / slide.seconds }
  @slides.retain(slide => slide.progress < 1)
  if is_snowing {
    for edit stain in @stains { stain.strength -= step_seconds / 6 }
    @stains.retain(stain => stain.strength > 0)
  }
}
