// The hedge and the trees around the lawn, as lists of strokes from the lowest to the highest.
import shading { Rgb, Vec2, direction, mix, noise, smoothstep, srgb, vec2 }
import ../dice { Dice }
import ../yard { Yard, shadow_direction }
import ./light { snow_white }
import ./sprigs { Sprig }

// Both versions take the same throws of the dice, so that one can fade into the other.
type Garden {
  is_snowy: Bool,
  dice: Dice = Dice(7),
  sprigs: List<Sprig> = [],
  heaps: List<Sprig> = [],
}

pub fn around(yard: Yard, is_snowy: Bool) -> List<Sprig> {
  var garden = Garden { is_snowy }
  garden.plant_hedge(yard, 20, srgb(0x173b35))
  garden.plant_hedge(yard, 13, srgb(0x20523a))
  garden.plant_hedge(yard, 6, srgb(0x2f6e48))
  garden.cap_hedge(yard)
  garden.plant_fir(vec2(-2, -2))
  garden.plant_tree(yard.maple(), srgb(0x6b4a3a), srgb(0xf7b3cb))
  garden.plant_tree(yard.birch(), srgb(0x857a70), srgb(0xd3e872))
  garden.sprigs
}

// A row of bushes on all four sides, this many cells out from the lawn.
fn Garden.plant_hedge(edit self, yard: Yard, out: F32, color: Rgb) {
  bushes = yard.border(out, 7).map(at => @dice.near(at, 1.4))
  for bush in bushes { @dab(bush, 4.2, color * 0.4) }
  for bush in bushes { @grow_leaves(bush, color) }
}

fn Garden.grow_leaves(edit self, bush: Vec2, color: Rgb) {
  for k in 0..22 {
    (outward, height) = (direction(F32(k) * 2.4 + bush.x), F32(k) / 22)
    from = bush + outward * (4.8 - height * 4)
    to = from + (outward + @dice.heading() * 0.6) * 1.6
    @sprigs.push(Sprig { from, to, radius: 0.95, color: color * (0.6 + height * 1.4), taper: 0.4 })
  }
}

fn Garden.cap_hedge(edit self, yard: Yard) {
  for along in yard.border(9, 0.9) {
    thickness = smoothstep(0.1, 0.7, noise(along * 0.11))
    @heap_snow(@dice.near(along, 3.6), @dice.between(0.4, 0.8 + thickness * 1.9))
  }

  @settle_snow()
}

fn Garden.plant_fir(edit self, trunk: Vec2) {
  for tier in 0..6 {
    height = F32(tier) / 5
    color = srgb(0x12403c).mix(srgb(0x3c8a68), height)
    for k in 0..19 - tier * 2 {
      reach = mix(36, 8, height) * @dice.between(0.85, 1.05)
      @grow_bough(trunk, direction(F32(k) * 2.4 + F32(tier)), reach, color)
    }

    @settle_snow()
  }
}

fn Garden.grow_bough(edit self, trunk: Vec2, outward: Vec2, reach: F32, color: Rgb) {
  for k in 0..18 {
    along = 0.5 + F32(k) / 36
    from = trunk + outward * (reach * along)
    spray = outward.rotate(direction(if k % 2 == 0 { 0.7 } else { -0.7 })) * (11 - along * 9)
    @sprigs.push(Sprig {
      from,
      to: from + spray,
      radius: 0.8,
      color: color * @dice.between(0.7, 1.4),
    })
  }

  for k in 0..5 {
    @heap_snow(@dice.near(trunk + outward * (reach - 1 - F32(k) * 1.3), 1), 0.5 + F32(k) * 0.22)
  }
}

fn Garden.plant_tree(edit self, trunk: Vec2, bark: Rgb, buds: Rgb) {
  for k in 0..7 {
    limb = direction(F32(k) * 0.9 + @dice.between(0.1, 0.5)) * @dice.between(11, 17)
    @grow_branch(trunk, limb, 1.6, bark, buds)
  }

  @dab(trunk, 2.8, bark)
  @heap_snow(trunk, 1.9)
  @settle_snow()
}

fn Garden.grow_branch(edit self, from: Vec2, span: Vec2, radius: F32, bark: Rgb, buds: Rgb) {
  (to, taper) = (from + span, F32(0.64))
  @sprigs.push(Sprig { from, to, radius, color: bark, taper })
  if @is_snowy {
    @sprigs.push(Sprig { from, to: from + span * 0.8, radius: radius * 0.45, color: snow_white })
  }

  if radius > 0.3 {
    for side in [-1, 1] {
      fork =
        span.rotate(direction(F32(side) * @dice.between(0.2, 0.65))) * @dice.between(0.62, 0.88)
      @grow_branch(to, fork, radius * taper, bark, buds)
    }
  }

  if radius < 1.2 {
    for _ in 0..3 + (radius * 12).to_int_clamped() {
      (at, size) = (@dice.near(to, 3 + radius * 6), @dice.between(0.5, 1.2))
      if not @is_snowy { @dab(at, size, buds * (0.6 + size * 0.45)) }
    }
  }
}

fn Garden.heap_snow(edit self, at: Vec2, radius: F32) {
  if @is_snowy {
    @heaps.push(Sprig { ..Sprig.dab(at, radius, snow_white), roundness: 0.1 })
  }
}

// All of the heaps' blue undersides go down before their tops, so that neighbors run together.
fn Garden.settle_snow(edit self) {
  (shift, color) = (shadow_direction * 0.6, srgb(0xa9bddc))
  for heap in @heaps {
    @sprigs.push(Sprig { ..heap, from: heap.from + shift, to: heap.to + shift, color })
  }

  @sprigs.append(@heaps.take())
}

fn Garden.dab(edit self, at: Vec2, radius: F32, color: Rgb) {
  @sprigs.push(Sprig.dab(at, radius, color))
}
