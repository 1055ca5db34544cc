// Random numbers in the forms that the yard uses. The same seed always gives the same ones.
import math { tau }
import random { Rng }
import shading { Vec2, direction, mix, vec2 }

pub type Dice { rng: Rng }

pub fn Dice.new(seed: Int) -> Dice { Dice { rng: random.new(seed) } }

pub fn Dice.between(edit self, low: F32, high: F32) -> F32 { mix(low, high, F32(@rng.float())) }

pub fn Dice.bits(edit self) -> u16 { u16.wrap(@rng.next()) }

pub fn Dice.pick<T: Copy>(edit self, choices: [T]) -> T { choices[@rng.below(choices.size)] }

pub fn Dice.heading(edit self) -> Vec2 { direction(@between(0, tau)) }

// Any point of a rectangle whose corner is at the origin.
pub fn Dice.within(edit self, size: Vec2) -> Vec2 {
  (x, y) = @rng.float32_pair()
  vec2(x, y) * size
}

// A point of a heap, most of which lies within `spread` of its center.
pub fn Dice.near(edit self, center: Vec2, spread: F32) -> Vec2 {
  (x, y) = @rng.normal32_pair()
  center + vec2(x, y) * (spread / 2)
}
