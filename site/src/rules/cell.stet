// One small square of the lawn, and what can lie on it.

pub type Grams = Size
pub type Percent = Int where 0 <= it <= 100

// Snow that's drier than this is powder.
pub const sticky_dampness = 50

pub type Paint = cherry | marigold | lemon | sky | violet
pub data Dye { paint: Paint, strength: Percent }

pub type Kind = maple_leaf | birch_leaf | pebble | berry | cone | twig | carrot | mitten | pot

// `look` chooses a thing's size, color and angle, so that it can be recognized wherever it ends up.
pub data Thing { kind: Kind, look: u16 }

pub data Cell { snow: Grams = 0, dampness: Percent = 0, dye: Dye? = none, things: List<Thing> = [] }

pub fn Cell.is_sticky(self) -> Bool { @snow > 0 and @dampness >= sticky_dampness }

expect Cell { snow: 1, dampness: 50 }.is_sticky()
expect not Cell { snow: 80, dampness: 49 }.is_sticky()
expect not Cell { snow: 0, dampness: 100 }.is_sticky()
