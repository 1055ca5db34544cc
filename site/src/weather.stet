// The turn of the year, and what it does to the snow on the lawn.
import shading { mix, noise, random }
import ./rules/cell { Grams, Percent }
import ./rules/ledger { Ledger }
import ./yard { Yard, shade }

// The whole world moves in steps of this length.
pub const step_seconds: F32 = 1.0 / 60.0

// Each step tends a share of the cells, so that a round of the whole lawn takes this many.
const steps_per_round = 12

const powder_dampness = 20

pub table Season | seconds: F32 | next: Season {
  snowfall       | 13           | :winter
  winter         | 110          | :thaw
  thaw           | 10           | :spring
  spring         | 25           | :snowfall
}

// How the weather treats one cell: how deep it drifts, how damp a winter's day leaves it, and how
// many grams it loses in each round of a thaw.
data Exposure { drift: Grams, dampness: Percent, melt_rate: F32 }

fn Exposure.new(yard: Yard, cell: Size) -> Exposure {
  at = yard.center_of(cell)
  depth = noise(at * 0.03) * 0.6 + noise(at * 0.08 + 9) * 0.3 + noise(at * 0.21) * 0.1

  // The grain leaves a few cells in the shade just damp enough, so that powder barely clings.
  grain = random(cell) * 36 - 18
  Exposure {
    drift: (45 + depth * 65).to_int_clamped(0, 110),
    dampness: (mix(76, 35, shade(at)) + grain).to_int_clamped(0, 100),
    melt_rate: mix(1, 0.65, shade(at)),
  }
}

// `age` is the number of seconds since the season began. `steps` runs on through every season, so
// that each cell gets its turn however often one begins.
pub type Weather {
  pub readonly season: Season = :winter,
  pub readonly age: F32 = 0,
  exposures: List<Exposure>,
  steps: Size = 0,
}

// Begins on a winter's day, with a whole night's snow on the lawn.
pub fn Weather.new(yard: Yard, edit ledger: Ledger) -> Weather {
  exposures = List.filled_by(yard.cell_count(), cell => Exposure(yard, cell))
  for cell, exposure in exposures {
    ledger.snow_on(cell, exposure.drift)
    ledger.set_dampness(cell, exposure.dampness)
  }

  Weather { exposures }
}

pub fn Weather.begin(edit self, season: Season) { (@season, @age) = (season, 0) }

// Keeps the thaw at least half a minute away, for someone who's still playing.
pub fn Weather.prolong_winter(edit self) {
  if @season == :winter { @age = min(@age, Season.winter.seconds - 30) }
}

// A thaw goes on until all of the snow has melted.
pub fn Weather.is_over(self, ledger: Ledger) -> Bool {
  @age >= @season.seconds and (@season != :thaw or ledger.meltwater == ledger.fallen)
}

pub fn Weather.step(edit self, edit ledger: Ledger) {
  // Snow falls as powder, so it never makes a cell stick that didn't before.
  claim if @season == :snowfall { has_no_more_sticky(ledger, old ledger) }

  for cell in @steps % steps_per_round..@exposures.size by steps_per_round {
    @tend(edit ledger, cell)
  }

  @age += step_seconds
  @steps += 1
}

spec fn has_no_more_sticky(now: Ledger, before: Ledger) -> Bool {
  now.cells.size == before.cells.size and every k, cell in now.cells {
    if cell.is_sticky() { before.cells[k].is_sticky() }
  }
}

fn Weather.tend(self, edit ledger: Ledger, cell: Size) {
  exposure = @exposures[cell]
  match @season {
    :snowfall => {
      // A bare cell has no older snow to dampen the new.
      if ledger.cells[cell].snow == 0 { ledger.set_dampness(cell, powder_dampness) }
      room = max(exposure.drift - ledger.cells[cell].snow, 0)
      ledger.snow_on(cell, min(@whole_grams(F32(exposure.drift) / 60), room))
      ease_dampness(edit ledger, cell, powder_dampness)
    }
    :winter => ease_dampness(edit ledger, cell, exposure.dampness)
    :thaw | :spring => {
      ledger.melt_cell(cell, @whole_grams(exposure.melt_rate))
      ease_dampness(edit ledger, cell, 100)
    }
  }
}

// This round's share of a rate that isn't whole. The fractions are made up in later rounds.
fn Weather.whole_grams(self, per_round: F32) -> Grams {
  (rate, round) = (F64(per_round), F64(@steps / steps_per_round))
  ((rate * (round + 1)).floor() - (rate * round).floor()).to_int_clamped(0, 100)
}

fn ease_dampness(edit ledger: Ledger, cell: Size, goal: Percent) {
  now = ledger.cells[cell].dampness
  if now != goal { ledger.set_dampness(cell, goal.clamp(now - 4, now + 4)) }
}
