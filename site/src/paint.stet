// Pots of paint, and the colors that they spill in the snow.
import shading { Rgb, Vec2, mix, noise, smoothstep, srgb, vec2 }
import ./dice { Dice }
import ./litter
import ./rules/cell { Dye, Paint, Thing }
import ./rules/ledger { Ledger }
import ./yard { Yard }

const colors: [Rgb; 5] = [
  srgb(0xf5407c), srgb(0xff8a30), srgb(0xffdc38), srgb(0x22b4f2), srgb(0x9d5cf2),
]

pub fn color_of(paint: Paint) -> Rgb { colors[Int(paint)] }

pub fn paint_in(pot: Thing) -> Paint { Paint.all[Int(pot.look) % Paint.all.size] }

// Where each pot begins, as a share of the lawn's size.
pub table first_place(paint: Paint) -> Vec2 {
  :cherry   => vec2(0.39, 0.5)
  :marigold => vec2(0.14, 0.52)
  :lemon    => vec2(0.63, 0.25)
  :sky      => vec2(0.59, 0.66)
  :violet   => vec2(0.84, 0.45)
}

pub fn set_out_pots(edit ledger: Ledger, yard: Yard, edit dice: Dice) {
  for paint in Paint.all {
    look = Int(dice.bits()) % 1000 * Paint.all.size + Int(paint)
    ledger.scatter(yard.cell_at(first_place(paint) * yard.size()), Thing {
      kind: :pot,
      look: u16(look),
    })
  }
}

// Dyes a round patch of snow, which pales toward its edge. Colors replace each other, since mixing
// them would soon give mud.
pub fn pour(edit ledger: Ledger, yard: Yard, paint: Paint, center: Vec2, radius: F32) {
  for cell in yard.cells_within(center, radius) {
    at = yard.center_of(cell)
    soaked =
      smoothstep(radius, radius * 0.55, (at - center).length()) * mix(70, 105, noise(at * 0.25))
    strength = soaked.to_int_clamped(0, 100)
    if ledger.cells[cell].dye is some(dye) {
      if strength <= (if dye.paint == paint { dye.strength } else { dye.strength / 2 }) { continue }
    }

    if strength > 0 { ledger.set_dye(cell, Dye { paint, strength }) }
  }
}

const spill_steps = 60

// Paint that's still running out of a pot.
pub type Spill { paint: Paint, pot: Vec2, heading: Vec2, steps: Int = 0 }

// Every pot on the lawn tips over, wherever the last thaw left it.
pub fn tip_pots(ledger: Ledger, yard: Yard) -> List<Spill> {
  var spills = List<Spill>()
  for number, cell in ledger.cells {
    for pot in cell.things {
      if pot.kind != :pot { continue }
      spills.push(Spill {
        paint: paint_in(pot),
        pot: yard.center_of(number),
        heading: litter.facing(pot),
      })
    }
  }

  spills
}

pub fn Spill.is_running(self) -> Bool { @steps < spill_steps }

// The pool widens as it runs, and throws drops around it.
pub fn Spill.step(edit self, edit ledger: Ledger, yard: Yard, edit dice: Dice) {
  progress = F32(@steps) / spill_steps
  front = @pot + @heading * mix(3, 15, progress)
  pour(edit ledger, yard, @paint, dice.near(front, progress * 8), mix(2.5, 8, progress))
  if @steps % 2 == 0 {
    pour(edit ledger, yard, @paint, dice.near(front, progress * 22), dice.between(1, 2.4))
  }

  @steps += 1
}
