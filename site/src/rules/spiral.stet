// The inside of a snowball: every cell that it has peeled, from the core outward.
import ./cell { Dye, Grams, Thing }

// What was peeled off one cell. `from` is that cell's number.
pub data Layer { from: Size, snow: Grams, dye: Dye?, things: List<Thing> }

pub type Spiral { pub readonly layers: List<Layer>, pub readonly snow: Grams }
  claim @snow == @layers.sum(layer => layer.snow)

pub fn Spiral.new() -> Spiral { Spiral { layers: [], snow: 0 } }

pub spec fn Spiral.has_core(self, core: Spiral) -> Bool {
  @layers.size >= core.layers.size and every k, layer in core.layers { @layers[k] == layer }
}

pub fn Spiral.wind(edit self, take layer: Layer) {
  claim @layers == old @layers + [layer]

  @snow += layer.snow
  @layers.push(layer)
}

// Takes off the outermost layer. Nothing else can take a layer out of a spiral.
pub fn Spiral.unwind(edit self) -> Layer {
  require @layers.size > 0
  claim old @layers == @layers + [result]

  layer = @layers.remove(@layers.size - 1)
  @snow -= layer.snow
  layer
}

test "layers come off in the reverse of the order in which they went on" (weights: List<u8>) {
  layers =
    List.filled_by(weights.size, k => Layer { from: k, snow: weights[k], dye: none, things: [] })
  var spiral = Spiral(), released = List<Layer>()
  for layer in layers { spiral.wind(layer) }
  while spiral.layers.size > 0 { released.push(spiral.unwind()) }
  expect released == layers.reversed()
  expect spiral.snow == 0
}
