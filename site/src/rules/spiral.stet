// The inside of a snowball: every cell that it has peeled, from the core outward.
import ./cell { Dye, Grams, Thing }

pub const most_worn = 12

// What was peeled off one cell, or one thing that was picked up there and put on by hand. `from` is
// that cell's number.
pub data Layer { from: Size, snow: Grams, dye: Dye?, things: List<Thing> }

// The last `worn` layers are things that were put on, and that no snow has covered since.
pub type Spiral {
  pub readonly layers: List<Layer>,
  pub readonly snow: Grams,
  pub readonly worn: Size,
}
  claim @snow == @layers.sum(layer => layer.snow)
  claim @worn <= 12 and (@worn == 0 or @worn < @layers.size)
  claim every k in @layers.size - @worn..@layers.size {
    @layers[k].snow == 0 and @layers[k].things.size == 1
  }

pub fn Spiral.new() -> Spiral { Spiral { layers: [], snow: 0, worn: 0 } }

// How many layers are wound in, which are all but the worn ones.
pub fn Spiral.wound(self) -> Size { @layers.size - @worn }

pub spec fn Spiral.has_core(self, core: Spiral) -> Bool {
  @layers.size >= core.layers.size and every k, layer in core.layers { @layers[k] == layer }
}

pub fn Spiral.wind(edit self, take layer: Layer) {
  claim @layers == old @layers + [layer] and @worn == 0

  @snow += layer.snow
  @layers.push(layer)
  @worn = 0
}

pub fn Spiral.put_on(edit self, thing: Thing, from: Size) {
  require @layers.size > 0 and @worn < most_worn
  claim @layers == old @layers + [Layer { from, snow: 0, dye: none, things: [thing] }]
  claim @worn == old @worn + 1

  @layers.push(Layer { from, snow: 0, dye: none, things: [thing] })
  @worn += 1
}

pub fn Spiral.take_off(edit self, layer: Size) -> Layer {
  require @wound() <= layer < @layers.size
  claim result == old @layers[layer] and @worn == old @worn - 1
  claim @layers == old @layers[..layer] + old @layers[layer + 1..]

  @worn -= 1
  @layers.remove(layer)
}

// Takes off the outermost layer. Nothing else can take out a layer that's wound in.
pub fn Spiral.unwind(edit self) -> Layer {
  require @layers.size > 0
  claim old @layers == @layers + [result]

  layer = @layers.remove(@layers.size - 1)
  @snow -= layer.snow
  @worn = max(@worn - 1, 0)
  layer
}

test "layers come off in the reverse of the order in which they went on" (weights: List<u8>) {
  layers =
    List.filled_by(weights.size, k => Layer { from: k, snow: weights[k], dye: none, things: [] })
  var spiral = Spiral(), released = List<Layer>()
  for layer in layers { spiral.wind(layer) }
  while spiral.layers.size > 0 { released.push(spiral.unwind()) }
  expect released == layers.reversed()
  expect spiral.snow == 0
}
