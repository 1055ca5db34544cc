// Where all of the snow is, and everything that lies in it. Other modules can only change a Ledger
// through these methods, so its rules hold whatever the weather, the children or the player do.
import ./cell { Cell, Dye, Grams, Percent, Thing }
import ./spiral { Layer, Spiral, most_worn }

// What the player is carrying. `from` is the cell where a thing last lay.
pub type Load = nothing | ball(Size) | thing(thing: Thing, from: Size)

// Why a ball can't be lifted, or can't go on another.
pub type StackRefusal = not_on_top | too_heavy | too_tall

// Where a thing is: in a cell's pile, or among the things of one of a ball's layers.
pub type Place =
  | lying(cell: Size, position: Size)
  | in_ball(ball: Size, layer: Size, position: Size)

// `scattered` lists every thing that was ever put in the yard. For each ball that's stacked,
// `rests_on` has the ball right under it. `last_put` follows the thing that the hand last put down
// wherever it goes, since it couldn't be found again by its look, which others may share.
pub type Ledger {
  pub readonly cells: List<Cell>,
  pub readonly spirals: List<Spiral> = [],
  pub readonly meltwater: Grams = 0,
  pub readonly fallen: Grams = 0,
  pub readonly scattered: List<Thing> = [],
  pub readonly rests_on: Map<Size, Size> = Map(),
  pub readonly load: Load = :nothing,
  pub readonly last_put: Place? = none,
}
  // Snow on the lawn, snow in the balls and meltwater add up to what fell.
  claim @cells.sum(cell => cell.snow) + @spirals.sum(ball => ball.snow) + @meltwater == @fallen
  // No leaf or pebble is ever lost, copied or turned into something else, even in the hand.
  claim every thing: Thing {
    @cells.sum(cell => copies(cell.things, thing))
        + @spirals.sum(ball => wound_copies(ball, thing))
        + carried_copies(@load, thing)
      == copies(@scattered, thing)
  }
  // Neither sum can be made to balance by changing its total, even by a method that's added later.
  claim every method except [snow_on] { @fallen == old @fallen }
  claim every method except [scatter] { @scattered == old @scattered }
  // Meltwater never freezes again, and only peeling, dressing and melting change what's in a ball.
  claim every method { @meltwater >= old @meltwater }
  claim every method except [peel, melt_layer, put_on, take_off] {
    only_gains_empty(@spirals, old @spirals)
  }
  // The page says who may call each method, so no other method may do the same job.
  claim every method except [melt_cell, melt_layer] { @meltwater == old @meltwater }
  claim every method { @cells.size == old @cells.size }
  claim every method except [snow_on, melt_cell, peel] {
    every k, before in old @cells { @cells[k].snow == before.snow }
  }
  claim every method except [set_dampness, peel] {
    every k, before in old @cells { @cells[k].dampness == before.dampness }
  }
  claim every method except [scatter, move_thing, peel, melt_layer, pick_up, lay] {
    every k, before in old @cells { @cells[k].things == before.things }
  }
  // What has been wound in is never worn again, and so can't be taken off.
  claim every method except [put_on] {
    every k, before in old @spirals { @spirals[k].worn <= before.worn }
  }
  // Every stacked ball rests on a heavier one, which it has to itself.
  claim every upper, lower in @rests_on {
    upper < @spirals.size
      and lower < @spirals.size
      and @spirals[upper].layers.size > 0
      and @spirals[upper].snow < @spirals[lower].snow
  }
  claim every upper, lower in @rests_on {
    every other, under_other in @rests_on { other == upper or under_other != lower }
  }
  // No snowman has more than three balls.
  claim every _, middle in @rests_on {
    if @rests_on.get(middle) is some(bottom) { not @rests_on.has(bottom) }
  }
  // While another rests on it, a ball neither melts nor drops anything, and can only be dressed.
  claim every method except [put_on, take_off] {
    every _, lower in old @rests_on { @spirals[lower] == (old @spirals)[lower] }
  }
  // A carried ball is no part of a snowman, and hasn't melted away.
  claim if @load is :ball(ball) {
    ball < @spirals.size
      and @spirals[ball].layers.size > 0
      and every upper, lower in @rests_on { upper != ball and lower != ball }
  }
  // Wind, rolling and melting never make `last_put` lose its thing, or lead to another.
  claim if @last_put is some(place) {
    @load is not :thing(_, _) and thing_at(place, @cells, @spirals) is not none
  }
  claim every method except [pick_up, take_off, lay, put_on] {
    @last_put_thing() == old @last_put_thing()
  }

pub spec fn thing_at(place: Place, cells: [Cell], spirals: [Spiral]) -> Thing? {
  match place {
    :lying(cell, k) => if cell < cells.size and k < cells[cell].things.size {
      cells[cell].things[k]
    } else {
      none
    }
    :in_ball(ball, layer, k) => if ball < spirals.size
        and layer < spirals[ball].layers.size
        and k < spirals[ball].layers[layer].things.size {
      spirals[ball].layers[layer].things[k]
    } else {
      none
    }
  }
}

pub spec fn Ledger.last_put_thing(self) -> Thing? {
  if @last_put is some(place) { thing_at(place, @cells, @spirals) } else { none }
}

spec fn copies(things: [Thing], thing: Thing) -> Int { things.count(other => other == thing) }

spec fn wound_copies(ball: Spiral, thing: Thing) -> Int {
  ball.layers.sum(layer => copies(layer.things, thing))
}

spec fn carried_copies(load: Load, thing: Thing) -> Int {
  if load is :thing(carried, _) and carried == thing { 1 } else { 0 }
}

pub spec fn same_except<T: Equal>(now: [T], before: [T], changed: Int) -> Bool {
  now.size == before.size and every k in 0..now.size { k == changed or now[k] == before[k] }
}

spec fn same_snow(now: Cell, before: Cell) -> Bool { now == Cell { ..before, things: now.things } }

spec fn only_gains_empty(now: [Spiral], before: [Spiral]) -> Bool {
  now.size >= before.size and every k, ball in now {
    if k < before.size { ball == before[k] } else { ball.layers.is_empty() }
  }
}

spec fn only_lawn_changed(now: Ledger, before: Ledger) -> Bool {
  now.spirals == before.spirals
    and now.meltwater == before.meltwater
    and now.fallen == before.fallen
}

pub fn Ledger.new(cell_count: Size) -> Ledger {
  claim result.cells.size == cell_count and result.spirals.is_empty()
  claim result.fallen == 0 and result.scattered.is_empty()

  Ledger { cells: List.filled(cell_count, Cell {}) }
}

// ## The lawn

pub fn Ledger.snow_on(edit self, at: Size, snow: Grams) {
  require at < @cells.size
  claim @fallen == old @fallen + snow and @cells[at].snow == old @cells[at].snow + snow
  claim @cells[at] == Cell { ..old @cells[at], snow: @cells[at].snow }
  claim same_except(@cells, old @cells, at)
  claim @spirals == old @spirals and @meltwater == old @meltwater

  @cells[at].snow += snow
  @fallen += snow
}

// Melts up to `most` of a cell's snow. Its dye drains away with the last of it.
pub fn Ledger.melt_cell(edit self, at: Size, most: Grams) {
  require at < @cells.size
  claim @cells[at].snow == max(old @cells[at].snow - most, 0)
  claim @cells[at] == Cell { ..old @cells[at], snow: @cells[at].snow, dye: @cells[at].dye }
  claim @cells[at].dye == if @cells[at].snow > 0 { old @cells[at].dye } else { none }
  claim same_except(@cells, old @cells, at)
  claim @fallen == old @fallen and @spirals == old @spirals

  melted = min(most, @cells[at].snow)
  @cells[at].snow -= melted
  @meltwater += melted
  if @cells[at].snow == 0 { @cells[at].dye = none }
}

pub fn Ledger.set_dampness(edit self, at: Size, dampness: Percent) {
  require at < @cells.size
  claim @cells[at] == Cell { ..old @cells[at], dampness }
  claim only_lawn_changed(self, old self) and same_except(@cells, old @cells, at)

  @cells[at].dampness = dampness
}

// Only snow takes a dye.
pub fn Ledger.set_dye(edit self, at: Size, dye: Dye?) {
  require at < @cells.size
  spec before = old @cells[at]
  claim @cells[at] == if before.snow > 0 { Cell { ..before, dye } } else { before }
  claim only_lawn_changed(self, old self) and same_except(@cells, old @cells, at)

  if @cells[at].snow > 0 { @cells[at].dye = dye }
}

pub fn Ledger.scatter(edit self, at: Size, thing: Thing) {
  require at < @cells.size
  claim @cells[at].things == old @cells[at].things + [thing]
  claim @scattered == old @scattered + [thing]
  claim only_lawn_changed(self, old self) and same_except(@cells, old @cells, at)
  claim same_snow(@cells[at], old @cells[at])

  @cells[at].things.push(thing)
  @scattered.push(thing)
}

pub fn Ledger.move_thing(edit self, from: Size, position: Size, to: Size) {
  require from < @cells.size and to < @cells.size
  require position < @cells[from].things.size
  spec pile = old @cells[from].things

  // The thing leaves its pile and lands on top of the other, and nothing else moves.
  claim @cells.size == old @cells.size
  claim every k, before in old @cells {
    left = if k == from { pile[..position] + pile[position + 1..] } else { before.things }
    same_snow(@cells[k], before)
      and @cells[k].things == if k == to { left + [pile[position]] } else { left }
  }

  claim only_lawn_changed(self, old self)

  thing = @cells[from].things.remove(position)
  if @last_put is some(:lying(cell, k)) and cell == from and k >= position {
    @last_put = if k == position { :lying(to, @cells[to].things.size) } else { :lying(cell, k - 1) }
  }

  @cells[to].things.push(thing)
}

// ## The balls

// Returns the number of an empty spiral for a new ball. One that has melted away is used again.
pub fn Ledger.empty_spiral(edit self) -> Size {
  claim result < @spirals.size and @spirals[result].layers.is_empty()
  claim every k, ball in old @spirals { @spirals[k] == ball }
  claim identical(self, Ledger { ..old self, spirals: @spirals })

  if @spirals.find_where(ball => ball.layers.is_empty()) is some(unused) { return unused }
  @spirals.push(Spiral())
  @spirals.size - 1
}

// Rolls a ball over a cell, and returns whether the cell stuck to it.
pub fn Ledger.peel(edit self, ball: Size, at: Size) -> Bool {
  require ball < @spirals.size and at < @cells.size
  proved require @is_lone(ball)
  spec met = old @cells[at]

  claim result == (met.snow > 0 and met.dampness >= 50)
  claim if not result { identical(self, old self) }

  // All that was on the cell becomes the ball's outermost layer.
  claim if result {
    @spirals[ball].layers
      == old @spirals[ball].layers
        + [Layer { from: at, snow: met.snow, dye: met.dye, things: met.things }]
  }

  claim if result { @cells[at].snow == 0 and @cells[at].things.is_empty() }
  claim if result { @spirals[ball].worn == 0 }
  claim same_except(@cells, old @cells, at) and same_except(@spirals, old @spirals, ball)
  claim @fallen == old @fallen and @meltwater == old @meltwater

  if not @cells[at].is_sticky() { return false }
  if @last_put is some(:lying(cell, k)) and cell == at {
    @last_put = :in_ball(ball, @spirals[ball].layers.size, k)
  }

  peeled = replace(edit @cells[at], Cell {})
  @spirals[ball].wind(Layer { from: at, snow: peeled.snow, dye: peeled.dye, things: peeled.things })
  true
}

// Melts a ball's outermost layer, drops its things on a cell, and returns that layer.
pub fn Ledger.melt_layer(edit self, ball: Size, onto: Size) -> Layer {
  require ball < @spirals.size and onto < @cells.size
  require @spirals[ball].layers.size > 0
  proved require not @is_built_on(ball)

  // What was gathered last is released first, even among the things of one layer.
  claim old @spirals[ball].layers == @spirals[ball].layers + [result]
  claim @cells[onto].things == old @cells[onto].things + result.things.reversed()
  claim same_snow(@cells[onto], old @cells[onto])
  claim same_except(@cells, old @cells, onto) and same_except(@spirals, old @spirals, ball)
  claim @fallen == old @fallen and @meltwater == old @meltwater + result.snow
  claim every upper, lower in @rests_on { (old @rests_on).get(upper) == lower }

  layer = @spirals[ball].unwind()
  @meltwater += layer.snow
  if @last_put is some(:in_ball(holder, depth, k))
      and (holder, depth) == (ball, @spirals[ball].layers.size) {
    @last_put = :lying(onto, @cells[onto].things.size + layer.things.size - 1 - k)
  }

  @cells[onto].things.append(layer.things.reversed())
  if @spirals[ball].layers.is_empty() {
    @rests_on.swap_remove(ball)
    if @load == :ball(ball) { @load = :nothing }
  }

  layer
}

// ## Stacking

pub fn Ledger.is_built_on(self, ball: Size) -> Bool { @rests_on.any((_, lower) => lower == ball) }

pub fn Ledger.is_in_snowman(self, ball: Size) -> Bool { @rests_on.has(ball) or @is_built_on(ball) }

// Whether a ball lies on the lawn by itself, free to roll.
pub fn Ledger.is_lone(self, ball: Size) -> Bool {
  @load != :ball(ball) and not @is_in_snowman(ball)
}

// The top ball of this one's snowman, which may be this one.
pub fn Ledger.top_of(self, ball: Size) -> Size { @next_up(@next_up(ball)) }

fn Ledger.next_up(self, ball: Size) -> Size {
  for upper, lower in @rests_on {
    if lower == ball { return upper }
  }

  ball
}

pub fn Ledger.lift(edit self, ball: Size) -> StackRefusal? {
  require @load == :nothing and ball < @spirals.size and @spirals[ball].layers.size > 0

  claim (result is none) == every _, lower in old @rests_on { lower != ball }
  claim if result is none { @load == :ball(ball) } else { identical(self, old self) }
  claim every other: Size {
    other == ball or @rests_on.get(other) == (old @rests_on).get(other)
  }

  if @is_built_on(ball) { return :not_on_top }
  @rests_on.swap_remove(ball)
  @load = :ball(ball)
  none
}

// Why one ball can't go on another, which is lone or a snowman's top.
pub fn Ledger.why_not_stack(self, ball: Size, top: Size) -> StackRefusal? {
  spec is_third = any middle, _ in @rests_on { @rests_on.get(top) == middle }
  claim (result == :too_tall) == is_third
  claim (result is none) == (not is_third and @spirals[ball].snow + 1 <= @spirals[top].snow)

  if @rests_on.get(top) is some(middle) and @rests_on.has(middle) { return :too_tall }
  if @spirals[ball].snow < @spirals[top].snow { none } else { :too_heavy }
}

pub fn Ledger.stack(edit self, ball: Size, top: Size) {
  require @load == :ball(ball) and top < @spirals.size and not @is_built_on(top)
  require @why_not_stack(ball, top) is none

  claim @load == :nothing and @rests_on.get(ball) == top
  claim every other: Size {
    other == ball or @rests_on.get(other) == (old @rests_on).get(other)
  }

  @rests_on[ball] = top
  @load = :nothing
}

// Puts a carried ball on the lawn.
pub fn Ledger.set_down(edit self) {
  require @load is :ball(_)
  claim identical(self, Ledger { ..old self, load: :nothing })

  @load = :nothing
}

// ## Dressing

pub fn Ledger.pick_up(edit self, at: Size, position: Size) {
  require @load == :nothing and at < @cells.size and position < @cells[at].things.size
  spec pile = old @cells[at].things

  claim @load == :thing(pile[position], at)
  claim @cells[at].things == pile[..position] + pile[position + 1..]
  claim same_except(@cells, old @cells, at)

  @load = :thing(@cells[at].things.remove(position), at)
  @last_put = none
}

// Puts a carried thing on the lawn, on top of its pile unless it's given a lower position there.
pub fn Ledger.lay(edit self, at: Size, position: Size? = none) {
  require at < @cells.size
  spec pile = old @cells[at].things

  claim if old @load is :thing(thing, _) {
    @cells[at].things
      == if position is some(k) and k < pile.size {
        pile[..k] + [thing] + pile[k..]
      } else {
        pile + [thing]
      }
  }

  claim @load == :nothing and same_except(@cells, old @cells, at)
  claim if old @load is :thing(thing, _) { @last_put_thing() == thing }

  :thing(carried, _) = @load else panic("no thing is being carried")
  height = @cells[at].things.size
  slot = min(position else height, height)
  @cells[at].things.insert(slot, carried)
  @last_put = :lying(at, slot)
  @load = :nothing
}

// The carried thing becomes a ball's latest find. It counts as met where it last lay, or else at
// `met_at`.
pub fn Ledger.put_on(edit self, ball: Size, met_at: Size? = none) {
  require ball < @spirals.size and @spirals[ball].layers.size > 0
  require @spirals[ball].worn < most_worn

  claim if old @load is :thing(thing, from) {
    @spirals[ball].layers
      == old @spirals[ball].layers
        + [Layer { from: met_at else from, snow: 0, dye: none, things: [thing] }]
  }

  claim @spirals[ball].worn == old @spirals[ball].worn + 1
  claim @load == :nothing and same_except(@spirals, old @spirals, ball)
  claim if old @load is :thing(thing, _) { @last_put_thing() == thing }

  :thing(carried, source) = @load else panic("no thing is being carried")
  @last_put = :in_ball(ball, @spirals[ball].layers.size, 0)
  @spirals[ball].put_on(carried, met_at else source)
  @load = :nothing
}

pub fn Ledger.take_off(edit self, ball: Size, layer: Size) {
  require @load == :nothing and ball < @spirals.size
  require @spirals[ball].wound() <= layer < @spirals[ball].layers.size
  spec before = old @spirals[ball].layers

  claim @load == :thing(before[layer].things[0], before[layer].from)
  claim @spirals[ball].layers == before[..layer] + before[layer + 1..]
  claim same_except(@spirals, old @spirals, ball)

  taken = @spirals[ball].take_off(layer)
  @load = :thing(taken.things[0], taken.from)
  @last_put = none
}
