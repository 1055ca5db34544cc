// The whole yard, and everything that moves in it. Nothing here needs a GPU.
import shading { Vec2, Vec3, mix, saturate, vec2 }
import ./ball { Ball, Spot, are_paired, are_solid, jostle, moved_only_to_rest, only_moved, pack }
import ./building { Landing }
import ./child { Child, call_off }
import ./dice { Dice }
import ./disc { Disc }
import ./litter
import ./paint { Spill }
import ./prints { Prints }
import ./refusal { Refusal }
import ./rules/cell { Paint, Thing }
import ./rules/ledger { Ledger, StackRefusal }
import ./rules/spiral { Spiral }
import ./rules/tally { Tally }
import ./snowman { disc_of, give_way }
import ./thaw { Thaw }
import ./undo/origin { Origin }
import ./undo/promises
import ./undo/room { leaves_alone, make_room, room_at }
import ./weather { Season, Weather, step_seconds }
import ./wind
import ./yard { Yard }

// A small ball is hard to hit, so a miss by this many cells counts.
pub const near_miss: F32 = 4

// These run from 0 to 1, and follow the season gradually. `dusk` is the dark of a snowfall, `frost`
// is the snow on the hedge and the trees, `warmth` melts the balls, and `bloom` is how far the
// flowers have opened.
pub data Mood { dusk: F32 = 0, frost: F32 = 1, warmth: F32 = 0, bloom: F32 = 0 }

fn Mood.step(edit self, season: Season) {
  claim if old @warmth == 0 and season != :thaw { @warmth == 0 }

  @dusk = mix(@dusk, if season == :snowfall { 1 } else { 0 }, step_seconds / 2.2)
  @frost = saturate(@frost + step_seconds / (if season is :thaw | :spring { -16 } else { 6 }))
  @warmth =
    saturate(@warmth + step_seconds / (if @frost < 0.4 and season == :thaw { 6 } else { -1 }))
  @bloom = saturate(@bloom + step_seconds / (if season == :spring { 9 } else { -3 }))
}

// `origin` is that of the last carry, for as long as there's one to undo.
pub type World {
  pub readonly yard: Yard,
  pub readonly ledger: Ledger,
  pub readonly weather: Weather,
  pub readonly balls: List<Ball> = [],
  pub readonly children: List<Child> = [],
  pub readonly prints: Prints = Prints(),
  pub readonly thaw: Thaw = Thaw(),
  pub readonly mood: Mood = Mood {},
  pub readonly time: F64 = 0,
  pub readonly origin: Origin? = none,
  spills: List<Spill>,
  dice: Dice,
}
  // What the ledger counts as rolled up is in the balls that can be seen, and none of them is
  // hollow.
  claim are_paired(@balls, @ledger.spirals)
  claim are_solid(@balls)
  // Only the player adds things to the yard, and nothing takes back meltwater or what fell.
  claim every method except [sprinkle] { @ledger.scattered == old @ledger.scattered }
  claim every method {
    @ledger.meltwater >= old @ledger.meltwater and @ledger.fallen >= old @ledger.fallen
  }
  // Only a thaw ends the cold, and in the cold no ball loses anything but what's taken off it.
  claim every method {
    if old @mood.warmth == 0 and @weather.season != :thaw { @mood.warmth == 0 }
  }
  claim every method except [take_off, pick_up_again, undo] {
    if @mood.warmth == 0 { only_grow(@ledger.spirals, old @ledger.spirals) }
  }
  // Nothing that's wound in can be picked out, by the hand or by Undo.
  claim every method except [step, move_balls] {
    every k, was in old @ledger.spirals {
      @ledger.spirals[k].layers[..was.wound()] == was.layers[..was.wound()]
    }
  }
  // A carry is remembered until the next one, an Undo, or the melting of its ball.
  claim every method except [lift, pick_up, take_off, lift_again, pick_up_again, undo] {
    identical(@origin, old @origin)
      or (@origin is none and old @origin is some(origin) and origin.has_melted(@ledger.spirals))
  }

spec fn only_grow(now: [Spiral], before: [Spiral]) -> Bool {
  now.size >= before.size and every k, was in before { now[k].has_core(was) }
}

spec fn face_the_same_way(now: [Ball], before: [Ball]) -> Bool {
  now.size == before.size and every k, was in before {
    now[k].spiral == was.spiral and identical(now[k].spin, was.spin)
  }
}

// The thing of the last carry, in the hand or wherever it has got to, unless it's been wound in.
pub spec fn World.loose_thing(self) -> Thing? {
  if @ledger.load is :thing(thing, _) { return thing }
  if @ledger.last_put is some(:in_ball(number, layer, _))
      and layer < @ledger.spirals[number].wound() {
    return none
  }

  @ledger.last_put_thing()
}

pub fn World.new(yard: Yard, seed: Int) -> World {
  var ledger = Ledger(yard.cell_count()), dice = Dice(seed)
  weather = Weather(yard, edit ledger)
  litter.strew(edit ledger, yard, edit dice)
  paint.set_out_pots(edit ledger, yard, edit dice)
  spills = paint.tip_pots(ledger, yard)
  World { yard, ledger, weather, spills, dice }
}

pub fn World.let_children_in(edit self) {
  for (share, heading) in [(vec2(0.08, 0.5), vec2(1, 0)), (vec2(0.85, 0.2), vec2(-1, 0))] {
    at = @yard.size() * share
    @children.push(Child { at, heading, goal: at })
  }
}

pub fn World.pour(edit self, color: Paint, at: Vec2) {
  paint.pour(edit @ledger, @yard, color, @dice.near(at, 2), @dice.between(3, 6))
}

pub fn World.sprinkle(edit self, at: Vec2, handful: Size) {
  spec before = old @ledger.scattered
  claim @ledger.scattered.size == before.size + (if before.size < 2000 { 1 } else { 0 })
  claim @ledger.scattered[..before.size] == before

  litter.sprinkle(edit @ledger, @yard, edit @dice, at, handful)
}

// ## The balls

// A ball goes by the number of its spiral.
pub fn World.ball(self, number: Size?) -> read Ball? {
  @balls.first_where(ball => ball.spiral == number)
}

// The room that a ball takes, as `disc_of` gives it.
pub fn World.disc(self, number: Size) -> Disc { disc_of(@balls[@index_of(number)], @ledger) }

// Each ball that isn't being carried, and the room that it takes.
pub fn World.discs(self) -> List<(Size, Disc)> {
  @balls.filter_map(ball => {
    if @ledger.load == :ball(ball.spiral) { none } else { (ball.spiral, disc_of(ball, @ledger)) }
  })
}

// Of two balls that overlap, the smaller is in front.
pub fn World.ball_under(self, at: Vec2, slack: F32 = near_miss) -> Size? {
  (number, nearest) = try @discs().min_by(((_, disc)) => (disc.distance_to(at), disc.radius))
  if nearest.distance_to(at) <= slack { number } else { none }
}

pub fn World.pack(edit self, at: Vec2) -> Size? {
  @balls.push(try pack(edit @ledger, @yard, at))
  @balls.last()?.spiral
}

pub fn World.push(edit self, number: Size, velocity: Vec2) {
  call_off(edit @children, number)
  for edit ball in @balls {
    if ball.spiral == number { ball.push(velocity) }
  }
}

// ## Building

pub fn World.lift(edit self, number: Size) -> StackRefusal? {
  // A lift that's refused isn't a carry.
  claim every was in old @balls {
    if was.spiral == number {
      identical(
        @origin,
        if result is none {
          some(Origin.of_ball(was, (old @ledger.rests_on).get(number)))
        } else {
          old @origin
        },
      )
    }
  }

  call_off(edit @children, number)
  origin = Origin.of_ball(@balls[@index_of(number)], @ledger.rests_on.get(number))
  refusal = @ledger.lift(number)
  if refusal is none { @origin = origin }
  refusal
}

pub fn World.pick_up(edit self, cell: Size, position: Size) {
  @origin = :pile(cell, position)
  @ledger.pick_up(cell, position)
}

pub fn World.take_off(edit self, number: Size, layer: Size) {
  claim every was in old @balls {
    if was.spiral == number {
      identical(
        @origin,
        some(
          Origin.outfit(
            number,
            was.spots[layer].side,
            (old @ledger.spirals)[number].layers[layer].from,
          )
        ),
      )
    }
  }

  claim face_the_same_way(@balls, old @balls)

  k = @index_of(number)
  @origin = :outfit(number, @balls[k].spots[layer].side, @ledger.spirals[number].layers[layer].from)
  @ledger.take_off(number, layer)
  @balls[k].spots.remove(layer)
}

fn World.index_of(self, number: Size) -> Size {
  @balls.find_where(ball => ball.spiral == number) else panic("that ball has melted")
}

pub fn World.carry(edit self, to: Vec2) {
  claim only_moved(@balls, old @balls)

  for edit ball in @balls {
    if @ledger.load == :ball(ball.spiral) {
      (ball.at, ball.velocity) = (@yard.keep_inside(to, ball.radius), Vec2.zero())
    }
  }
}

// Lets go of any load, and returns why it didn't go on the ball that it was over.
pub fn World.put_down(edit self, hand: Vec2) -> Refusal? {
  claim @ledger.load == :nothing and identical(@origin, old @origin)
  claim face_the_same_way(@balls, old @balls)
  claim if old @ledger.load is :thing(thing, _) { @loose_thing() == thing }
  claim if old @ledger.load is :ball(number) {
    only_moved(@balls, old @balls)
      and @ledger.spirals == old @ledger.spirals
      and every other: Size {
        other == number or @ledger.rests_on.get(other) == (old @ledger.rests_on).get(other)
      }
  }

  landing = try Landing.of(self, hand)
  if @ledger.load is :ball(number) { @put_ball(number, landing) } else { @put_thing(landing) }
  landing.refusal
}

fn World.put_ball(edit self, number: Size, landing: Landing) {
  claim moved_only_to_rest(@balls, old @balls)

  @carry(@ball(landing.onto)?.at else landing.place.center)
  top = landing.onto else return @ledger.set_down()
  call_off(edit @children, top)
  edit lower = @balls[@index_of(top)]
  lower.last_foot = lower.at
  @ledger.stack(number, top)
}

fn World.put_thing(edit self, landing: Landing) {
  number = landing.onto else return @ledger.lay(@yard.cell_at(landing.place.center))
  k = @index_of(number)
  spot = @balls[k].spot_at(landing.place.center - @disc(number).center)
  @ledger.put_on(number)
  @balls[k].spots.push(spot)
}

// ## Undoing

// `refusal` is why an Undo did nothing. If it sent back a ball, `disturbed` has each ball that it
// moved, and each that stood in a snowman, which it may have set free.
pub data Undone { refusal: Refusal? = none, disturbed: List<Size> = [] }

// Sends back the load of the last carry, which may still be in the hand, or else says why not.
pub fn World.undo(edit self) -> Undone {
  claim promises.moves_no_snow(@ledger, old @ledger) and Tally.of(@ledger) == Tally.of(old @ledger)
  claim promises.keeps_each_ball(self, old self)
  claim promises.returns_ball_to_lawn(self, old self, result.refusal)
  claim promises.returns_ball_to_snowman(self, old self, result.refusal)
  claim promises.returns_thing_to_outfit(self, old self, result.refusal)
  claim promises.works_once(self, old self, result.refusal)

  // It sets no ball rolling, and a ball at rest gathers nothing.
  claim moved_only_to_rest(@balls, old @balls)

  origin = @origin else return Undone { refusal: :nothing_to_undo }
  if @why_not_return(origin) is some(refusal) { return Undone { refusal } }

  // The load goes back into the hand, and from there to its origin.
  standing = @balls.map(ball => ball.spiral).filter(ball => @ledger.is_in_snowman(ball))
  var disturbed = List<Size>()
  match origin {
    :lawn(number, place) => {
      @lift_again(number)
      disturbed = standing + @return_to_lawn(number, place)
    }
    :snowman(number, lower) => {
      @lift_again(number)
      disturbed = standing + @return_to_snowman(number, lower)
    }
    :pile(cell, position) => {
      @pick_up_again()
      @ledger.lay(cell, position: position)
    }
    :outfit(number, side, met_at) => {
      @pick_up_again()
      @return_to_outfit(number, side, met_at)
    }
  }

  @origin = none
  Undone { disturbed }
}

// Only another carry could have made a snowman taller, but rolling and melting change weights.
fn World.why_not_return(self, origin: Origin) -> Refusal? {
  match origin {
    :lawn(_, _) => none
    :snowman(number, lower) => @ledger.why_not_stack(number, lower).map(_ => Refusal.outgrown)
    :pile(_, _) | :outfit(_, _, _) => {
      some(:in_ball(number, layer, _)) = @ledger.last_put else return none
      if layer < @ledger.spirals[number].wound() { :wound_in } else { none }
    }
  }
}

fn World.lift_again(edit self, number: Size) {
  claim @ledger.load == :ball(number) and identical(@balls, old @balls)

  if @ledger.load == :ball(number) { return }
  if @lift(number) is not none { panic("only a later carry could have built on that ball") }
}

// A thing that's still in the hand hasn't been put anywhere.
fn World.pick_up_again(edit self) {
  place = @ledger.last_put else return
  match place {
    :lying(cell, position) => @pick_up(cell, position)
    :in_ball(number, layer, _) => @take_off(number, layer)
  }
}

// Returns the balls that have moved. A carry may have ended just where it began.
fn World.return_to_lawn(edit self, number: Size, place: Disc) -> List<Size> {
  claim if old @ledger.load == :ball(number) { @ledger.is_lone(number) }
  claim moved_only_to_rest(@balls, old @balls)

  k = @index_of(number)
  at = room_at(place, @balls[k].radius, @balls, @ledger, @yard)
  has_moved = at != @balls[k].at
  (@balls[k].at, @balls[k].velocity) = (at, Vec2.zero())
  @ledger.set_down()
  others = @clear_round(number)
  if has_moved { others + [number] } else { others }
}

// Returns the balls that have moved.
fn World.return_to_snowman(edit self, number: Size, lower: Size) -> List<Size> {
  claim moved_only_to_rest(@balls, old @balls)

  @put_ball(number, Landing { place: @disc(lower), onto: lower })
  @clear_round(number) + [number]
}

fn World.return_to_outfit(edit self, number: Size, side: Vec3, met_at: Size) {
  edit ball = @balls[@index_of(number)]
  @ledger.put_on(number, met_at: met_at)
  ball.spots.push(Spot { side, radius: ball.radius, ball_at: ball.at })
}

// Returns the balls that have moved to make room.
fn World.clear_round(edit self, returned: Size) -> List<Size> {
  claim identical(@ledger, old @ledger) and only_moved(@balls, old @balls)
  claim moved_only_to_rest(@balls, old @balls) and leaves_alone(returned, @balls, old @balls)

  stops = make_room(edit @balls, returned, @ledger, @yard)

  // A child who held on would push its ball straight back.
  for stop in stops { call_off(edit @children, stop.ball) }
  stops.filter(stop => stop.has_moved).map(stop => stop.ball)
}

// ## Time

pub fn World.prolong_winter(edit self) { @weather.prolong_winter() }

pub fn World.begin(edit self, season: Season) {
  if @weather.season == :spring and season == :snowfall {
    @thaw.show_slides(wind.blow(edit @ledger, @yard, edit @dice))
  }

  @weather.begin(season)
  if season == :winter { @spills = paint.tip_pots(@ledger, @yard) }
}

pub fn World.step(edit self) {
  @time += step_seconds
  @weather.step(edit @ledger)
  if @weather.is_over(@ledger) { @begin(@weather.season.next) }
  @mood.step(@weather.season)
  for edit spill in @spills { spill.step(edit @ledger, @yard, edit @dice) }
  @spills.retain(spill => spill.is_running())
  @thaw.step(@weather.season == :snowfall)
  @move_children()
  prove only_grow(@ledger.spirals, old @ledger.spirals)
  @move_balls()

  // The number of a ball that has melted will be given to another.
  if @origin?.has_melted(@ledger.spirals) == true { @origin = none }
  @prints.step(@ledger, @yard, @weather.season == :snowfall)
}

fn World.move_children(edit self) {
  may_roll = @weather.season == :winter
  for edit child in @children {
    stride = child.stride
    child.step(edit @balls, edit @ledger, @yard, edit @dice, may_roll)
    @prints.follow_child(child, stride)
  }
}

fn World.move_balls(edit self) {
  jostle(edit @balls, @ledger)
  for edit ball in @balls {
    invariant are_paired(@balls, @ledger.spirals)

    ball.roll(edit @ledger, @yard)
    @prints.follow_ball(ball)
    @thaw.melt(edit ball, edit @ledger, @yard, @mood.warmth)
  }

  @balls.retain(ball => not ball.spots.is_empty())
  give_way(edit @balls, @ledger, @yard)
}
