// Everything that the page says in words and numbers.
import ./ball { radius_of }
import ./building { Landing }
import ./hand { Tool }
import ./litter { most_things }
import ./refusal { Refusal }
import ./rules/cell { Kind }
import ./rules/spiral { Spiral }
import ./rules/tally { Tally }
import ./session { Session }
import ./yard { cell_meters }

// `x` and `y` are where the middle of its top goes, in CSS pixels. It `lets_taps_through` at first,
// since its Close button may appear right under a double tap.
pub data Caption { size: Text, contents: Text, x: F32, y: F32, lets_taps_through: Bool }

// There's a caption only while a slice is open.
pub data Readout {
  tool: Tool = :roll,
  tally: Tally = Tally {},
  hint: Text = "",
  can_slice: Bool = false,
  caption: Caption? = none,
}

pub fn Readout.of(session: Session) -> Readout {
  Readout {
    tool: session.hand.tool,
    tally: Tally.of(session.world.ledger),
    hint: hint(session),
    can_slice: session.slicer.ball is not none,
    caption: caption(session),
  }
}

fn hint(session: Session) -> Str {
  if session.hand.refusal is some(refusal) { return reason_for(refusal) }
  if Landing.of(session.world, session.hand.at) is some(landing) { return forecast(landing) }
  if obstacle(session) is some(why) { return why }
  if session.slicer.is_open { return "Point at the spiral to see where that snow lay." }
  match (session.hand.tool, session.world.weather.season) {
    (:pour(_), _) => "Drag to pour paint on the snow, then roll through it."
    (:scatter, _) => "Drag to scatter things. Each handful is different."
    (:build, _) => "Drag a ball onto a heavier one, or a thing onto a ball."
    (:roll, :winter) => "Drag on sunny snow to roll a ball. Tap a ball to slice it."
    (:roll, :thaw) => "The thaw has come. What was gathered last drops first."
    (:roll, :spring) => "Each ring is part of a journey. It will snow again soon."
    (:roll, :snowfall) => "Fresh powder is falling. It will stick once the sun is up."
  }
}

fn forecast(landing: Landing) -> Str {
  if landing.refusal is some(refusal) { return reason_for(refusal) }
  if landing.onto is none {
    "Let go to put it on the lawn."
  } else {
    "Let go to put it on the ball."
  }
}

table reason_for(refusal: Refusal) -> Str {
  :stacking(:not_on_top) => "Another ball rests on that. Take the top one first."
  :stacking(:too_heavy)  => "Too heavy to go on top, so it lands beside."
  :stacking(:too_tall)   => "Three balls is the most, so this one lands beside."
  :fully_dressed         => "A ball wears twelve things at most, so this one falls."
  :nothing_to_undo       => "There's nothing to undo."
  :outgrown              => "That ball is now too heavy to go back on top."
  :wound_in              => "That's wound into a ball now, so it can't go back."
}

// Why the player's press is doing nothing.
fn obstacle(session: Session) -> Str? {
  (hand, world) = (session.hand, session.world)
  if hand.held is some(number) and world.ledger.is_in_snowman(number) {
    return "A snowman won't roll. Take it apart with Build."
  }

  if not hand.is_pressed or hand.held is not none { return none }
  is_bare = world.ledger.cells[world.yard.cell_at(hand.at)].snow == 0
  match hand.tool {
    :build if hand.aim is none => "Your hand is empty. Start on a ball or a thing."
    :scatter if world.ledger.scattered.size >= most_things => "Your pockets are empty."
    :roll | :pour(_) if is_bare => "There's no snow here."
    :roll => "There isn't enough damp snow here. Try in the sun."
    else => none
  }
}

fn caption(session: Session) -> Caption? {
  if not session.slicer.is_open { return none }
  sliced = session.world.ledger.spirals[try session.slicer.ball]
  plate = session.layout().open_plate()
  Caption {
    size: size_of(sliced),
    contents: contents_of(sliced),
    x: plate.center.x,
    y: plate.center.y + plate.radius,
    lets_taps_through: session.pointer.is_tapping(),
  }
}

fn size_of(sliced: Spiral) -> Text {
  centimeters = radius_of(sliced.snow) * cell_meters * 200
  "{centimeters.to_fixed(0)} cm across, {(F64(sliced.snow) / 1000).to_fixed(0)} kg"
}

fn contents_of(sliced: Spiral) -> Text {
  things = sliced.layers.flat_map(layer => layer.things)
  var parts = List<Text>()
  for kind in Kind.all {
    (singular, plural) = nouns(kind)
    count = things.count(thing => thing.kind == kind)
    if count > 0 { parts.push(count.with_noun(singular, plural)) }
  }

  if parts.is_empty() { "No leaves or pebbles" } else { parts.join(", ") }
}

table nouns(kind: Kind) -> (Str, Str) {
  :maple_leaf => ("maple leaf", "maple leaves")
  :birch_leaf => ("birch leaf", "birch leaves")
  :pebble     => ("pebble", "pebbles")
  :berry      => ("berry", "berries")
  :cone       => ("fir cone", "fir cones")
  :twig       => ("twig", "twigs")
  :carrot     => ("carrot", "carrots")
  :mitten     => ("lost mitten", "lost mittens")
  :pot        => ("paint pot", "paint pots")
}
