// Tells a tap from a second tap, and from a drag. Places are in CSS pixels.
import shading { Vec2 }

// A press that strays no more than this many pixels is a tap.
const tap_slack = 6

// A second tap follows within this many steps, and a finger lands it within this many pixels.
const double_tap_steps = 30
const double_tap_slack = 16

// What a press is, so far.
pub type Press =
  // The hand follows the pointer and uses its tool.
  | drag
  // It's on something that Roll or Build can take, and the hand holds that still. Letting go slices
  // it if it's a ball. If the pointer strays first, the press becomes a drag.
  | tap_in_yard
  // It opens the slice at once, and stays a tap however far it goes.
  | tap_on_plate
  // It repeats the tap that opened the slice, and does nothing, since the yard has begun to slide
  // aside. If the pointer strays, it counts as a new press from where it began.
  | second_tap

// Where a tap lands.
pub type Tapped = canvas(Vec2) | slice_button

// A tap that ended this many steps ago.
data RecentTap { tapped: Tapped, steps: Size = 0 }

// `press` is none while the pointer is up. `recent_tap` lasts for as long as a second one could
// follow it, even if another press comes between them.
pub type Pointer {
  pub readonly at: Vec2 = Vec2.zero(),
  press: Press? = none,
  pressed_at: Vec2 = Vec2.zero(),
  recent_tap: RecentTap? = none,
}

pub fn Pointer.new() -> Pointer { Pointer {} }

// Whether a tap here would repeat the last one.
pub fn Pointer.would_repeat(self, tapped: Tapped) -> Bool {
  match (@recent_tap?.tapped, tapped) {
    (some(:canvas(first)), :canvas(second)) => (second - first).length() <= double_tap_slack
    (some(:slice_button), :slice_button) => true
    else => false
  }
}

pub fn Pointer.begin(edit self, press: Press, at: Vec2) {
  (@press, @pressed_at, @at) = (press, at, at)
}

// Where a second tap began, if going to this place would show that it isn't one.
pub fn Pointer.false_second_tap(self, to: Vec2) -> Vec2? {
  if @press == :second_tap and @strays(to, double_tap_slack) { @pressed_at } else { none }
}

pub fn Pointer.move_to(edit self, to: Vec2) {
  @at = to
  if @press == :tap_in_yard and @strays(to, tap_slack) { @press = :drag }
}

fn Pointer.strays(self, to: Vec2, slack: F32) -> Bool { (to - @pressed_at).length() > slack }

// Returns what the press has turned out to be.
pub fn Pointer.release(edit self) -> Press? {
  if @press is some(:tap_in_yard | :tap_on_plate) { @remember(:canvas(@at)) }
  @press.take()
}

pub fn Pointer.remember(edit self, tapped: Tapped) { @recent_tap = RecentTap { tapped } }

pub fn Pointer.step(edit self) {
  if edit @recent_tap is some(tap) { tap.steps += 1 }
  if (@recent_tap?.steps else 0) > double_tap_steps { @recent_tap = none }
}

pub fn Pointer.leads_hand(self) -> Bool { @press is not some(:tap_in_yard | :second_tap) }

// Whether a tap is under way, or a second one could follow.
pub fn Pointer.is_tapping(self) -> Bool {
  @press is not (none | some(:drag)) or @recent_tap is not none
}
