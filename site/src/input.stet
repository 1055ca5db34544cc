// Turns the pointer and the keys into requests, which wait here for the next frame.
import shading { Vec2, vec2 }
import widgets/shortcuts
import ./controls { arrow_of, commands }
import ./session { Request }

var requests: List<Request> = []
var listener = shortcuts.Listener()
var held_arrows: List<Vec2> = []

// The id of the pointer that's down.
var pressing: Int? = none

pub fn request(wanted: Request) { @requests.push(wanted) }

pub fn take_requests() -> List<Request> { @requests.take() }

// A key that's let go in another window is never reported.
task release_keys {
  loop {
    await Window.wait_for(["blur"])
    request(:shift(false))
    hold_arrows([])
  }
}

fn hold_arrows(take arrows: List<Vec2>) {
  var toward = Vec2.zero()
  for arrow in arrows { toward += arrow }
  request(:steer(if arrows.is_empty() { none } else { toward }))
  @held_arrows = arrows
}

pub fn press_key(event: KeyEvent) {
  request(:shift(event.shift))
  if @listener.press(event, commands) is some(command) and not event.repeat { request(command) }
  if arrow_of(event.key) is some(arrow) and not @held_arrows.has(arrow) {
    hold_arrows(@held_arrows + [arrow])
  }
}

pub fn release_key(event: KeyEvent) {
  request(:shift(event.shift))
  hold_arrows(@held_arrows.filter(arrow => arrow != arrow_of(event.key)))
}

// There's one hand in the yard, so a second finger is ignored.
fn is_second_finger(event: PointerEvent) -> Bool { @pressing is some(id) and id != event.id }

pub fn press_pointer(event: PointerEvent) {
  if is_second_finger(event) or event.button != 0 { return }
  @pressing = event.id
  request(:press(place_of(event)))
}

pub fn move_pointer(event: PointerEvent) {
  if not is_second_finger(event) { request(:point(place_of(event))) }
}

pub fn release_pointer(event: PointerEvent) {
  if is_second_finger(event) { return }
  @pressing = none
  request(:release)
}

fn place_of(event: PointerEvent) -> Vec2 { vec2(F32(event.x), F32(event.y)) }
