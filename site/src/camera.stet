// Fits the lawn and the balls into the window. Rows are the yard's, in cells, and bands are the
// window's, in CSS pixels. A scale is in cells to a pixel, so a larger one draws the view back.
// The functions are `inline`, since a frame with an open slice asks for the camera hundreds of
// times.
import shading { Camera2d, Vec2, vec2 }
import ./snowman { Skyline }

// A small ball that's carried along the top hedge is shown up to this many cells beyond it.
const carried_overhang: F32 = 2

pub data Span { top: F32, bottom: F32 }

pub inline fn Span.new(top: F32, bottom: F32) -> Span { Span { top, bottom } }

inline fn Span.height(self) -> F32 { @bottom - @top }

// Some rows that have to show within a band. The view meets every need in the same way: it draws
// back until the rows fit, and slides up or down until they're inside.
data Need { rows: Span, band: Span }

inline fn Need.least_scale(self) -> F32 { @rows.height() / @band.height() }

// Moves the place that's at the window's top left corner, no farther than it must.
inline fn Need.slide(self, top_left: Vec2, scale: F32) -> Vec2 {
  (least, most) = (@rows.bottom - @band.bottom * scale, @rows.top - @band.top * scale)
  vec2(top_left.x, min(max(top_left.y, least), most))
}

// The part of the window that's for the yard, and how many cells of hedge show around the lawn.
pub data Room { center: Vec2, size: Vec2, hedge: F32 }

inline fn Room.band(self) -> Span { Span(@center.y - @size.y / 2, @center.y + @size.y / 2) }

// `lawn` is the lawn's size. `clear` is the band between the signs and the toolbar, and
// `clear_width` is the part of it that the plate can always keep off.
//
// How high the balls reach is told twice, since the view answers at two speeds. `skyline` takes in
// each snowman up to its hat, but it eases, and it waits while the hand is at work so that the yard
// doesn't slide under it. `highest_middle` is the row of the highest ball's middle at this instant,
// or 0 if that's on the lawn. It keeps every ball within reach until the skyline has caught up.
pub data Framing {
  window: Vec2,
  lawn: Vec2,
  clear: Span,
  clear_width: F32,
  skyline: Skyline,
  highest_middle: F32,
}

// While the slice is open, the view only eases.
pub inline fn Framing.open_camera(self, room: Room) -> Camera2d { @wanted(room) }

// While it's closed, the view comes as near to the wanted one as it can with nothing under a panel.
pub inline fn Framing.closed_camera(self, room: Room) -> Camera2d {
  (wanted, need) = (@wanted(room), @lawn_need())
  width = max(@clear_width, @window.x / 4)
  scale = max(wanted.size.y / @window.y, max(need.least_scale(), @lawn.x / width))
  size = @window * scale
  Camera2d { top_left: need.slide(wanted.top_left + (wanted.size - size) / 2, scale), size }
}

// The lawn and its hedge fill the room, and the skyline's weight eases the view back for snowmen.
inline fn Framing.wanted(self, room: Room) -> Camera2d {
  usual_scale = ((@lawn + 2 * room.hedge) / room.size).max_abs_component()
  usual = @centered(room, usual_scale)
  if @skyline.weight == 0 {
    return Camera2d { top_left: usual, size: @window * usual_scale }
  }

  need = @snowmen_need(room)
  snowmen_scale = max(@scale_with_hedges(need, room), usual_scale)
  for_snowmen = need.slide(@centered(room, snowmen_scale), snowmen_scale)
  Camera2d {
    top_left: usual + (for_snowmen - usual) * @skyline.weight,
    size: @window * (usual_scale + (snowmen_scale - usual_scale) * @skyline.weight),
  }
}

// The place that's at the window's top left corner when the lawn is in the middle of the room.
inline fn Framing.centered(self, room: Room, scale: F32) -> Vec2 { @lawn / 2 - room.center * scale }

// The lawn and the balls above it go between the signs and the toolbar. In a window that's too
// small for that, they still get a quarter of its height.
inline fn Framing.lawn_need(self) -> Need {
  highest = min(@highest_middle - carried_overhang, @skyline.top * @skyline.weight)
  top = min(@clear.top, @window.y / 2)
  Need { rows: Span(highest, @lawn.y), band: Span(top, max(@clear.bottom, top + @window.y / 4)) }
}

// The snowmen go between the signs and the toolbar too, and get at least a quarter of the room.
inline fn Framing.snowmen_need(self, room: Room) -> Need {
  top = min(@clear.top, room.center.y)
  bottom = max(min(@clear.bottom, room.band().bottom), room.center.y + room.size.y / 4)
  Need { rows: Span(@skyline.top, @skyline.bottom), band: Span(top, bottom) }
}

// The least scale that meets a need, and lets the view slide for it with both hedges in the room.
inline fn Framing.scale_with_hedges(self, need: Need, room: Room) -> F32 {
  down_to_hedge = Need {
    rows: Span(need.rows.top, @lawn.y + room.hedge),
    band: Span(need.band.top, room.band().bottom),
  }

  up_to_hedge = Need {
    rows: Span(-room.hedge, need.rows.bottom),
    band: Span(room.band().top, need.band.bottom),
  }

  max(need.least_scale(), max(down_to_hedge.least_scale(), up_to_hedge.least_scale()))
}
