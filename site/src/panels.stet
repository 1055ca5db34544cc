// The room that style.css gives to the words and the buttons, in CSS pixels. app.tests measures
// them on the real page.

pub const toolbar_height = 60
pub const caption_height = 90

// In a window no wider than this, the words of each sign may wrap.
const widest_phone = 420

// From this width up, both signs fit in one row, even once the tally has grown to millions.
const width_for_one_row = 800

// From this width up, the plate fits in the corner beside the toolbar.
pub const width_for_plate_beside_toolbar = 1200

// How the hint and the tally lie along the top of the window, and how far down they reach.
pub table Signs | bottom: F32 {
  one_row       | 40
  two_rows      | 80
  wrapped       | 122
}

pub fn Signs.at_width(width: F32) -> Signs {
  if width <= widest_phone { return :wrapped }
  if width < width_for_one_row { :two_rows } else { :one_row }
}
