// What the arrow keys are asking of the hand.
import shading { Vec2 }
import ./hand { Tool }

// A carry is `paused` while the arrows cancel each other, so the hand keeps its load.
pub type Steering = idle | paused | toward(Vec2)

// `arrows` is the sum of those that are now down, or none if there are none. With any tool but
// Build, arrows that cancel each other count as none.
pub fn Steering.after(self, arrows: Vec2?, tool: Tool) -> Steering {
  sum = arrows else return :idle
  if sum.normalize() is some(heading) { return :toward(heading) }
  if self != :idle and tool == :build { :paused } else { :idle }
}
