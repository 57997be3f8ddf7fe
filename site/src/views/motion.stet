// What the page's animations have in common.
pub fn prefers_stillness() -> Bool { Window.matches_media("(prefers-reduced-motion: reduce)") }

pub type Frames { last: F64? = none }

pub fn Frames.new() -> Frames { Frames {} }

// The time since the frame before. A hidden tab gets no frames, so a long gap counts as a short
// one.
pub fn Frames.seconds_until(edit self, now: F64) -> F64 {
  gap = now - (@last else now)
  @last = now
  min(gap, 100.0) / 1000.0
}
