// How wide the drawings are, in their own units. On a small screen they show less, so that their
// words and handles don't shrink.

var window_width = Window.size().0

pub live width = F64(@window_width.clamp(420, 1200))

// This matches the breakpoint in style.css.
pub live has_two_columns = @window_width >= 1140

task follow_window {
  loop {
    await Window.wait_for(["resize"])
    @window_width = Window.size().0
  }
}

// Where a pointer is, in the units of a drawing of the full width.
pub fn point(event: PointerEvent) -> (F64, F64) {
  (event.x * @width / event.width, event.y * @width / event.width)
}
