// How fast the railway's time goes: Pause and Slow.

const slow_pace = 0.2

// For someone who has asked for less motion, nothing moves until they make it.
pub var is_paused = Window.matches_media("(prefers-reduced-motion: reduce)")
pub var is_slow = false

pub live pace = if @is_paused { 0.0 } else if @is_slow { slow_pace } else { 1.0 }

pub fn toggle_pause() { @is_paused = not @is_paused }
pub fn toggle_slow() { @is_slow = not @is_slow }

// Whatever sets the train going also ends a pause.
pub fn resume() { @is_paused = false }
