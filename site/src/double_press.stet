// Beginning a game moves the focus to Toss, where a second press of the same key would throw a toss
// that wasn't aimed.
import browser

const longest_gap_ms = 500.0

// This is when the player last began a game, in milliseconds on the clock that stamps events.
var began_at: F64? = none

pub fn start_timing() { @began_at = window.performance.now() }

pub fn is_too_soon(event: KeyEvent) -> Bool {
  @began_at is some(began) and event.time_stamp - began <= longest_gap_ms
}
