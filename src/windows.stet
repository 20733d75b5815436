// Chooses the window: points that are this close in time, or closer, are never neighbors.
import ./settings { CountOrZero }

// The default depends on the delay, so each delay that's tried gets its own window.
pub data WindowRule { given: CountOrZero?, decorrelation: Int }

pub fn WindowRule.for_delay(self, delay: Int) -> Int {
  @given else (4 * max(@decorrelation, delay))
}
