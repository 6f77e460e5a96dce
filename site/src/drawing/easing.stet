// Goes smoothly from 0 to 1 as `value` goes from `start` to `end`.
pub fn ease(start: F64, end: F64, value: F64) -> F64 {
  done = ((value - start) / (end - start)).clamp(0.0, 1.0)
  done * done * (3.0 - 2.0 * done)
}

expect ease(2.0, 4.0, 1.0) == 0.0 and ease(2.0, 4.0, 3.0) == 0.5 and ease(2.0, 4.0, 9.0) == 1.0
