// The valley that's being played. It lives here and not with the scene, so it outlasts a lost GPU.
import ./rules/calendar { steps_per_second }
import ./rules/valley { Valley }

pub var valley = Valley(1)

// The time that has passed since the last step, as a fraction of one.
var unspent = 0.0

pub fn advance(seconds: F64) {
  @unspent += seconds * F64(steps_per_second)
  while @unspent >= 1.0 {
    @valley.step()
    @unspent -= 1.0
  }
}
