// What the pause before a move says about it.
import math { tau }

// What the players did during a pause. `seconds` is how long that usually takes, and `spread` is
// the standard deviation of its logarithm. These are estimates, and not measurements.
pub table Pause | seconds: F64 | spread: F64 {
  installment   | 2.5          | 0.55
  correction    | 6.0          | 0.8
  play          | 9.0          | 0.65
  count         | 11.0         | 0.55
  new_deal      | 55.0         | 0.45
  anything      | 12.0         | 1.4
}

// Any pause may be stretched by a trip to the bar, or cut short by pegging late.
const interruption_chance = 0.04

// Returns the log of how likely a pause of this kind is to last so long.
pub fn log_odds(pause: Pause, length: Duration) -> F64 {
  seconds = length.float_seconds()
  usual = density(pause, seconds)
  ((1.0 - interruption_chance) * usual + interruption_chance * density(:anything, seconds)).ln()
}

// A log-normal curve. A second is added because two moves may have the same time.
fn density(pause: Pause, seconds: F64) -> F64 {
  deviations = ((seconds + 1.0) / (pause.seconds + 1.0)).ln() / pause.spread
  (-0.5 * deviations * deviations).exp() / (pause.spread * tau.sqrt())
}

test "a pause suggests what the players were doing, but rules nothing out" {
  expect log_odds(:installment, 2s) > log_odds(:count, 2s)
  expect log_odds(:count, 12s) > log_odds(:new_deal, 12s)
  expect log_odds(:new_deal, 60s) > log_odds(:play, 60s)
  expect log_odds(each(Pause.all), each(0s, 1h)) > -15.0
}
