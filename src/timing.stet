// What the pause before a move says about it.
import math { tau }
import ./pegs { Move }

// What the players did during a pause. `seconds` is how long that usually takes, and `spread` is
// the standard deviation of its logarithm. These are estimates, and not measurements.
pub table Pause | seconds: F64 | spread: F64 {
  installment   | 2.5          | 0.55
  correction    | 6.0          | 0.8
  play          | 9.0          | 0.65
  count         | 11.0         | 0.55
  new_deal      | 55.0         | 0.45
  anything      | 12.0         | 1.4
}

// Any pause may be stretched by a trip to the bar, or cut short by pegging late.
const interruption_chance = 0.04

// How one game's pauses run.
pub type Pace =
  | scaled(F64)     // Everything takes this many times as long as usual.
  | uniform(Curve)  // All kinds of pause look alike, as in a log that was typed in afterward.

pub const usual_pace = Pace.scaled(1.0)

// A log-normal curve.
pub data Curve { center: F64, spread: F64 }

// Returns the paces to try on these moves, each with the chance that a game has it.
pub fn paces(moves: [Move]) -> List<(Pace, F64)> {
  var found: List<(Pace, F64)> = [
    (usual_pace, 0.5),
    (:scaled(0.6), 0.2),
    (:scaled(1.7), 0.2),
    (:scaled(0.35), 0.045),
    (:scaled(2.8), 0.045),
  ]

  if moves.size > 1 { found.push((:uniform(curve_of(moves)), 0.01)) }
  found
}

// Fits one curve to all the pauses. It's no narrower than an ordinary pause's, or a short game
// would fit it by chance.
fn curve_of(moves: [Move]) -> Curve {
  lengths = List.filled_by(moves.size - 1, at => {
    log_length((moves[at + 1].time.at - moves[at].time.at).float_seconds())
  })

  center = lengths.sum() / F64(lengths.size)
  variance = lengths.sum(length => (length - center).powi(2)) / F64(lengths.size)
  Curve { center, spread: max(variance.sqrt(), Pause.count.spread) }
}

// Returns the log of how likely a pause of this kind is to last so long.
pub fn Pace.log_odds(self, pause: Pause, length: Duration) -> F64 {
  usual = @curve(pause).density(length)
  interrupted = usual_pace.curve(:anything).density(length)
  ((1.0 - interruption_chance) * usual + interruption_chance * interrupted).ln()
}

fn Pace.curve(self, pause: Pause) -> Curve {
  match self {
    :scaled(factor) => Curve { center: log_length(factor * pause.seconds), spread: pause.spread }
    :uniform(curve) => curve
  }
}

fn Curve.density(self, length: Duration) -> F64 {
  deviations = (log_length(length.float_seconds()) - @center) / @spread
  (-0.5 * deviations * deviations).exp() / (@spread * tau.sqrt())
}

// A second is added because two moves may have the same time.
fn log_length(seconds: F64) -> F64 { (seconds + 1.0).ln() }

test "a pause suggests what the players were doing, but rules nothing out" {
  expect usual_pace.log_odds(:installment, 2s) > usual_pace.log_odds(:count, 2s)
  expect usual_pace.log_odds(:count, 12s) > usual_pace.log_odds(:new_deal, 12s)
  expect usual_pace.log_odds(:new_deal, 60s) > usual_pace.log_odds(:play, 60s)
  expect usual_pace.log_odds(each(Pause.all), each(0s, 1h)) > -15.0
}
