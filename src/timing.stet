// What the pause before a move says about it.
import math { tau }
import ./pegs { Move }

// What the players did during a pause. `seconds` is how long that usually takes, and `spread` is
// the standard deviation of its logarithm. These are estimates, and not measurements.
pub table Pause | seconds: F64 | spread: F64 {
  installment   | 2.5          | 0.55
  correction    | 6.0          | 0.8
  play          | 9.0          | 0.65
  count         | 11.0         | 0.55
  new_deal      | 55.0         | 0.45
  anything      | 12.0         | 1.4
}

// Any pause may be stretched by a trip to the bar, or cut short by pegging late.
const interruption_chance = 0.04

// About this many of a game's pauses come before a new deal.
pub const share_of_new_deals = 0.12

// The pause before a new game is like one before a new deal, unless the players take a break.
// It's never cut short, since the cards have to be gathered and dealt.
const long_break_chance = 0.3
const long_break = Curve { center: log_length(180.0), spread: 1.0 }

// How one game's pauses run.
pub type Pace =
  | scaled(F64)     // Everything takes this many times as long as usual.
  | uniform(Curve)  // All kinds of pause look alike, as in a log that was typed in afterward.

pub const usual_pace = Pace.scaled(1.0)

// A log-normal curve.
pub data Curve { center: F64, spread: F64 }

const scaled_paces: List<(Pace, F64)> = [
  (usual_pace, 0.5),
  (:scaled(0.6), 0.2),
  (:scaled(1.7), 0.2),
  (:scaled(0.35), 0.045),
  (:scaled(2.8), 0.045),
]

// Returns the paces to try on these moves, each with the chance that a game has it.
pub fn paces(moves: [Move]) -> List<(Pace, F64)> {
  var found = scaled_paces
  if moves.size > 1 { found.push((:uniform(curve_of(moves)), 0.01)) }
  found
}

// Returns the pace that fits these moves' pauses best, without working out what each was for.
pub fn rough_pace(moves: [Move]) -> Pace {
  (best, _) = scaled_paces.max_by(((pace, chance)) => {
    var odds = chance.ln()
    for at in 1..moves.size {
      length = moves[at].time.at - moves[at - 1].time.at
      mid_deal = (1.0 - share_of_new_deals) * pace.mid_deal_density(length)
      odds += (mid_deal + share_of_new_deals * pace.density(:new_deal, length)).ln()
    }

    odds
  }) else panic("there are several paces")

  best
}

// Fits one curve to all the pauses. It's no narrower than an ordinary pause's, or a short game
// would fit it by chance.
fn curve_of(moves: [Move]) -> Curve {
  lengths = List.filled_by(moves.size - 1, at => {
    log_length((moves[at + 1].time.at - moves[at].time.at).float_seconds())
  })

  center = lengths.sum() / F64(lengths.size)
  variance = lengths.sum(length => (length - center).powi(2)) / F64(lengths.size)
  Curve { center, spread: max(variance.sqrt(), Pause.count.spread) }
}

// Returns the log of how likely a pause of this kind is to last so long.
pub fn Pace.log_odds(self, pause: Pause, length: Duration) -> F64 { @density(pause, length).ln() }

// Returns how many times likelier a pause is to last so long between games than within a deal.
pub fn Pace.break_ratio(self, length: Duration) -> F64 {
  prompt = (1.0 - long_break_chance) * @curve(:new_deal).density(length)
  (prompt + long_break_chance * long_break.density(length)) / @mid_deal_density(length)
}

fn Pace.mid_deal_density(self, length: Duration) -> F64 {
  0.2 * @density(:installment, length) + 0.4 * (@density(:play, length) + @density(:count, length))
}

fn Pace.density(self, pause: Pause, length: Duration) -> F64 {
  usual = @curve(pause).density(length)
  interrupted = usual_pace.curve(:anything).density(length)
  (1.0 - interruption_chance) * usual + interruption_chance * interrupted
}

fn Pace.curve(self, pause: Pause) -> Curve {
  match self {
    :scaled(factor) => Curve { center: log_length(factor * pause.seconds), spread: pause.spread }
    :uniform(curve) => curve
  }
}

fn Curve.density(self, length: Duration) -> F64 {
  deviations = (log_length(length.float_seconds()) - @center) / @spread
  (-0.5 * deviations * deviations).exp() / (@spread * tau.sqrt())
}

// A second is added because two moves may have the same time.
fn log_length(seconds: F64) -> F64 { (seconds + 1.0).ln() }

test "a pause suggests what the players were doing, but rules nothing out" {
  expect usual_pace.log_odds(:installment, 2s) > usual_pace.log_odds(:count, 2s)
  expect usual_pace.log_odds(:count, 12s) > usual_pace.log_odds(:new_deal, 12s)
  expect usual_pace.log_odds(:new_deal, 60s) > usual_pace.log_odds(:play, 60s)
  expect usual_pace.log_odds(each(Pause.all), each(0s, 1h)) > -15.0
}
