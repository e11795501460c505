// How likely a reading of one deal is. Nothing here decides what's allowed: deal.stet does that.
// Odds are kept as natural logarithms, so that a long game's product doesn't round to zero.
import ./deal { Role, Stage, Tally, is_legal_count }
import ./pegs { Move, Seat }
import ./timing { Pace, Pause }

// How often each score came up, per million, in a million deals by the players in cards.tests.
// The rarest are rounded up, since people play differently, and they also miscount.
const hands: [Int; 30] = [
  7600, 600, 61000, 16000, 127000, 40000, 161000, 68000, 170000, 62000, 84000, 11000, 98000, 6000,
  33000, 4200, 31000, 6500, 1700, 0, 5900, 1700, 400, 200, 2900, 5, 5, 5, 70, 10,
]

const cribs: [Int; 30] = [
  72000, 6500, 237000, 37000, 205000, 53000, 148000, 49000, 86000, 23000, 28000, 2900, 34000, 1500,
  6300, 1100, 5800, 1000, 300, 0, 800, 400, 30, 20, 400, 5, 5, 5, 10, 5,
]

// The same for one score in the play, by its size. These two add up to a million between them.
const nondealer_plays: [Int; 16] = [
  0, 143000, 124000, 33000, 15000, 4800, 12000, 3000, 500, 40, 10, 10, 110, 50, 10, 1,
]

const dealer_plays: [Int; 16] = [
  0, 326000, 241000, 48000, 25000, 8700, 5600, 2900, 700, 270, 10, 10, 500, 100, 10, 1,
]

// The chance that the play has this many scores. Each one past the table is a fifth as likely.
const play_lengths = [0.001, 0.005, 0.25, 0.35, 0.26, 0.11, 0.025]
const usual_play_length = 3

// The rest are estimates of how people peg.
const dealer_forgets_to_peg = 0.03  // The dealer always scores in the play.
const second_installment = 0.07
const later_installment = 0.3
const odd_point_first = 0.2     // The 1 for the jack is usually counted last.
const installment_of_19 = 0.05  // No usual way of counting a hand has such a step.
const pegs_too_many = 0.03
const pegs_too_few = 0.005
const pegs_count_again = 0.5  // Given that something has just been taken back late.
const corrects_hand_after_crib = 0.15
const corrects_play_after_count = 0.02
const leaves_count_at_19 = 0.0005
const leaves_count_over_29 = 0.00005
const stops_count_at_121 = 0.2
const stops_in_mid_deal = 0.2
const unexplained_move = 1e-6
const impossible = 1e-12

// How a deal came to an end.
pub type Ending = all_counted | game_won | log_stopped

// A move, with what its neighbors say about it.
pub type Clue {
  pub readonly move: Move,
  corrected_points: Int,  // What's left if the player's next move is a correction to this one.
  pause_odds: List<F64>,  // For each kind of Pause.
}

pub fn clues(moves: [Move], pace: Pace) -> List<Clue> {
  var found = List<Clue>(), next_points = [0, 0]
  for at, move in reverse moves {
    pause_odds = Pause.all.map(pause => {
      if at == 0 { 0.0 } else { pace.log_odds(pause, move.time.at - moves[at - 1].time.at) }
    })

    corrected_points = move.points + min(next_points[move.seat], 0)
    found.push(Clue { move, corrected_points, pause_odds })
    next_points[move.seat] = move.points
  }

  found.reverse()
  found
}

// A reading of the first moves of a deal.
pub type Guess {
  pub readonly tally: Tally,
  pub readonly is_empty: Bool = true,
  play_length: Int = 0,
  installments: Int = 0,  // How many moves the current count has had.
  miscounted: Stage? = none,  // A count that was left at 19 or over 29, by an unexplained move.
  miscount_odds: F64 = 0.0,  // What that added to `move_odds`, beyond a stray move's odds.
  just_corrected: (Seat, Stage)? = none,  // The score that the latest move corrected.
  move_odds: F64 = 0.0,
}

pub fn Guess.new(dealer: Seat) -> Guess { Guess { tally: Tally.new(dealer) } }

// Returns the guess that goes on by giving the next move this role, which the rules must allow.
pub fn Guess.then(self, clue: Clue, role: Role) -> Guess {
  var next = self
  if @goes_back_on_miscount(role) {
    // So that move was a stray after all.
    next.move_odds -= @miscount_odds
    (next.miscounted, next.miscount_odds) = (none, 0.0)
  }

  (chance, pause) = next.explain(clue, role)
  step_odds = @odds_of_move(clue, chance, pause)
  next.move_odds += step_odds
  match role {
    :score(:play) => next.play_length += 1
    :score(stage) => next.installments = if stage == @tally.stage { @installments + 1 } else { 1 }
    :correction(_) => {}
    :unexplained => if @count_spoiled_by(clue.move) is some(stage) {
      next.miscounted = stage
      next.miscount_odds += step_odds - @odds_of_move(clue, unexplained_move, :anything)
    }
  }

  next.just_corrected = if role is :correction(stage) { (clue.move.seat, stage) } else { none }
  next.is_empty = false
  next.tally.add(clue.move, role)
  next
}

fn Guess.odds_of_move(self, clue: Clue, chance: F64, pause: Pause) -> F64 {
  chance.ln() + clue.pause_odds[Int(if @is_empty { Pause.new_deal } else { pause })]
}

// Returns the chance of a move in this role, and the kind of pause that would come before it.
// A count's size is left until the deal ends, since more moves may change it.
fn Guess.explain(self, clue: Clue, role: Role) -> (F64, Pause) {
  match role {
    :score(:play) => (@play_chance(clue), :play)
    :score(stage) => @explain_count(clue.move, stage)
    :correction(stage) => (@correction_chance(clue.move, stage), :correction)
    :unexplained => {
      stage = @count_spoiled_by(clue.move) else return (unexplained_move, :anything)
      (chance, pause) = @explain_count(clue.move, stage)
      is_19 = @tally.count(stage) + clue.move.points == 19
      (chance * if is_19 { leaves_count_at_19 } else { leaves_count_over_29 }, pause)
    }
  }
}

fn Guess.explain_count(self, move: Move, stage: Stage) -> (F64, Pause) {
  if stage != @tally.stage { return (1.0, :count) }
  chance = if @installments > 1 {
    later_installment
  } else if @tally.count(stage) == 1 {
    second_installment * odd_point_first
  } else {
    second_installment
  }

  (if move.points == 19 { chance * installment_of_19 } else { chance }, :installment)
}

// Returns how far the deal has got. A miscount doesn't move the tally on, since it isn't a score.
fn Guess.stage(self) -> Stage {
  if @miscounted is some(stage) and Int(stage) > Int(@tally.stage) { stage } else { @tally.stage }
}

// Returns the count that this move would take to 19 or over 29, if it's its player's turn for one.
// No count may stay there, so such a move goes unexplained, but it's far commoner than a stray one.
fn Guess.count_spoiled_by(self, move: Move) -> Stage? {
  if move.points < 0 { return none }
  stage = @stage()
  if not is_legal_count(move.points) {
    return Stage.all[Int(stage) + 1..].first_where(next => @tally.can_score_in(move.seat, next))
  }

  is_counting = stage != :play and stage != @miscounted and @tally.can_score_in(move.seat, stage)
  if is_counting and not is_legal_count(@tally.count(stage) + move.points) { stage } else { none }
}

// A miscount is only one if it's the last word on that count.
fn Guess.goes_back_on_miscount(self, role: Role) -> Bool {
  miscounted = @miscounted else return false
  match role {
    :score(stage) => Int(stage) <= Int(miscounted)
    :correction(stage) => stage == miscounted
    :unexplained => false
  }
}

fn Guess.play_chance(self, clue: Clue) -> F64 {
  sizes = if clue.move.seat == @tally.dealer { dealer_plays } else { nondealer_plays }
  max(chance_in(sizes, clue.move.points), chance_in(sizes, clue.corrected_points))
}

fn Guess.correction_chance(self, move: Move, stage: Stage) -> F64 {
  if stage != :play and @tally.count(stage) == 0 {
    // A player who takes back part of one score isn't pegging a different one again.
    is_unrelated = @just_corrected is some((seat, other)) and seat == move.seat and other != stage
    return if is_unrelated { unexplained_move } else { pegs_count_again }
  }

  lateness = if stage == :play and @stage() != :play {
    corrects_play_after_count
  } else if stage == :dealer_hand and @stage() == :crib {
    corrects_hand_after_crib
  } else {
    1.0
  }

  direction = if move.points < 0 { pegs_too_many } else { pegs_too_few }
  direction * lateness * error_size_chance(move.points.abs())
}

table error_size_chance(points: Int) -> F64 {
  1      => 0.25
  2      => 0.4
  3 or 4 => 0.1
  5..=12 => 0.015
  else   => 0.002
}

// Returns the odds of the whole deal, if it ends here.
pub fn Guess.final_odds(self, ending: Ending) -> F64 {
  @move_odds + match ending {
    :all_counted => @odds_of_stages(Stage.all)
    :game_won => @odds_if_cut_short()
    :log_stopped => add(@odds_of_stages(Stage.all), stops_in_mid_deal.ln() + @odds_if_cut_short())
  }
}

// Returns the odds so far, for choosing which unfinished guesses to keep.
pub fn Guess.promise(self) -> F64 { @move_odds + @odds_if_cut_short() }

fn Guess.odds_if_cut_short(self) -> F64 {
  stage = @stage()
  if stage == :play {
    // A play that's cut short is only unlikely if it's already longer than most.
    return play_length_odds(max(@play_length, usual_play_length))
      - play_length_odds(usual_play_length)
  }

  finished = @odds_of_stages(Stage.all[..Int(stage)])
  if stage == @miscounted { return finished }
  sizes = if stage == :crib { cribs } else { hands }
  larger = F64(sizes[(@tally.count(stage) + 1).clamp(0, sizes.size)..].sum()) / 1e6
  finished + (@count_chance(stage) + stops_count_at_121 * larger).ln()
}

fn Guess.odds_of_stages(self, stages: [Stage]) -> F64 {
  var sum = 0.0
  for stage in stages {
    sum += if stage == :play { @play_odds() } else { @count_chance(stage).ln() }
  }

  sum
}

fn Guess.play_odds(self) -> F64 {
  forgot = if @tally.play[@tally.dealer] == 0 { dealer_forgets_to_peg } else { 1.0 }
  play_length_odds(@play_length) + forgot.ln()
}

fn play_length_odds(length: Int) -> F64 {
  listed = min(length, play_lengths.size - 1)
  play_lengths[listed].ln() - F64(length - listed) * 5.0.ln()
}

// No deal ends with an illegal count, but a guess that has one may be about to correct it.
fn Guess.count_chance(self, stage: Stage) -> F64 {
  if stage == @miscounted { return 1.0 }  // Its chance came with the move that spoiled it.
  points = @tally.count(stage)
  if not is_legal_count(points) { return pegs_too_many * error_size_chance(points) }
  chance_in(if stage == :crib { cribs } else { hands }, points)
}

fn chance_in(per_million: [Int], points: Int) -> F64 {
  if per_million.get(points) is some(times) and times > 0 { F64(times) / 1e6 } else { impossible }
}

// The odds of something that can't happen.
pub const no_chance = -F64.infinity()

// Returns the odds that one or the other happens.
pub fn add(a: F64, b: F64) -> F64 {
  (low, high) = (min(a, b), max(a, b))
  if low == no_chance { high } else { high + (1.0 + (low - high).exp()).ln() }
}
