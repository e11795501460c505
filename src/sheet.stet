// A game's score sheet. The search only proposes a reading, and this is where it meets the rules.
import ./deal { Deal, Role, Stage }
import ./games { Game }
import ./log { winning_score }
import ./pegs { Move, Seat, net, opponent }
import ./race
import ./slips { Slip }

pub type Sheet {
  pub readonly game: Game,
  pub readonly deals: List<Deal>,
  pub readonly slips: List<Slip>,
  scores: List<[Int; 2]>,  // Before each deal, and then at the end.
}
  claim are_running_scores(@scores, @deals, [0, 0])

  // Nobody deals twice in a row.
  claim takes_turns(@deals)

  // Each player's points match the net movement of their peg.
  claim every seat: Seat { score_after(@deals, seat) == net(@game.moves, seat) }

  // No deal begins once somebody has 121.
  claim every seat: Seat { begin_under_121(@deals, seat, 0) }

spec fn takes_turns(deals: [Deal]) -> Bool {
  every at in 1..deals.size { deals[at].tally.dealer != deals[at - 1].tally.dealer }
}

spec fn score_after(deals: [Deal], seat: Seat) -> Int { deals.sum(deal => deal.tally.total(seat)) }

spec fn are_running_scores(scores: [[Int; 2]], deals: [Deal], first: [Int; 2]) -> Bool {
  scores.size == deals.size + 1 and every at in 0..=deals.size {
    every seat: Seat {
      scores[at][seat] == first[seat] + score_after(deals[..at], seat)
    }
  }
}

spec fn begin_under_121(deals: [Deal], seat: Seat, score_before: Int) -> Bool {
  every at in 0..deals.size { score_before + score_after(deals[..at], seat) < 121 }
}

spec fn moves_of(deals: [Deal]) -> [Move] { deals.flat_map(deal => deal.moves) }

// Returns none if the reading would break a rule. `reading` has a list for each deal, with a role
// for each move that isn't a slip.
pub fn Sheet.of(game: Game, first_dealer: Seat, reading: [List<Role>]) -> Sheet? {
  claim if result is some(sheet) { identical(sheet.game, game) }

  // Every move that isn't a slip is in exactly one deal, in the order that it was made.
  claim if result is some(sheet) {
    moves_of(sheet.deals) == slips.set_aside(game.moves).0
      and sheet.slips == slips.set_aside(game.moves).1
  }

  (moves, set_aside) = slips.set_aside(game.moves)
  (deals, scores) = try deals_of(moves, [0, 0], first_dealer, reading)
  Sheet { game, deals, slips: set_aside, scores }
}

// Returns each player's score once this many deals are over.
pub fn Sheet.scores_after(self, deals: Size) -> [Int; 2] { @scores[deals] }

pub fn Sheet.final_scores(self) -> [Int; 2] { @scores[@deals.size] }

// Whether the sheet would still keep its rules with `other` in place of its deals from `first` up
// to `end`.
pub spec fn Sheet.could_have(self, first: Int, end: Int, other: [Deal]) -> Bool {
  if not (0 <= first < end <= @deals.size) { return false }
  (before, replaced, after) = (@deals[..first], @deals[first..end], @deals[end..])
  takes_turns(before + other + after)
    and moves_of(other) == moves_of(replaced)
    and every seat: Seat {
      score_after(other, seat) == score_after(replaced, seat)
        and begin_under_121(other, seat, score_after(before, seat))
    }
}

// Returns another reading of the deals from `first` up to `end`, or none if it would break a rule.
pub fn Sheet.reread(
  self,
  first: Size,
  end: Size,
  first_dealer: Seat,
  reading: [List<Role>],
) -> List<Deal>? {
  require first < end <= @deals.size
  claim if result is some(other) { @could_have(first, end, other) }

  (before, replaced) = (@deals[..first], @deals[first..end])
  proof scores_match_moves(replaced)
  moves = replaced.flat_map(deal => deal.moves)
  (other, _) = try deals_of(moves, @scores_after(first), first_dealer, reading)
  last = try other.last()
  if before.last()?.tally.dealer == first_dealer { return none }
  if @deals.get(end)?.tally.dealer == last.tally.dealer { return none }
  other
}

proof fn scores_match_moves(deals: [Deal]) {
  claim every seat: Seat { score_after(deals, seat) == net(moves_of(deals), seat) }
}

// Divides the moves into deals as a reading says, or returns none if that would break a rule. It
// also returns the scores before each deal, and at the end.
fn deals_of(
  moves: [Move],
  scores_before: [Int; 2],
  first_dealer: Seat,
  reading: [List<Role>],
) -> (List<Deal>, List<[Int; 2]>)? {
  claim if result is some((deals, running)) { are_running_scores(running, deals, scores_before) }
  claim if result is some((deals, _)) {
    moves_of(deals) == moves and takes_turns(deals) and every seat: Seat {
      score_after(deals, seat) == net(moves, seat)
        and begin_under_121(deals, seat, scores_before[seat])
    }
  }

  claim if result is some((deals, _)) and deals.size > 0 { deals[0].tally.dealer == first_dealer }

  var deals = List<Deal>(), dealer = first_dealer, start = 0, scores = scores_before
  var running: List<[Int; 2]> = [scores]
  for roles in reading {
    invariant are_running_scores(running, deals, scores_before)
    invariant moves_of(deals) == moves[..start]
    invariant every seat: Seat {
      scores[seat] == scores_before[seat] + score_after(deals, seat)
    }

    invariant every seat: Seat { score_after(deals, seat) == net(moves[..start], seat) }
    invariant every seat: Seat { begin_under_121(deals, seat, scores_before[seat]) }
    invariant if deals.last() is some(last) {
      last.tally.dealer != dealer and deals[0].tally.dealer == first_dealer
    } else {
      dealer == first_dealer
    }

    if scores[0] >= winning_score or scores[1] >= winning_score { return none }
    if roles.size > moves.size - start { return none }
    deal = try Deal.of(dealer, moves[start..start + roles.size], roles)
    scores = [scores[0] + deal.tally.total(0), scores[1] + deal.tally.total(1)]
    running.push(scores)
    deals.push(deal)
    dealer = opponent(dealer)
    start += roles.size
  }

  if start < moves.size { return none }
  (deals, running)
}

// Whether a deal's row has a number for a stage, and not a dash. Only a deal that ends the game can
// stop before the crib.
pub fn Sheet.shows(self, deal: Deal, stage: Stage) -> Bool {
  // A dash never hides points.
  claim result or deal.tally.count(stage) == 0

  not @is_last(deal) or Int(stage) <= Int(deal.tally.stage)
}

// Returns where the last deal has the winning move, or the one in its place if it was struck out.
pub fn Sheet.winning_position(self, winner: Seat) -> Size {
  claim if @game.winner == winner { @goes_out_again(winner, result) }

  last = @deals.size - 1
  race.winning_move_after_slips(@deals[last].moves, winner, @scores_after(last)[winner])
}

// Whether this move of the last deal is the first since the win to give the winner 121 on the
// sheet.
pub spec fn Sheet.goes_out_again(self, winner: Seat, at: Int) -> Bool {
  deal = @deals.last() else return false
  before = score_after(@deals[..@deals.size - 1], winner)
  0 <= at < deal.moves.size
    and before + net(deal.moves[..at + 1], winner) >= 121
    and every end in 0..=at {
      if deal.moves[end].is_after_win { before + net(deal.moves[..end], winner) < 121 }
    }
}

// Whether a deal, from this sheet or from another reading of the game, has the game's last move.
fn Sheet.is_last(self, deal: Deal) -> Bool { deal.moves.last() == @deals.last()?.moves.last() }
