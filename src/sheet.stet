// A game's score sheet. The search only proposes a reading, and this is where it meets the rules.
import ./deal { Deal, Role, Stage }
import ./games { Game }
import ./log { winning_score }
import ./pegs { Seat, net, opponent }
import ./slips { Slip }

pub type Sheet {
  pub readonly game: Game,
  pub readonly deals: List<Deal>,
  pub readonly slips: List<Slip>,
}
  // Nobody deals twice in a row.
  claim every at in 1..@deals.size { @deals[at].tally.dealer != @deals[at - 1].tally.dealer }

  // Each player's points match the net movement of their peg.
  claim every seat: Seat { score_after(@deals, seat) == net(@game.moves, seat) }

  // No deal begins once somebody has 121.
  claim every seat: Seat {
    every at in 0..@deals.size { score_after(@deals[..at], seat) < 121 }
  }

spec fn score_after(deals: [Deal], seat: Seat) -> Int { deals.sum(deal => deal.tally.total(seat)) }

// Returns none if the reading would break a rule. `reading` has a list for each deal, with a role
// for each move that isn't a slip.
pub fn Sheet.of(game: Game, first_dealer: Seat, reading: [List<Role>]) -> Sheet? {
  claim if result is some(sheet) { sheet.game == game }

  // Every move that isn't a slip is in exactly one deal, in the order that it was made.
  claim if result is some(sheet) {
    sheet.deals.flat_map(deal => deal.moves) == slips.set_aside(game.moves).0
      and sheet.slips == slips.set_aside(game.moves).1
  }

  (moves, set_aside) = slips.set_aside(game.moves)
  var deals = List<Deal>(), dealer = first_dealer, start = 0, scores = [0, 0]
  for roles in reading {
    invariant deals.flat_map(deal => deal.moves) == moves[..start]
    invariant every seat: Seat { scores[seat] == score_after(deals, seat) }
    invariant every seat: Seat { scores[seat] == net(moves[..start], seat) }
    invariant every seat: Seat {
      every at in 0..deals.size { score_after(deals[..at], seat) < 121 }
    }

    invariant if deals.last() is some(last) { last.tally.dealer != dealer }

    if scores[0] >= winning_score or scores[1] >= winning_score { return none }
    if roles.size > moves.size - start { return none }
    deal = try Deal.of(dealer, moves[start..start + roles.size], roles)
    scores = [scores[0] + deal.tally.total(0), scores[1] + deal.tally.total(1)]
    deals.push(deal)
    dealer = opponent(dealer)
    start += roles.size
  }

  if start < moves.size { return none }
  Sheet { game, deals, slips: set_aside }
}

// Whether a deal got as far as a stage. Only one that ends the game can stop before the crib.
pub fn Sheet.reaches(self, deal: Deal, stage: Stage) -> Bool {
  not @is_last(deal) or Int(stage) <= Int(deal.tally.stage)
}

// Whether a stage was scored in full, as far as the log shows.
pub fn Sheet.completes(self, deal: Deal, stage: Stage) -> Bool {
  if not @is_last(deal) or Int(stage) < Int(deal.tally.stage) { return true }
  if stage == :play or stage != deal.tally.stage { return false }

  // A winner may stop pegging at the last hole, or peg the rest of the count after the end.
  winner = @game.winner else return true
  @deals.sum(each => each.tally.total(winner)) > winning_score
    and not @game.unscored.any(move => move.seat == winner)
}

// Whether a deal, from this sheet or from another reading of the game, has the game's last move.
fn Sheet.is_last(self, deal: Deal) -> Bool { deal.moves.last() == @deals.last()?.moves.last() }
