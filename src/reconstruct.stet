// Takes a game from its moves to its score sheet.
import ./games { Game }
import ./odds { Ending }
import ./readings { Readings }
import ./search
import ./sheet { Sheet }
import ./slips

pub fn reconstruct(game: Game) -> Sheet {
  (moves, _) = slips.set_aside(game.moves)
  ending: Ending = if game.winner is none { :log_stopped } else { :game_won }
  all = Readings.of(search.find_deals(moves, ending))
  deals = all.best().deals

  // A game of nothing but slips has no deals, so either seat will do for its dealer.
  first_dealer = deals.first()?.tally.dealer else 0
  Sheet.of(game, first_dealer, deals.map(deal => all.roles(deal)))
    else panic("the search only proposes what the rules allow")
}
