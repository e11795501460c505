// Takes a game from its moves to its score sheet, and to the doubts about it.
import ./cuts { Choice }
import ./doubts { Certainty, Doubt }
import ./games { Game }
import ./lookahead { Lookahead, Precision }
import ./odds { Ending }
import ./pegs { Move }
import ./readings { Readings }
import ./search { Beam, Found }
import ./sheet { Sheet }
import ./slips
import ./timing { Pace }

pub const usual_certainty = 90

pub type Reconstruction {
  pub readonly sheet: Sheet,
  pub readonly doubts: List<Doubt>,
  pub readonly doubtful_end: Choice?,
}
  // The other readings that are listed keep the same rules as the sheet.
  claim every doubt in @doubts { doubt.fits(@sheet) }

// Fails if no legal reading obeys the marks.
pub fn reconstruct(game: Game, certainty: Certainty = usual_certainty) -> Reconstruction {
  claim if succeeds { identical(result.sheet.game, game) }

  (moves, _) = slips.set_aside(game.moves)
  ending: Ending = if game.winner is none { :log_stopped } else { :game_won }
  all = Readings.of(search_to_end(moves, ending))
  best = all.best()

  // A game of nothing but slips has no deals, so either seat will do for its dealer.
  first_dealer = best.deals.first()?.tally.dealer else 0
  checked = Sheet.of(game, first_dealer, best.deals.map(deal => all.roles(deal)))
    else panic("the search only proposes what the rules allow")
  is_doubtful = game.choice is some(choice) and choice.is_doubtful(F64(certainty) / 100.0)
  Reconstruction {
    sheet: checked,
    doubts: doubts.find(checked, all, best, certainty),
    doubtful_end: if is_doubtful { game.choice } else { none },
  }
}

// A rough lookahead nearly always gets the search to the last move.
fn search_to_end(moves: [Move], ending: Ending) -> Found {
  for precision in Precision.all {
    ahead = Lookahead.of(moves, precision)
    found = search.find_deals(moves, likeliest_pace(moves, ending, ahead), ending, Beam {}, ahead)
    if found.reaches_end() { return found }
  }

  panic("an exact lookahead leaves only deals that can be finished")
}

// Returns the pace that explains the game best. A narrow search is enough to compare them.
fn likeliest_pace(moves: [Move], ending: Ending, ahead: Lookahead) -> Pace {
  (best, _) = timing.paces(moves).max_by(((pace, chance)) => {
    found = search.find_deals(moves, pace, ending, Beam { width: 16, depth: 10.0 }, ahead)
    chance.ln() + Readings.of(found).total_odds
  }) else panic("there are several paces")

  best
}
