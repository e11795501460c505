// Takes a game from its moves to its score sheet, and to the doubts about it.
import ./doubts { Certainty, Doubt }
import ./games { Game }
import ./log { BadLine }
import ./odds { Ending }
import ./pegs { Move }
import ./readings { Readings }
import ./rematch { Choice }
import ./search { Beam }
import ./sheet { Sheet }
import ./slips
import ./timing { Pace }

pub const usual_certainty = 90

pub type Reconstruction {
  pub readonly sheet: Sheet,
  pub readonly doubts: List<Doubt>,
  pub readonly doubtful_end: Choice?,
}
  // The other readings that are listed keep the same rules as the sheet.
  claim every doubt in @doubts { doubt.fits(@sheet) }

// Fails if it finds no reading that obeys the marks.
pub fn reconstruct(game: Game, certainty: Certainty = usual_certainty) -> Reconstruction {
  claim if succeeds { identical(result.sheet.game, game) }

  (moves, _) = slips.set_aside(game.moves)
  ending: Ending = if game.winner is none { :log_stopped } else { :game_won }
  found = search.find_deals(moves, likeliest_pace(moves, ending), ending)
  if not found.reaches_end() {
    marked = moves.last_where(move => not move.marks.is_empty()) else panic("only marks can fail")
    fail BadLine { line: marked.line, problem: :impossible_mark }
  }

  all = Readings.of(found)
  best = all.best()

  // A game of nothing but slips has no deals, so either seat will do for its dealer.
  first_dealer = best.deals.first()?.tally.dealer else 0
  checked = Sheet.of(game, first_dealer, best.deals.map(deal => all.roles(deal)))
    else panic("the search only proposes what the rules allow")
  is_doubtful = game.choice is some(choice) and choice.chance < F64(certainty) / 100.0
  Reconstruction {
    sheet: checked,
    doubts: doubts.find(checked, all, best, certainty),
    doubtful_end: if is_doubtful { game.choice } else { none },
  }
}

// Returns the pace that explains the game best. A narrow search is enough to compare them.
fn likeliest_pace(moves: [Move], ending: Ending) -> Pace {
  (best, _) = timing.paces(moves).max_by(((pace, chance)) => {
    found = search.find_deals(moves, pace, ending, Beam { width: 16, depth: 10.0 })
    chance.ln() + Readings.of(found).total_odds
  }) else panic("there are several paces")

  best
}
