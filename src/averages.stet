// Each player's averages, over any number of games.
import unicode
import ./deal { Deal, Stage }
import ./log { winning_score }
import ./pegs { Seat }
import ./sheet { Sheet }

pub data Average { sum: Int = 0, count: Int = 0 }

// Returns a player's score in one stage of a deal, or none if the averages leave it out.
fn averaged_score(sheet: Sheet, at: Size, seat: Seat, stage: Stage) -> Int? {
  require at < sheet.deals.size
  spec deal = sheet.deals[at]

  // It's the player's own score, as the sheet has it.
  claim if result is some(points) {
    deal.tally.can_score_in(seat, stage) and points == deal.tally.points(seat, stage)
  }

  // A count that the game ended before isn't averaged: it or a later one was pegged by then, or
  // it's the one that won, pegged again.
  claim if at == sheet.deals.size - 1 and result is not none {
    any move in 0..deal.moves.size {
      if deal.moves[move].is_after_win {
        deal.roles[move].stage() is some(pegged)
          and pegged != :play
          and (stage == pegged or stage == :play)
          and sheet.game.winner is some(winner)
          and sheet.goes_out_again(winner, move)
      } else {
        deal.roles[move] is :score(pegged) and pegged != :play and Int(pegged) >= Int(stage)
      }
    }
  }

  // Before the last deal, only unexplained points keep a score out. A zero doesn't.
  claim if at < sheet.deals.size - 1 and deal.tally.can_score_in(seat, stage) {
    (result is none) == (deal.tally.unexplained[seat] != 0)
  }

  // Points that fit no score are probably missing from one, so the scores can't be trusted.
  tally = sheet.deals[at].tally
  if tally.unexplained[seat] != 0 { return none }
  if not tally.can_score_in(seat, stage) { return none }
  if at == sheet.deals.size - 1 and not is_complete_in_last_deal(sheet, stage) { return none }
  tally.points(seat, stage)
}

// Whether a stage of the deal in which the game ended was scored in full, as far as the log shows.
fn is_complete_in_last_deal(sheet: Sheet, stage: Stage) -> Bool {
  deal = sheet.deals[sheet.deals.size - 1]
  was_counted = last_count_begun(deal) is some(count) and Int(stage) <= Int(count)
  won = winning_count(sheet) else return was_counted

  // A winning count that's pegged again was reached too, and so the play was over.
  if stage == won.stage {
    return (was_counted or won.is_repeg) and not won.may_be_cut_short
  }

  was_counted or (stage == :play and won.is_repeg)
}

// Returns the latest count in which anybody had scored when the game ended, or none if it ended in
// the play. Points that were put back afterward may be read as a later count, so they're left out.
fn last_count_begun(deal: Deal) -> Stage? {
  claim if result is some(count) {
    count != :play and any at in 0..deal.moves.size {
      deal.roles[at] == :score(count) and not deal.moves[at].is_after_win
    }
  }

  for at, role in reverse deal.roles {
    if role is :score(stage) and stage != :play and not deal.moves[at].is_after_win { return stage }
  }

  none
}

// The count that the winning move scored or corrected.
data WinningCount {
  stage: Stage,
  is_repeg: Bool,  // In place of a winning move that was struck out.
  may_be_cut_short: Bool,
}

// Returns none unless a count took somebody to 121.
fn winning_count(sheet: Sheet) -> WinningCount? {
  winner = try sheet.game.winner
  (deal, at) = (sheet.deals[sheet.deals.size - 1], sheet.winning_position(winner))
  stage = try deal.roles[at].stage()
  if stage == :play { return none }

  // A winner may stop pegging at the last hole, or peg the rest of the count after the end.
  may_be_cut_short = sheet.final_scores()[winner] == winning_score
    or sheet.game.unscored.any(move => move.seat == winner)
  WinningCount { stage, is_repeg: deal.moves[at].is_after_win, may_be_cut_short }
}

fn Average.add(edit self, sheet: Sheet, seat: Seat, stage: Stage) {
  claim @count
    == old @count + range_list(0, sheet.deals.size)
      .count(at => averaged_score(sheet, at, seat, stage) is not none)
  claim @sum
    == old @sum
      + range_list(0, sheet.deals.size).sum(at => averaged_score(sheet, at, seat, stage) else 0)

  for at in 0..sheet.deals.size {
    points = averaged_score(sheet, at, seat, stage) else continue
    @sum += points
    @count += 1
  }
}

// Returns the mean to two places, or a dash if there's nothing to average.
pub fn Average.text(self) -> Text {
  if @count == 0 { return "-" }
  "{Hundredths.units(@sum.mul_div(100, @count, :half_up) else panic("a mean is small"))}"
}

type Hundredths = Decimal(2)

pub data Player {
  name: Text,
  games: Int = 0,
  wins: Int = 0,
  deals: Int = 0,
  doubtful_deals: Int = 0,
  play: Average = Average {},
  hand: Average = Average {},
  crib: Average = Average {},
}

pub type League { players: Map<Text, Player> }  // By the key of each name.

pub fn League.new() -> League { League { players: Map() } }

pub fn League.add(edit self, sheet: Sheet, doubtful_deals: Int) {
  for seat, name in sheet.game.players {
    edit player = @players.get_or_insert(unicode.name_key(name), Player { name })
    player.add(sheet, seat)
    player.doubtful_deals += doubtful_deals
  }
}

fn Player.add(edit self, sheet: Sheet, seat: Seat) {
  @games += 1
  if sheet.game.victor() == seat { @wins += 1 }
  @deals += sheet.deals.size
  @play.add(sheet, seat, :play)
  @hand.add(sheet, seat, :nondealer_hand)
  @hand.add(sheet, seat, :dealer_hand)
  @crib.add(sheet, seat, :crib)
}

// Returns the players with the most wins first, and otherwise by name.
pub fn League.standings(self) -> List<Player> {
  @players.values().sorted_by(player => (-player.wins, unicode.name_key(player.name)))
}
