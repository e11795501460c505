// Each player's averages, over any number of games.
import unicode
import ./deal { Stage }
import ./pegs { Seat }
import ./sheet { Sheet }

pub data Average { sum: Int = 0, count: Int = 0 }

fn Average.add(edit self, points: Int) {
  @sum += points
  @count += 1
}

// Returns the mean to two places, or a dash if there's nothing to average.
pub fn Average.text(self) -> Text {
  if @count == 0 { return "-" }
  "{Hundredths.units(@sum.mul_div(100, @count, :half_up) else panic("a mean is small"))}"
}

type Hundredths = Decimal(2)

pub data Player {
  name: Text,
  games: Int = 0,
  wins: Int = 0,
  deals: Int = 0,
  doubtful_deals: Int = 0,
  play: Average = Average {},
  hand: Average = Average {},
  crib: Average = Average {},
}

pub type League { players: Map<Text, Player> }  // By the key of each name.

pub fn League.new() -> League { League { players: Map() } }

pub fn League.add(edit self, sheet: Sheet, doubtful_deals: Int) {
  for seat, name in sheet.game.players {
    edit player = @players.get_or_insert(unicode.name_key(name), Player { name })
    player.add(sheet, seat)
    player.doubtful_deals += doubtful_deals
  }
}

fn Player.add(edit self, sheet: Sheet, seat: Seat) {
  @games += 1
  if sheet.game.winner == seat { @wins += 1 }
  @deals += sheet.deals.size
  for at, deal in sheet.deals {
    // Points that fit no score are probably missing from one, so the scores can't be trusted.
    if deal.tally.unexplained[seat] != 0 { continue }

    for stage in Stage.all {
      if not deal.tally.can_score_in(seat, stage) or not sheet.completes(at, stage) { continue }
      points = deal.tally.points(seat, stage)
      match stage {
        :play => @play.add(points)
        :nondealer_hand | :dealer_hand => @hand.add(points)
        :crib => @crib.add(points)
      }
    }
  }
}

// Returns the players with the most wins first, and otherwise by name.
pub fn League.standings(self) -> List<Player> {
  @players.values().sorted_by(player => (-player.wins, unicode.name_key(player.name)))
}
