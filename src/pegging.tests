// Pegs games of real cards on a board, the way that people do.
import random { Rng }
import ./cards
import ./sheet { Sheet }

pub data Habits {
  percent_pace: Int = 100,   // Of the usual time for everything.
  installments: F64 = 0.25,  // The chance that a count is pegged in pieces.
  mistakes: F64 = 0.03,      // The chance that a score is pegged wrongly, and then corrected.
  counts_out: Bool = false,  // Whether the rest of the last deal is pegged after the win.
  blunder: Blunder? = none,  // This happens to one large count in the game.
}

// A mistake that nobody puts right.
pub type Blunder = miscount(Int) | wrong_peg

// Each deal's dealer, then the nondealer's play, the dealer's play and the three counts.
pub data TrueDeal { dealer: Text, scores: List<Int> }

// Returns what a sheet says about one deal, to compare with the truth.
pub fn deal_on(sheet: Sheet, at: Size) -> TrueDeal? {
  tally = (try sheet.deals.get(at)).tally
  play: List<Int> = [tally.play[1 - tally.dealer], tally.play[tally.dealer]]
  counts = [tally.nondealer_hand, tally.dealer_hand, tally.crib]
  TrueDeal { dealer: sheet.game.name(tally.dealer), scores: play + counts }
}

// `shorthand` is the log, and `deals` leaves out the one in which the game was won.
pub data PeggedGame {
  shorthand: Text = "",
  deals: List<TrueDeal> = [],
  winner: Text = "",
  blundered_deal: Size? = none,
  last_counts_reached: Int = 0,  // How many counts were begun in the deal in which it was won.
}

const names = ["A", "B"]

type Table {
  rng: Rng,
  habits: Habits,
  game: PeggedGame = PeggedGame {},
  scores: [Int; 2] = [0, 0],
  waited: Duration = 0s,
}

pub fn play_game(seed: Int, habits: Habits) -> PeggedGame {
  var pub_table = Table { rng: random.new(seed), habits }
  var dealer = pub_table.rng.below(2)
  while pub_table.game.winner.is_empty() {
    pub_table.play_deal(dealer)
    dealer = 1 - dealer
  }

  pub_table.game
}

fn Table.play_deal(edit self, dealer: Int) {
  deal = cards.play_deal(edit @rng)
  @wait(25, 70)
  if @rng.chance(0.03) { @wait(120, 400) }  // Somebody buys a round.

  var play = [0, 0]
  for score in deal.play {
    for _ in 0..score.cards_laid { @wait(1, 6) }
    @score(if score.by_dealer { dealer } else { 1 - dealer }, [score.points])
    play[if score.by_dealer { 1 } else { 0 }] += score.points
  }

  @game.last_counts_reached = 0
  for (owner, points) in [
    (1 - dealer, deal.nondealer_hand),
    (dealer, deal.dealer_hand),
    (dealer, deal.crib),
  ] {
    if @game.winner.is_empty() { @game.last_counts_reached += 1 }
    @wait(4, 12 + points)
    if points == 0 { continue }
    (player, pegged) = @as_pegged(owner, points)
    @score(player, @pieces(pegged))
  }

  if not @game.winner.is_empty() { return }
  scores: List<Int> = [play[0], play[1], deal.nondealer_hand, deal.dealer_hand, deal.crib]
  @game.deals.push(TrueDeal { dealer: names[dealer], scores })
}

// Returns whose peg a count moves, and how far.
fn Table.as_pegged(edit self, owner: Int, points: Int) -> (Int, Int) {
  blunder = @habits.blunder else return (owner, points)
  if points < 10 or @game.blundered_deal is not none { return (owner, points) }
  @game.blundered_deal = @game.deals.size
  match blunder {
    :miscount(pegged) => (owner, pegged)
    :wrong_peg => (1 - owner, points)
  }
}

// Fifteens and pairs are counted first, so a count's early pieces are even.
fn Table.pieces(edit self, points: Int) -> List<Int> {
  var pieces = List<Int>(), left = points
  if @rng.chance(@habits.installments) {
    while left > 2 and (pieces.is_empty() or @rng.chance(0.6)) {
      piece = 2 * (1 + @rng.below(min((left - 1) / 2, 4)))
      pieces.push(piece)
      left -= piece
    }
  }

  pieces + [left]
}

fn Table.score(edit self, player: Int, pieces: [Int]) {
  if not @game.winner.is_empty() and not @habits.counts_out { return }

  var excess = 0
  if @rng.chance(@habits.mistakes) {
    if @rng.chance(0.3) {
      @peg(1 - player, pieces[0])
      @peg(1 - player, -pieces[0])
    } else {
      excess = 1 + @rng.below(3)
    }
  }

  for at, piece in pieces {
    @peg(player, if at == 0 { piece + excess } else { piece })
  }

  if excess > 0 {
    @wait(1, 8)
    @peg(player, -excess)
  }

  if @scores[player] >= 121 and @game.winner.is_empty() { @game.winner = names[player] }
}

fn Table.peg(edit self, player: Int, points: Int) {
  @wait(1, 3)
  @game.shorthand.add("{@waited.seconds()}s {names[player]}{points} ")
  @scores[player] += points
  @waited = 0s
}

fn Table.wait(edit self, least_seconds: Int, most_seconds: Int) {
  ms = 1000 * least_seconds + @rng.below(1000 * (most_seconds - least_seconds))
  @waited += Duration.from_ms(ms * @habits.percent_pace / 100)
}
