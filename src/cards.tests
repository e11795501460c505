// Plays cribbage with cards, so that tests can compare a reconstruction with what really happened.
// It shares no code with the program.
import random { Rng }

data Card { rank: Int, suit: Int }  // An ace's rank is 1, and a king's is 13.

const jack = 11

fn Card.value(self) -> Int { min(@rank, 10) }

// A score in the play, and how many cards had been laid since the one before.
pub data PlayScore { by_dealer: Bool, points: Int, cards_laid: Int }

pub data PlayedDeal { play: List<PlayScore>, nondealer_hand: Int, dealer_hand: Int, crib: Int }

pub fn play_deal(edit rng: Rng) -> PlayedDeal {
  var deck = List.filled_by(52, i => Card { rank: i % 13 + 1, suit: i / 13 })
  rng.shuffle(edit deck)
  (first, first_thrown) = discard(deck[..6], crib_sign: -1)
  (second, second_thrown) = discard(deck[6..12], crib_sign: 1)
  starter = deck[12]

  var play = List<PlayScore>()
  if starter.rank == jack {
    play.push(PlayScore { by_dealer: true, points: 2, cards_laid: 0 })
  }

  play.append(play_out([first, second]))
  PlayedDeal {
    play,
    nondealer_hand: count(first, starter, is_crib: false),
    dealer_hand: count(second, starter, is_crib: false),
    crib: count(first_thrown + second_thrown, starter, is_crib: true),
  }
}

// Returns the four cards to keep and the two to throw, going by the points that are in sight.
fn discard(cards: [Card], crib_sign: Int) -> (List<Card>, List<Card>) {
  var choices = List<(List<Card>, List<Card>)>()
  for i, second in cards {
    for first in cards[..i] {
      choices.push((cards.filter(card => card != first and card != second), [first, second]))
    }
  }

  choices.max_by(((kept, thrown)) => combinations(kept) + crib_sign * combinations(thrown))
    else panic("there are 15 choices")
}

fn count(hand: [Card], starter: Card, is_crib: Bool) -> Int {
  var points = combinations(hand + [starter])
  if hand.all(card => card.suit == hand[0].suit) {
    points += if starter.suit == hand[0].suit { 5 } else if is_crib { 0 } else { 4 }
  }

  points + hand.count(card => card.rank == jack and card.suit == starter.suit)
}

// Scores the fifteens, pairs and runs.
fn combinations(cards: [Card]) -> Int {
  var ways_to_make = [0; 16], held = [0; 15], points = 0
  ways_to_make[0] = 1
  for card in cards {
    for sum in reverse card.value()..16 { ways_to_make[sum] += ways_to_make[sum - card.value()] }
    points += 2 * held[card.rank]
    held[card.rank] += 1
  }

  var length = 0, runs = 1
  for copies in held {
    if copies == 0 and length >= 3 { points += length * runs }
    (length, runs) = if copies == 0 { (0, 1) } else { (length + 1, runs * copies) }
  }

  points + 2 * ways_to_make[15]
}

// Each player lays whichever card scores most. The nondealer's hand is first.
fn play_out(take hands: [List<Card>; 2]) -> List<PlayScore> {
  var scores = List<PlayScore>(), pile = List<Card>(), turn = 0, cards_laid = 0
  while hands.any(hand => not hand.is_empty()) {
    room = 31 - pile.sum(card => card.value())
    best = hands[turn]
      .filter(card => card.value() <= room)
      .max_by(card => (pile_points(pile + [card]), card.value() != 5))
    if best is some(laid) {
      hands[turn].retain(card => card != laid)
      pile.push(laid)
      cards_laid += 1
      left = room - laid.value()
      is_last = hands.all(hand => hand.all(card => card.value() > left))
      points = pile_points(pile) + if is_last and left > 0 { 1 } else { 0 }
      if points > 0 {
        scores.push(PlayScore { by_dealer: turn == 1, points, cards_laid })
        cards_laid = 0
      }

      if is_last { pile.clear() }
    }

    turn = 1 - turn
  }

  scores
}

// Scores the card that was laid last.
fn pile_points(pile: [Card]) -> Int {
  var run = 0, alike = 1
  for size in 2..=pile.size {
    ranks = pile.last_items(size).map(card => card.rank).sorted()
    if ranks[0] == ranks[size - 1] { alike = size }
    if size >= 3 and ranks == List.filled_by(size, i => ranks[0] + i) { run = size }
  }

  total = pile.sum(card => card.value())
  run + alike * (alike - 1) + if total == 15 or total == 31 { 2 } else { 0 }
}

fn cards_of(ranks: [Int]) -> List<Card> {
  List.filled_by(ranks.size, i => Card { rank: ranks[i], suit: i % 4 })
}

test "well-known hands and plays get their scores" {
  expect count(cards_of([5, 5, 5, jack]), Card { rank: 5, suit: 3 }, is_crib: false) == 29
  expect count(cards_of([4, 4, 5, 6]), Card { rank: 6, suit: 0 }, is_crib: false) == 24
  expect count(cards_of([2, 4, 6, 8]), Card { rank: 10, suit: 0 }, is_crib: true) == 0
  expect pile_points(cards_of([4, 6, 5])) == 5
  expect pile_points(cards_of([1, 9, 9, 9])) == 6
}

test "the dealer always pegs, and no count is impossible" (seed: u32) {
  var rng = random.new(seed)
  deal = play_deal(edit rng)
  expect deal.play.any(score => score.by_dealer)
  for points in [deal.nondealer_hand, deal.dealer_hand, deal.crib] {
    expect points is 0..=18 | 20..=24 | 28 | 29
  }
}
