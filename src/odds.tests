import ./shorthand { game_of }

const play = Role.score(:play)
const hand = Role.score(:dealer_hand)
const crib = Role.score(:crib)

// Returns the odds of a deal by B that begins with some play and a hand of 8 for A.
fn odds_of(rest: Str, roles: [Role], ending: Ending = :all_counted) -> F64 {
  all_roles: List<Role> = [play, play, :score(:nondealer_hand)] + roles
  var guess = Guess.new(1)
  for at, clue in clues(game_of("A2 B1 A8 {rest}").moves, timing.usual_pace) {
    guess = guess.then(clue, all_roles[at])
  }

  guess.final_odds(ending)
}

test "the pause tells an installment from a crib" {
  expect odds_of("B6 1s B2", [hand, hand]) > odds_of("B6 1s B2", [hand, crib])
  expect odds_of("B6 12s B2", [hand, crib]) > odds_of("B6 12s B2", [hand, hand]) + 5.0
}

test "an empty crib is commoner than an empty hand" {
  expect odds_of("B6", [hand]) > odds_of("B6", [crib])
}

test "a crib that the game never reached isn't taken for an empty one" {
  expect odds_of("B6", [hand], :game_won) > odds_of("B6", [hand], :all_counted) + 2.0
}

test "a correction is likelier to be for the latest score" {
  expect odds_of("B8 B6 B-2", [hand, crib, :correction(:crib)])
    > odds_of("B8 B6 B-2", [hand, crib, :correction(:dealer_hand)])
}

test "a miscount is likelier than a stray move, unless that count then goes on" {
  expect odds_of("B19 B4", [:unexplained, crib]) > odds_of("B18 B4", [:unexplained, crib]) + 5.0
  expect (odds_of("B19 B4", [:unexplained, hand]) - odds_of("B18 B4", [:unexplained, hand])).abs()
    < 1e-9
}

test "each table of chances adds up to about one" {
  total = each(hands.sum(), cribs.sum(), nondealer_plays.sum() + dealer_plays.sum())
  expect 990_000 < total < 1_010_000
}

test "odds add like the chances that they stand for" {
  expect (add(0.25.ln(), 0.5.ln()).exp() - 0.75).abs() < 1e-12
  expect add(no_chance, -3.0) == -3.0 and add(no_chance, no_chance) == no_chance
}
