import ./pegging { Habits }
import ./shorthand { game_of, games_of }

// Describes each deal as "dealer: A's play, B's play / the three counts".
fn deals_of(shorthand: Str) -> Text {
  game = game_of(shorthand)
  (a, b) = if game.name(0) == "A" { (0, 1) } else { (1, 0) }
  reconstruct(game).sheet.deals
    .map(deal => {
      tally = deal.tally
      counts = "{tally.nondealer_hand} {tally.dealer_hand} {tally.crib}"
      rest = if tally.unexplained == [0, 0] {
        ""
      } else {
        " ? {tally.unexplained[a]} {tally.unexplained[b]}"
      }

      "{game.name(tally.dealer)}: {tally.play[a]} {tally.play[b]} / {counts}{rest}"
    })
    .join("; ")
}

// Returns the middle one of three deals, of which the first and last are plain and dealt by A.
fn middle_deal(shorthand: Str) -> Text {
  deals_of("B2 A2 A1 B7 A9 A4 60s {shorthand} 60s B2 A2 A1 B7 A9 A4")
    .trim_prefix("A: 3 2 / 7 9 4; ")
    .trim_suffix("; A: 3 2 / 7 9 4")
}

test middle_deal {
  "A2 B2 B1 A8 B12 B4"                     => "B: 2 3 / 8 12 4"

  // Scores of zero
  "B2 B1 A8 B12 B4"                        => "B: 0 3 / 8 12 4"
  "A2 B2 B1 B12 B4"                        => "B: 2 3 / 0 12 4"
  "A2 B2 B1 A8 B12"                        => "B: 2 3 / 8 12 0"
  "A2 B1"                                  => "B: 2 1 / 0 0 0"

  // Installments
  "A2 B1 A2 2s A2 2s A3 B8 3s B8 B2 2s B1" => "B: 2 1 / 7 16 3"
  "A2 B1 A16 2s A3 2s A1 B6 B4"            => "B: 2 1 / 20 6 4"

  // Corrections: at once, after the next count, upward, and to a mistyped score in the play
  "A2 B1 A10 4s A-2 B6 B4"                 => "B: 2 1 / 8 6 4"
  "A2 B1 A10 B6 4s A-2 B4"                 => "B: 2 1 / 8 6 4"
  "A2 B1 A6 B6 4s A2 B4"                   => "B: 2 1 / 8 6 4"
  "A22 4s A-20 B1 A8 B6 B4"                => "B: 2 1 / 8 6 4"

  // The wrong peg
  "A2 B1 B8 3s B-8 2s A8 B6 B4"            => "B: 2 1 / 8 6 4"
  "A2 B1 A8 A6 3s B6 2s A-6 B4"            => "B: 2 1 / 8 6 4"

  // A count that's taken back in full and pegged again, after a later count
  "A2 B1 A10 B6 4s A-10 2s A8 B4"          => "B: 2 1 / 8 6 4"
  "A2 B1 A10 B6 B4 4s A-10 2s A8"          => "B: 2 1 / 8 6 4"
  "A2 B1 A8 B10 B4 4s B-10 2s B8"          => "B: 2 1 / 8 8 4"
  "A2 B1 B8 B6 4s B-8 2s A8 B4"            => "B: 2 1 / 8 6 4"

  // A hand can't be 19, so the correction is for the hand and not the crib.
  "A2 B1 A8 B19 B4 4s B-2"                 => "B: 2 1 / 8 17 4"

  // Nor can it be 19 or 30 if nobody corrects it.
  "A2 B1 A19 B6 B4"                        => "B: 2 1 / 0 6 4 ? 19 0"
  "A2 B1 A30 B6 B4"                        => "B: 2 1 / 0 6 4 ? 30 0"
  "A2 B1 A29 B6 B4"                        => "B: 2 1 / 29 6 4"

  // It isn't joined to the play or the crib to make a legal count, and the crib stays the crib.
  "B1 A2 A19 B6 B4"                        => "B: 2 1 / 0 6 4 ? 19 0"
  "A2 B1 A8 B19 B4"                        => "B: 2 1 / 8 0 4 ? 0 19"
  "A2 B1 A8 B30 B4"                        => "B: 2 1 / 8 0 4 ? 0 30"
  "A2 B1 A8 B4 B19"                        => "B: 2 1 / 8 4 0 ? 0 19"

  // One in the middle of the play is just a stray, and spoils nothing else.
  "A2 A19 B1 A2 B2 A8 B6 B4"               => "B: 4 3 / 8 6 4 ? 19 0"
  "A2 B40 B1 A2 B2 A8 B6 B4"               => "B: 4 3 / 8 6 4 ? 0 40"

  // If it came in installments, the one that made it 19 is left over.
  "A2 B1 A8 2s A11 B6 B4"                  => "B: 2 1 / 8 6 4 ? 11 0"
}

test deals_of {
  "A2 A-2"                                => ""
  "A2 B2 B1 A8 B12 B4 20m B2 A1 B6 A9 A2" => "B: 2 3 / 8 12 4; A: 1 2 / 6 9 2"
}

test "any log has a reading that keeps the rules" (moves: List<(Bool, i8, u8)>, head_start: Bool) {
  words = moves.first_items(30)
    .map(((is_a, points, seconds)) => { "{seconds}s {if is_a { "A" } else { "B" }}{points % 32}" })

  for game in games_of("{if head_start { "A110 B110" } else { "" }} {words.join(" ")}") {
    sheet = reconstruct(game).sheet
    expect sheet.deals.sum(deal => deal.moves.size) + 2 * sheet.slips.size == game.moves.size
  }
}

// Returns the percentage of deals in which every score is recovered.
fn percent_recovered(habits: Habits) -> Int {
  var right = 0, all = 0
  for seed in 0..30 {
    truth = pegging.play_game(seed, habits)
    game = game_of(truth.shorthand)
    expect game.winner.map(seat => game.name(seat)) == truth.winner

    found = reconstruct(game).sheet
    for at, deal in truth.deals {
      if pegging.deal_on(found, at) == deal { right += 1 }
    }

    all += truth.deals.size
  }

  100 * right / all
}

test "nearly all deals of real cards are recovered exactly" {
  expect percent_recovered(Habits {}) >= 95
  expect percent_recovered(Habits { installments: 0.0, mistakes: 0.0 }) >= 97
  expect percent_recovered(Habits { installments: 0.9, mistakes: 0.1 }) >= 93
}

test "nearly all deals of quick and slow players are recovered exactly" {
  expect percent_recovered(Habits { percent_pace: each(40, 250) }) >= 93
}

test "the scores alone give most deals, if the times say nothing" {
  expect percent_recovered(Habits { installments: 0.0, percent_pace: 0 }) >= 75
}
