import ./deal { Stage }
import ./odds { Clue, Guess }
import ./pegs { Move }
import ./shorthand { game_of }
import ./timing { usual_pace }

// Describes a deal by where it ends, its dealer and its scores.
fn describe(end: Int, tally: deal.Tally) -> Text {
  "{end} {tally.dealer} {tally.play} {Stage.all.map(stage => tally.count(stage))} {tally.unexplained};"
}

// The model tries every role for every move, and every place to end a deal. It adds each whole
// reading's weight to `weights`.
fn try_all(
  clues: [Clue],
  at: Size,
  guess: Guess,
  so_far: Str,
  weight: F64,
  edit weights: Map<Text, F64>,
) {
  if not guess.is_empty and guess.tally.has_legal_counts() {
    text = so_far + describe(at, guess.tally)
    closed = weight * guess.final_odds(:all_counted).exp()
    if at == clues.size {
      weights.get_or_insert(text, 0.0) += closed
    } else {
      try_all(clues, at, Guess.new(1 - guess.tally.dealer), text, closed, edit weights)
    }
  }

  clue = clues.get(at) else return
  roles =
    Stage.all.flat_map(stage => [Role.score(stage), Role.correction(stage)]) + [Role.unexplained]
  for role in roles {
    if guess.tally.allows(clue.move, role) {
      try_all(clues, at + 1, guess.then(clue, role), so_far, weight, edit weights)
    }
  }
}

fn weights_by_model(moves: [Move]) -> Map<Text, F64> {
  var weights = Map<Text, F64>()
  for dealer in 0..2 {
    try_all(odds.clues(moves, usual_pace), 0, Guess.new(dealer), "", 1.0, edit weights)
  }

  weights
}

table Distance | points: Int {
  back         | -2
  go           | 1
  pair         | 2
  hand         | 8
  nineteen     | 19
}

table Wait | text: Str {
  brief    | "2s"
  usual    | "11s"
  long     | "60s"
}

test "the likeliest readings and their chances are those found by trying everything" (
  pegged: [(Bool, Distance, Wait); 4],
) {
  words = pegged.map(((is_a, distance, wait)) => {
    "{wait.text} {if is_a { "A" } else { "B" }}{distance.points}"
  })

  moves = game_of("A2 {words.join(" ")}").moves
  weights = weights_by_model(moves)
  total = weights.values().sum()
  top_chances = weights.values().sorted_by(weight => -weight).map(weight => weight / total)

  // With no limit on the beam, the search is exact.
  beam = search.Beam { width: 100_000, depth: 1000.0 }
  top = Readings.of(search.find_deals(moves, usual_pace, :all_counted, beam))
    .likeliest(0, moves.size, 4)
  expect top.size == 4
  for rank, reading in top {
    text = reading.deals.map(deal => describe(deal.end, deal.tally)).join("")
    expect (reading.chance - top_chances[rank]).abs() < 1e-9
    expect (reading.chance - weights[text] / total).abs() < 1e-9
  }
}

test "a stretch's readings share out its chances, whatever comes before and after" {
  moves = game_of("A2 B1 A8 B6 B4 60s A1 B2 B7 A4 4s A2 60s B2 B1 A6 B12 B2").moves
  readings = Readings.of(search.find_deals(moves, usual_pace, :all_counted))
  expect readings.best().deals.map(deal => deal.end) == [5, 10, 15]

  top = readings.likeliest(5, 10, 20)
  expect top[..2].map(reading => reading.deals[0].tally.crib).sorted() == [0, 2]
  expect (readings.reading_of(top[1].deals).chance - top[1].chance).abs() < 1e-9
  expect readings.chance_of_start(top[0].deals[0]) > 0.99
  expect 0.99 < top.sum(reading => reading.chance) <= 1.0
}
