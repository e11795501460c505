import random
import ./deal { Stage }
import ./doubts { Certainty }
import ./lookahead { Lookahead }
import ./odds { Clue, Guess }
import ./pegging
import ./pegs { Move }
import ./sheet { Sheet }
import ./shorthand { game_of }
import ./slips
import ./timing { usual_pace }

// Describes a deal by where it ends, its dealer and its scores.
fn describe(end: Int, tally: deal.Tally) -> Text {
  "{end} {tally.dealer} {tally.play} {Stage.all.map(stage => tally.count(stage))} {tally.unexplained};"
}

// The model tries every role for every move, and every place to end a deal. It adds each whole
// reading's weight to `weights`.
fn try_all(
  clues: [Clue],
  at: Size,
  guess: Guess,
  so_far: Str,
  weight: F64,
  edit weights: Map<Text, F64>,
) {
  if not guess.is_empty and guess.tally.has_legal_counts() {
    text = so_far + describe(at, guess.tally)
    closed = weight * guess.final_odds(:all_counted).exp()
    if at == clues.size {
      weights.get_or_insert(text, 0.0) += closed
    } else {
      try_all(clues, at, Guess.new(1 - guess.tally.dealer), text, closed, edit weights)
    }
  }

  clue = clues.get(at) else return
  roles =
    Stage.all.flat_map(stage => [Role.score(stage), Role.correction(stage)]) + [Role.unexplained]
  for role in roles {
    if guess.tally.allows(clue.move, role) {
      try_all(clues, at + 1, guess.then(clue, role), so_far, weight, edit weights)
    }
  }
}

fn weights_by_model(moves: [Move]) -> Map<Text, F64> {
  var weights = Map<Text, F64>()
  for dealer in 0..2 {
    try_all(odds.clues(moves, usual_pace), 0, Guess.new(dealer), "", 1.0, edit weights)
  }

  weights
}

table Distance | points: Int {
  back         | -2
  go           | 1
  pair         | 2
  hand         | 8
  nineteen     | 19
}

table Wait | text: Str {
  brief    | "2s"
  usual    | "11s"
  long     | "60s"
}

fn log_of(pegged: [(Bool, Distance, Wait)]) -> Text {
  words = pegged.map(((is_a, distance, wait)) => {
    "{wait.text} {if is_a { "A" } else { "B" }}{distance.points}"
  })

  "A2 {words.join(" ")}"
}

test "the likeliest readings and their chances are those found by trying everything" (
  pegged: [(Bool, Distance, Wait); 4],
) {
  moves = game_of(log_of(pegged)).moves
  weights = weights_by_model(moves)
  total = weights.values().sum()
  top_chances = weights.values().sorted_by(weight => -weight).map(weight => weight / total)

  // With no limit on the beam, the search is exact.
  beam = search.Beam { width: 100_000, depth: 1000.0 }
  top = Readings.of(search.find_deals(moves, usual_pace, :all_counted, beam))
    .likeliest(0, moves.size, 4)
  expect top.size == 4
  for rank, reading in top {
    text = reading.deals.map(deal => describe(deal.end, deal.tally)).join("")
    expect (reading.chance - top_chances[rank]).abs() < 1e-9
    expect (reading.chance - weights[text] / total).abs() < 1e-9
  }
}

// Returns the share of the model's readings that have these deals, the first beginning at `start`.
fn chance_by_model(weights: Map<Text, F64>, start: Int, deals: [deal.Deal]) -> F64 {
  var wanted = List<Text>(), end = start
  for one in deals {
    end += one.moves.size
    wanted.push(describe(end, one.tally))
  }

  var matching = 0.0
  for text, weight in weights {
    parts = text.split(';').map(part => "{part};")
    first = if start == 0 {
      0
    } else {
      1 + (parts.find_where(part => part.starts_with("{start} ")) else continue)
    }

    if parts[first..].first_items(wanted.size) == wanted { matching += weight }
  }

  matching / weights.values().sum()
}

// Returns how far the doubts about a log are from the model's at worst, and how many moves the
// sheet leaves unexplained.
fn worst_error(log: Str, certainty: Certainty, beam: search.Beam) -> (F64, Int) {
  game = game_of(log)
  (moves, _) = slips.set_aside(game.moves)
  weights = weights_by_model(moves)
  ahead = Lookahead.of(moves, :rough)
  all = Readings.of(search.find_deals(moves, usual_pace, :all_counted, beam, ahead))
  best = all.best()
  checked = Sheet.of(game, best.deals[0].tally.dealer, best.deals.map(one => all.roles(one)))
    else panic("it keeps the rules")
  found = doubts.find(checked, all, best, certainty)

  needed = F64(certainty) / 100.0
  var worst = 0.0
  for at, candidate in best.deals {
    if found.any(doubt => doubt.covers(at)) { continue }
    worst = max(worst, needed - chance_by_model(weights, candidate.start, checked.deals[at..=at]))
  }

  for doubt in found {
    expect doubt.chosen.chance < needed and not doubt.rivals.is_empty()
    for version in [doubt.chosen] + doubt.rivals {
      chance = chance_by_model(weights, best.deals[doubt.first_deal].start, version.deals)
      worst = max(worst, (version.chance - chance).abs())
    }
  }

  (worst, checked.deals.sum(one => one.roles.count(role => role == :unexplained)))
}

test "a deal goes unquestioned only if trying everything finds it that certain" (
  pegged: [(Bool, Distance, Wait); 4],
  certainty: Certainty,
) {
  (exact_error, _) =
    worst_error(log_of(pegged), certainty, search.Beam { width: 100_000, depth: 1000.0 })
  expect exact_error < 1e-9

  // The usual beam drops a reading that falls two unexplained moves behind, which can matter if
  // the best one has that many too.
  (error, unexplained) = worst_error(log_of(pegged), certainty, search.Beam {})
  expect error < 0.02 or unexplained >= 2
}

test "with marks, the chances are shared among the readings that obey them" (
  pegged: [(Bool, Distance, Wait); 3],
  certainty: Certainty,
) {
  marks = each("play", "hand", "crib", "A_dealt", "hand;B_dealt")
  log = "{log_of(pegged[..1])} B2:{marks} {log_of(pegged[1..]).trim_prefix("A2")}"
  (error, unexplained) = worst_error(log, certainty, search.Beam {})
  expect error < 0.02 or unexplained >= 2
}

// Returns the start of a game of real cards, with marks that are as likely to be wrong as right.
fn misremembered(seed: Int) -> List<Move> {
  var rng = random.new(seed)
  words = pegging.play_game(seed, pegging.Habits {}).shorthand.words().list()[..50].map(word => {
    mark = ["play", "hand", "crib", "A_dealt", "B_dealt"][rng.below(5)]
    if word.ends_with("s") or rng.chance(0.8) { "{word}" } else { "{word}:{mark}" }
  })

  slips.set_aside(game_of(words.join(" ")).moves).0
}

test "a far wider search finds no likelier reading, even if the marks are surprising" {
  set_time_limit(120s)
  moves = misremembered(each(0..8))
  ahead = Lookahead.of(moves, :rough)
  [usual, wide] = [search.Beam {}, search.Beam { width: 1000, depth: 50.0 }].map(beam => {
    Readings.of(search.find_deals(moves, usual_pace, :log_stopped, beam, ahead))
  }) else panic("there are two")

  expect usual.best().deals.map(deal => (deal.end, deal.tally))
    == wide.best().deals.map(deal => (deal.end, deal.tally))
  expect (usual.total_odds - wide.total_odds).abs() < 0.01
}

test "readings that can't be finished don't crowd out all but one of those that can" {
  (error, _) = worst_error("A2 2s A19 2s A19 2s A19 2s A19", 90, search.Beam {})
  expect error < 0.02
}

test "a stretch's readings share out its chances, whatever comes before and after" {
  moves = game_of("A2 B1 A8 B6 B4 60s A1 B2 B7 A4 4s A2 60s B2 B1 A6 B12 B2").moves
  readings = Readings.of(search.find_deals(moves, usual_pace, :all_counted))
  expect readings.best().deals.map(deal => deal.end) == [5, 10, 15]

  top = readings.likeliest(5, 10, 20)
  expect top[..2].map(reading => reading.deals[0].tally.crib).sorted() == [0, 2]
  expect (readings.reading_of(top[1].deals).chance - top[1].chance).abs() < 1e-9
  expect readings.chance_of_start(top[0].deals[0]) > 0.99
  expect 0.99 < top.sum(reading => reading.chance) <= 1.0
}
