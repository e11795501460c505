import ./deal { Deal }
import ./shorthand { game_of, games_of }
import ./timing { usual_pace }

test "the obvious deal is the likeliest candidate that covers its moves" {
  found = find_deals(game_of("A2 B1 A8 B12 B4").moves, usual_pace, :all_counted)
  best = found.candidates
      .filter(candidate => candidate.start == 0 and candidate.end == 5)
      .max_by(candidate => candidate.odds)
    else panic("there's a candidate")
  expect best.tally.dealer == 1
  expect Stage.all.map(stage => best.tally.count(stage)) == [3, 8, 12, 4]
}

type SmallMove = Int where -8 <= it <= 31 and it != 0

test "every candidate keeps the rules, and even the narrowest beam gets to the end" (
  pegged: List<(Bool, SmallMove)>,
  is_narrow: Bool,
) {
  words = pegged.first_items(12).map(((is_a, points)) => "{if is_a { "A" } else { "B" }}{points}")
  beam = if is_narrow { Beam { width: 1 } } else { Beam {} }
  for game in games_of("A1 {words.join(" ")}") {
    found = find_deals(game.moves, usual_pace, :log_stopped, beam)
    for candidate in found.candidates {
      roles = trails.items(found.roles, candidate.roles)
      deal = Deal.of(candidate.tally.dealer, game.moves[candidate.start..candidate.end], roles)
      expect deal?.tally == candidate.tally
    }

    expect found.odds_before[game.moves.size].any(odds => odds > no_chance)
  }
}
