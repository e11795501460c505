import ./games { Game, split }
import ./pegs { Seat }
import ./shorthand { describe, rows_of }

test describe {
  // A peg that's pulled back hasn't won, even if that takes a while.
  "A119 B9 A4 A-3 60s B2"               => "A119 B9 A4 A-3 B2"
  "A119 B9 A4 60s B2 A-3"               => "A119 B9 A4 B2 A-3"
  "A119 B119 A4 B2 A-3"                 => "A119 B119 A4 B2 A-3 B won"
  "A119 B9 A4 60s A-2 60s B2 A1"        => "A119 B9 A4 A-2 A won | B2 A1"

  // A backward move in a third player's game doesn't hold the last one open.
  "A119 B9 A4 2m B2 B3 5m C1 A-3 C2 A1" => "A119 B9 A4 A won | B2 B3 | C1 A-3 C2 A1"

  // The game isn't cut off between a peg's touching 121 and its being pulled back.
  "A119 B119 A4 60s B4 60s B2 A-3"      => "A119 B119 A4 B4 A-3 B won (B2)"
}

table Step | points: Int {
  far_back | -5
  back     | -2
  forward  | 2
}

// Whether a player's next moves are backward ones that leave the peg short of 121, apart from one
// that's made up for at once.
fn is_pulled_back(game: Game, winner: Seat, later: [Row]) -> Bool {
  var score =
    (game.moves + game.unscored).sum(move => if move.seat == winner { move.points } else { 0 })
  for at, row in later {
    if not game.players.has(row.player) { break }
    if row.player != game.name(winner) { continue }
    if row.points > 0 {
      back = later.get(at - 1) else break
      is_prompt = back.player == row.player and row.time.at - back.time.at < 30s
      if is_prompt and score - back.points >= 121 { score += row.points }
      break
    }

    score += row.points
  }

  score < 121
}

test "in a close finish, the log is cut where the game's own winner has won" {
  var words = List<Text>()
  for _ in 0..3 {
    words.push("{each("2s", "20s", "60s")} {each("A", "B")}{each(Step.all).points}")
  }

  for start in ["A119 B119", "A119 B119 A4"] {
    for end in ["", "B2 A-5", "C2 A-5"] {
      rows = rows_of("{start} {words.join(" ")} {end}")
      game = split(rows).games[0]
      later = rows.filter(row => (game.moves + game.unscored).all(move => move.line < row.line))
      if game.winner is some(winner) {
        expect not is_pulled_back(game, winner, later)
      } else {
        // Only a third player can have stopped it, at a time when nobody had 121.
        expect later.is_empty() or later.any(row => row.player == "C")
        before = rows.split_where(row => row.player == "C")[0]
        for name in ["A", "B"] {
          expect before.filter(row => row.player == name).sum(row => row.points) < 121
        }
      }
    }
  }
}
