import ./shorthand { rows_of }
import ./pegging

// Describes each game by its moves, then its winner and whatever wasn't scored.
fn describe(shorthand: Str) -> Text {
  split(rows_of(shorthand))
    .map(game => {
      var words = game.moves.map(move => "{game.name(move.seat)}{move.points}")
      if game.winner is some(seat) { words.push("{game.name(seat)} won") }
      for move in game.unscored { words.push("({game.name(move.seat)}{move.points})") }
      words.join(" ")
    })
    .join(" | ")
}

test describe {
  ""                                 => ""

  // A game ends at 121 exactly, and the next begins after a break.
  "A119 B9 A1 60s B2"                => "A119 B9 A1 B2"
  "A119 B9 A2 60s B2 A1"             => "A119 B9 A2 A won | B2 A1"
  "A119 B9 A2 29s B2 30s A1"         => "A119 B9 A2 A won (B2) | A1"

  // A quick rematch begins at the longest pause.
  "A119 B9 A2 2s A2 25s B2 A1 B8 A6" => "A119 B9 A2 A won (A2) | B2 A1 B8 A6"

  // The first to get there wins, however far the other then pegs.
  "A119 B119 A2 B24"                 => "A119 B119 A2 A won (B24)"

  // A peg that's pulled back hasn't won, even if that takes a while.
  "A119 B9 A4 A-3 60s B2"            => "A119 B9 A4 A-3 B2"
  "A119 B9 A4 60s B2 A-3"            => "A119 B9 A4 B2 A-3"
  "A119 B119 A4 B2 A-3"              => "A119 B119 A4 B2 A-3 B won"
  "A119 B9 A4 60s A-2 60s B2"        => "A119 B9 A4 A-2 A won | B2"

  // A backward move after the end first takes back what wasn't scored.
  "A119 B9 A4 A2 A-3"                => "A119 B9 A4 A-1 A won (A2) (A-2)"

  // A game is left unfinished when the board is idle for an hour, or the players change.
  "A2 B1 59m A2 1h B2"               => "A2 B1 A2 | B2"
  "A2 B1 A8 5m C2 D1"                => "A2 B1 A8 | C2 D1"
  "A2 B1 A8 5m A2 A1 C2"             => "A2 B1 A8 | A2 A1 C2"
  "A2 B1 a8 b2"                      => "A2 B1 A8 B2"
}

type Player = a | b | c
type Pause = brief | long | overnight

test "every hole is in one game, for the player who pegged it" (
  moves: List<(Player, log.Points, Pause)>,
) {
  rows = rows_of(
    moves
      .map(((player, points, pause)) => {
        wait = match pause {
          :brief => 2s
          :long => 60s
          :overnight => 20h
        }

        "{wait} {player.name}{points}"
      })
      .join(" ")
  )

  var found = List<(Size, Text, Int)>()
  for game in split(rows) {
    expect game.players.size <= 2 and not game.moves.is_empty()
    for move in game.moves + game.unscored {
      found.push((move.line, game.name(move.seat), move.points))
    }
  }

  for row in rows {
    parts = found.filter(part => part.0 == row.line)
    expect parts.all(part => part.1 == row.player) and parts.sum(part => part.2) == row.points
  }
}

test "games of real cards that follow each other closely are told apart" {
  played = List.filled_by(150, seed => pegging.play_game(seed, pegging.Habits {}))
  found = split(rows_of(played.map(game => game.shorthand).join(" ")))
  expect found.map(game => game.moves.size + game.unscored.size)
    == played.map(game => rows_of(game.shorthand).size)
}
