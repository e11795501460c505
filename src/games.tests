import ./shorthand { describe, rows_of }

test describe {
  ""                     => ""

  // A game ends at 121 exactly, and the next begins after a break.
  "A119 B9 A1 60s B2"    => "A119 B9 A1 B2"
  "A119 B9 A2 60s B2 A1" => "A119 B9 A2 A won | B2 A1"

  // The first to get there wins, however far the other then pegs.
  "A119 B119 A2 B24"     => "A119 B119 A2 A won (B24)"

  // A game is left unfinished when the board is idle for an hour.
  "A2 B1 59m A2 1h B2"   => "A2 B1 A2 | B2"

  // Capitals don't make another player.
  "A2 B1 a8 b2"          => "A2 B1 A8 B2"
}

type Player = a | b | c
type Pause = brief | long | overnight

test "every hole is in one game, for the player who pegged it" (
  moves: List<(Player, log.Points, Pause)>,
) {
  rows = rows_of(
    moves
      .map(((player, points, pause)) => {
        wait = match pause {
          :brief => 2s
          :long => 60s
          :overnight => 20h
        }

        "{wait} {player.name}{points}"
      })
      .join(" ")
  )

  var found = List<(Size, Text, Int)>()
  board = split(rows)
  for game in board.games {
    expect game.players.size <= 2 and not game.moves.is_empty()
    for move in game.moves + game.unscored {
      found.push((move.line, game.name(move.seat), move.points))
    }

    for row in game.home { found.push((row.line, row.player, row.points)) }
  }

  // With no game to list them under, the board has the moves by themselves.
  expect board.home.is_empty() or board.games.is_empty()
  if rows.all(row => row.points < 0) {
    expect board.home == rows
    expect found.is_empty()
    return
  }

  for row in rows {
    parts = found.filter(part => part.0 == row.line)
    expect parts.all(part => part.1 == row.player) and parts.sum(part => part.2) == row.points
  }
}
