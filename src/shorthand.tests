// Lets a test write a log briefly.
import time
import ./games { Game }
import ./log { Row }

// Reads a log such as "A2 9s B1 60s B-1", in which A moves 2, B moves 1 nine seconds later, and so
// on. Where no pause is given, it's ten seconds. The first move is on line 2.
// A move's marks follow a colon, with _ for a space, as in "B19:hand_12_crib_7;game_over".
pub fn csv_of(shorthand: Str) -> Text {
  has_marks = shorthand.contains(":")
  var csv = "time,player,points{if has_marks { ",known" } else { "" }}\n", pause = 0s
  var at = time.parse("2027-01-07T20:00:00Z") else panic("that's a time")
  for word in shorthand.words() {
    if time.parse_duration(word) is some(given) {
      pause = given
      continue
    }

    at += pause
    pause = 10s
    (move, marks) = word.cut(':')
    known = if has_marks { ",{(marks else "").replace("_", " ")}" } else { "" }
    csv.add("{time.format(at)},{move[..1]},{move[1..]}{known}\n")
  }

  csv
}

pub fn rows_of(shorthand: Str) -> List<Row> {
  log.parse(csv_of(shorthand)) catch e { panic("bad shorthand: {e.problem.message()}") }
}

pub fn games_of(shorthand: Str) -> List<Game> { games.split(rows_of(shorthand)).games }

pub fn game_of(shorthand: Str) -> Game {
  found = games_of(shorthand) catch e { panic("bad mark: {e.problem.message()}") }
  [game] = found else panic("expected one game")
  game
}

// Describes each game by its moves, then its winner, whatever wasn't scored and any reset.
pub fn describe(shorthand: Str) -> Text {
  games_of(shorthand)
    .map(game => {
      var words = game.moves.map(move => "{game.name(move.seat)}{move.points}")
      if game.winner is some(seat) { words.push("{game.name(seat)} won") }
      if game.conceder is some(seat) { words.push("{game.name(seat)} conceded") }
      for move in game.unscored { words.push("({game.name(move.seat)}{move.points})") }
      for row in game.home { words.push("[{row.player}{row.points}]") }
      words.join(" ")
    })
    .join(" | ")
}
