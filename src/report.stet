// Lays out what the program prints.
import printf
import time
import unicode { Align }
import ./deal { Deal, Role, Stage }
import ./games { Game }
import ./pegs { Move, Seat, opponent }
import ./sheet { Sheet }

const seats: [Seat; 2] = [0, 1]

pub fn heading(number: Int, log_name: Str, game: Game) -> Text {
  start = game.moves[0].time.local
  title = "Game {number}: {game.name(0)} v {game.name(1)}"
  printf.replace_control_chars("{title}, {time.date(start)} {clock(start)} ({log_name})") + "\n"
}

pub fn score_sheet(sheet: Sheet) -> Text {
  has_other = sheet.deals.any(deal => deal.roles.has(:unexplained))
  columns: List<Text> = if has_other {
    ["Play", "Hand", "Crib", "Other", "Score"]
  } else {
    ["Play", "Hand", "Crib", "Score"]
  }

  var names: List<Text> = ["", "", ""], titles: List<Text> = ["Deal", "Lines", "Dealer"]
  for seat in seats {
    names += ["|", sheet.game.name(seat)] + List.filled(columns.size - 1, "")
    titles.push("|")
    titles.extend(columns)
  }

  var rows: List<List<Text>> = [names, titles], scores = [0, 0]
  for at, deal in sheet.deals {
    var row: List<Text> = ["{at + 1}", lines(deal.moves), sheet.game.name(deal.tally.dealer)]
    for seat in seats {
      scores[seat] += deal.tally.total(seat)
      row += ["|"] + score_cells(deal, seat, sheet.last_stage(at))
      if has_other { row.push(blank_if_zero(deal.tally.unexplained[seat])) }
      row.push("{scores[seat]}")
    }

    rows.push(row)
  }

  alignments: List<Align> = [:right, :left, :left] + List.filled(titles.size, Align.right)
  "{unicode.format_table(rows, alignments)}\n{outcome(sheet.game, scores)}\n{corrections(sheet)}"
}

// Returns a player's play, hand and crib. A count that the game didn't reach is a dash.
fn score_cells(deal: Deal, seat: Seat, last_stage: Stage) -> List<Text> {
  hand: Stage = if seat == deal.tally.dealer { :dealer_hand } else { :nondealer_hand }
  [Stage.play, hand, Stage.crib].map(stage => {
    if not deal.tally.can_score_in(seat, stage) { return "" }
    if Int(stage) > Int(last_stage) { return "-" }
    "{deal.tally.points(seat, stage)}"
  })
}

fn outcome(game: Game, scores: [Int; 2]) -> Text {
  winner = game.winner else return "Unfinished at {scores[0]} to {scores[1]}."
  name = printf.replace_control_chars(game.name(winner))
  "{name} won, {scores[winner]} to {scores[opponent(winner)]}."
}

// Lists every move that isn't simply a score.
fn corrections(sheet: Sheet) -> Text {
  var notes = List<(Move, Text)>()
  for number, deal in sheet.deals {
    for at, role in deal.roles {
      if role is not :score(_) {
        notes.push((deal.moves[at], "{purpose(role)} in deal {number + 1}"))
      }
    }
  }

  for slip in sheet.slips {
    notes.push((slip.move, "taken back on line {slip.undo.line}"))
  }

  for move in sheet.game.unscored { notes.push((move, "not scored, as the game had ended")) }
  if notes.is_empty() { return "" }

  notes.sort_by(note => note.0.line)
  rows = notes.map(((move, note)) => move_cells(sheet.game, move) + [note])
  "\nCorrections and other moves:\n{indent(unicode.format_table(rows, [:left, :left, :left, :right]))}"
}

fn move_cells(game: Game, move: Move) -> List<Text> {
  sign = if move.points > 0 { "+" } else { "" }
  ["line {move.line}", clock(move.time.local), game.name(move.seat), "{sign}{move.points}"]
}

fn purpose(role: Role) -> Text {
  match role {
    :score(stage) => title(stage)
    :correction(stage) => "corrects the {title(stage)}"
    :unexplained => "fits no score"
  }
}

table title(stage: Stage) -> Str {
  :play           => "play"
  :nondealer_hand => "nondealer's hand"
  :dealer_hand    => "dealer's hand"
  :crib           => "crib"
}

fn lines(moves: [Move]) -> Text {
  (first, last) = (moves[0].line, moves[moves.size - 1].line)
  if first == last { "{first}" } else { "{first}-{last}" }
}

fn clock(moment: Moment) -> Text {
  of_day = time.time_of_day(moment)
  "{of_day.hour.zero_pad(2)}:{of_day.minute.zero_pad(2)}:{of_day.second.zero_pad(2)}"
}

fn blank_if_zero(points: Int) -> Text {
  if points == 0 { "" } else { "{points}" }
}

fn indent(text: Str) -> Text { text.lines().map(line => "  {line}\n").join("") }
