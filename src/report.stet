// Lays out what the program prints.
import printf
import time
import unicode { Align }
import ./averages { Player }
import ./cuts { Choice }
import ./deal { Deal, Role, Stage }
import ./doubts { Doubt }
import ./games { Game }
import ./log { Row, Time }
import ./pegs { Move, Seat, opponent }
import ./reconstruct { Reconstruction }
import ./sheet { Sheet }

const seats: [Seat; 2] = [0, 1]

pub fn heading(number: Int, log_name: Str, game: Game) -> Text {
  start = game.moves[0].time.local
  title = "Game {number}: {game.name(0)} v {game.name(1)}"
  printf.replace_control_chars("{title}, {time.date(start)} {clock(start)} ({log_name})")
}

// Says how a game ended. If it's doubtful where the next one begins, a second line says so.
pub fn ending(found: Reconstruction) -> Text {
  warning = found.doubtful_end.map(choice => end_warning(choice)) else ""
  "{outcome(found.sheet)}\n{warning}"
}

pub fn score_sheet(found: Reconstruction, every_move: Bool = false) -> Text {
  sheet = found.sheet
  layout = Layout.of(sheet.deals, has_scores: true)
  var rows = layout.header(sheet.game, "Deal")
  for at, deal in sheet.deals {
    flag = if found.doubts.any(doubt => doubt.covers(at)) { "? " } else { "" }
    rows.push(layout.row(sheet, "{flag}{at + 1}", deal, sheet.scores_after(at + 1)))
  }

  "{format_deals(rows)}\n{ending(found)}{moves_table(sheet, every_move)}"
}

// Lists the readings of a stretch, beginning with the one on the sheet.
pub fn doubt(sheet: Sheet, stretch: Doubt) -> Text {
  versions = [stretch.chosen] + stretch.rivals
  layout = Layout.of(versions.flat_map(version => version.deals), has_scores: false)
  var rows = layout.header(sheet.game, "Chance")
  for version in versions {
    for at, deal in version.deals {
      rows.push(layout.row(sheet, if at == 0 { percent(version.chance) } else { "" }, deal))
    }
  }

  rest = 1.0 - versions.sum(version => version.chance)
  if rest >= 0.01 { rows.push([percent(rest), "others"]) }

  (first, last) = (stretch.first_deal + 1, stretch.first_deal + stretch.chosen.deals.size)
  subject = if first == last { "Deal {first} has" } else { "Deals {first} to {last} have" }
  "{subject} several plausible readings. The sheet shows the first.\n{indent(format_deals(rows))}"
}

pub fn averages_table(players: [Player]) -> Text {
  var rows: List<List<Text>> = [
    ["Player", "Games", "Won", "Deals", "In doubt", "Play", "Hand", "Crib"],
  ]
  for player in players {
    numbers = [player.games, player.wins, player.deals, player.doubtful_deals].map(n => "{n}")
    means = [player.play, player.hand, player.crib].map(average => average.text())
    rows.push([player.name] + numbers + means)
  }

  alignments = [Align.left] + List.filled(rows[0].size, Align.right)
  "Averages\n\n{unicode.format_table(rows, alignments)}"
}

fn percent(chance: F64) -> Text {
  if chance < 0.01 { "<1%" } else { "{(100.0 * chance).to_fixed(0)}%" }
}

// Which of the optional columns a table of deals has.
data Layout { has_other: Bool, has_scores: Bool }

fn Layout.of(deals: [Deal], has_scores: Bool) -> Layout {
  Layout { has_other: deals.any(deal => deal.roles.has(:unexplained)), has_scores }
}

fn Layout.header(self, game: Game, label: Str) -> List<List<Text>> {
  var names = List<Text>(), titles: List<Text> = [label, "Lines", "Dealer"]
  for seat in seats {
    names.grow_to(titles.size, "")
    names += ["|", game.name(seat)]
    titles += ["|", "Play", "Hand", "Crib"]
    if @has_other { titles.push("Other") }
    if @has_scores { titles.push("Score") }
  }

  [names, titles]
}

fn Layout.row(self, sheet: Sheet, label: Str, deal: Deal, scores: [Int; 2] = [0, 0]) -> List<Text> {
  var row: List<Text> = [label, lines(deal.moves), sheet.game.name(deal.tally.dealer)]
  for seat in seats {
    row.push("|")
    hand: Stage = if seat == deal.tally.dealer { :dealer_hand } else { :nondealer_hand }
    for stage in [Stage.play, hand, Stage.crib] { row.push(score_cell(sheet, deal, seat, stage)) }
    if @has_other { row.push(blank_if_zero(deal.tally.unexplained[seat])) }
    if @has_scores { row.push("{scores[seat]}") }
  }

  row
}

fn score_cell(sheet: Sheet, deal: Deal, seat: Seat, stage: Stage) -> Text {
  if not deal.tally.can_score_in(seat, stage) { return "" }
  if not sheet.shows(deal, stage) { return "-" }
  "{deal.tally.points(seat, stage)}"
}

fn format_deals(rows: [List<Text>]) -> Text {
  alignments: List<Align> = [:right, :left, :left] + List.filled(rows[1].size, Align.right)
  unicode.format_table(rows, alignments)
}

fn outcome(sheet: Sheet) -> Text {
  game = sheet.game
  scores = sheet.final_scores()
  winner = game.victor() else return "Unfinished at {scores[0]} to {scores[1]}."
  result = "{game.name(winner)} won, {scores[winner]} to {scores[opponent(winner)]}."
  concession = game.conceder.map(seat => " {game.name(seat)} conceded.") else ""
  printf.replace_control_chars(result + concession)
}

fn end_warning(choice: Choice) -> Text {
  (first, last) = (choice.first_line, choice.last_line)
  subject = if first == last { "Line {first}" } else { "Lines {first} to {last}" }
  "{subject} may belong to this game or to the next.\n"
}

// Lists the moves of a log that has no games, since all that it does is send pegs home.
pub fn only_sent_home(log_name: Str, rows: [Row]) -> Text {
  caption = printf.replace_control_chars("Moves outside any game ({log_name})")
  notes_table(caption, rows.map(row => Note.going_home(row)))
}

// Lists what each move was for. Plain scores with no mark are left out unless `every_move` is set.
fn moves_table(sheet: Sheet, every_move: Bool) -> Text {
  game = sheet.game
  var notes = List<Note>()
  for number, deal in sheet.deals {
    for at, role in deal.roles {
      (move, text) = (deal.moves[at], "{purpose(role)} in deal {number + 1}")
      if move.marks.names_score() {
        notes.push(Note.on(game, move, "{text} (marked)"))
      } else if every_move or role is not :score(_) {
        notes.push(Note.on(game, move, text))
      }
    }
  }

  for slip in sheet.slips {
    notes.push(Note.on(game, slip.move, "taken back on line {slip.undo.line}"))
    notes.push(Note.on(game, slip.undo, "takes back line {slip.move.line}"))
  }

  for move in game.unscored {
    notes.push(Note.on(game, move, "not scored, as the game had ended"))
  }

  for row in game.home { notes.push(Note.going_home(row)) }
  if notes.is_empty() { return "" }

  notes.sort_by(note => note.line)
  "\n{notes_table(if every_move { "Moves" } else { "Corrections and other moves" }, notes)}"
}

// A move, and what it was for.
data Note { line: Size, time: Time, player: Text, points: Int, text: Text }

fn Note.on(game: Game, move: Move, text: Str) -> Note {
  Note { line: move.line, time: move.time, player: game.name(move.seat), points: move.points, text }
}

fn Note.going_home(row: Row) -> Note {
  Row { line, player, points, .. } = row
  Note { line, time: row.time, player, points, text: "sends the peg home" }
}

fn notes_table(caption: Str, notes: [Note]) -> Text {
  rows = notes.map(note => note.cells())
  "{caption}:\n{indent(unicode.format_table(rows, [:left, :left, :left, :right]))}"
}

fn Note.cells(self) -> List<Text> {
  sign = if @points > 0 { "+" } else { "" }
  ["line {@line}", clock(@time.local), @player, "{sign}{@points}", @text]
}

fn purpose(role: Role) -> Text {
  match role {
    :score(stage) => title(stage)
    :correction(stage) => "corrects the {title(stage)}"
    :unexplained => "fits no score"
  }
}

table title(stage: Stage) -> Str {
  :play           => "play"
  :nondealer_hand => "nondealer's hand"
  :dealer_hand    => "dealer's hand"
  :crib           => "crib"
}

fn lines(moves: [Move]) -> Text {
  (first, last) = (moves[0].line, moves[moves.size - 1].line)
  if first == last { "{first}" } else { "{first}-{last}" }
}

fn clock(moment: Moment) -> Text {
  of_day = time.time_of_day(moment)
  "{of_day.hour.zero_pad(2)}:{of_day.minute.zero_pad(2)}:{of_day.second.zero_pad(2)}"
}

fn blank_if_zero(points: Int) -> Text {
  if points == 0 { "" } else { "{points}" }
}

fn indent(text: Str) -> Text { text.lines().map(line => "  {line}\n").join("") }
