// Checks a printed report against the rules in NOTES.md, going only by its text and the log.
import ./log
import ./printed { Cell, Report, Row, Sheet, Side }

// The report has to have been printed with --moves.
pub fn check(report: Report, rows: [log.Row]) {
  // Every hole in the log is listed once, for the player who pegged it.
  notes = report.sheets.flat_map(sheet => sheet.notes)
  expect notes.map(note => note.line).is_sorted()
  listed = notes
    .chunks_by(note => note.line)
    .map(parts => (parts[0].line, parts[0].player, parts.sum(part => part.points)))
  expect listed == rows.map(row => (Int(row.line), row.player, Int(row.points)))

  for sheet in report.sheets {
    check_deals(sheet.names, sheet.rows)
    own_rows = rows.filter(row => sheet.notes.any(note => note.line == row.line))
    check_scores(sheet, own_rows.filter_map(row => row.known.conceder).first())
    check_going_home(sheet, own_rows)
    for row in own_rows { check_marks(sheet, row) }
    check_cells(sheet)
    check_stretches(sheet)
  }

  // A game that nobody has won is only in doubt if a third player is in the next.
  for at, sheet in report.sheets {
    if sheet.outcome.starts_with("Unfinished") and not sheet.warning.is_empty() {
      expect report.sheets[at + 1].names.any(name => not sheet.names.has(name))
    }
  }

  expect report.averages == averages_of(report.sheets, rows)
}

// Rules 1 to 3.
fn check_deals(names: [Text], rows: [Row]) {
  for at, row in rows {
    expect at == 0 or row.dealer != rows[at - 1].dealer
    dealer = names.find(row.dealer) else panic("a player deals")
    expect row.sides[1 - dealer].crib == :blank
    expect row.sides.all(side => side.play is :number(points) and points >= 0)

    // Only the last deal can stop short, and nothing is counted after that.
    counts = [row.sides[1 - dealer].hand, row.sides[dealer].hand, row.sides[dealer].crib]
    reached = if at == rows.size - 1 { counts.count(cell => cell != :dash) } else { 3 }
    expect counts[..reached].all(cell => cell is :number(0..=18 | 20..=29))
  }
}

// Rules 4 and 5.
fn check_scores(sheet: Sheet, conceder: Text?) {
  var scores = [0, 0]
  for row in sheet.rows {
    expect scores.all(score => score < 121)
    for seat, side in row.sides {
      scores[seat] += side.total()
      expect side.score == :number(scores[seat])
    }
  }

  for seat, name in sheet.names {
    own = sheet.notes.filter(note => note.player == name)
    scored = own.filter(note => not note.is_unscored() and not note.is_home())
    expect scores[seat] == scored.sum(note => note.points)
  }

  if scores.find_where(score => score >= 121) is some(winner) {
    expect scores[1 - winner] < 121 and conceder is none
    expect sheet.outcome == "{sheet.names[winner]} won, {scores[winner]} to {scores[1 - winner]}."
  } else {
    expect sheet.outcome
      == if sheet.names.find_where(name => name.lower_ascii() == conceder) is some(loser) {
        won = "{sheet.names[1 - loser]} won, {scores[1 - loser]} to {scores[loser]}."
        "{won} {sheet.names[loser]} conceded."
      } else {
        "Unfinished at {scores[0]} to {scores[1]}."
      }

    expect not sheet.notes.any(note => note.is_unscored())
  }
}

// Rule 8. Only backward moves go home, on either side of a game, and only for a reason.
fn check_going_home(sheet: Sheet, rows: [log.Row]) {
  is_home = rows.map(row => sheet.notes.any(note => note.line == row.line and note.is_home()))
  start = is_home.find(false) else panic("a game has a move")
  end = 1 + (is_home.find_last_where(home => not home) else panic("a game has a move"))
  (played, home) = (rows[start..end], rows[end..])
  expect played[0].points > 0 and not is_home[start..end].has(true)
  expect (rows[..start] + home).all(row => row.points < 0)
  for at in 1..played.size { expect not both_go_far(played[at - 1..]) }

  first = home.first() else return
  last = played[played.size - 1]
  is_exact = [1, 2].any(size => {
    all = played + home.first_items(size)
    all.all(one => all.filter(row => row.player == one.player).sum(row => row.points) == 0)
  })

  is_reset = is_exact or both_go_far(home) or not sheet.names.has(first.player)
  follows_idle_hour = first.time.at - last.time.at >= 1h
  expect is_reset or follows_idle_hour or last.known.ends_game()
  expect sheet.warning.is_empty() or (follows_idle_hour and not is_exact)
}

fn both_go_far(rows: [log.Row]) -> Bool {
  rows is [first, second, ..]
    and first.player != second.player
    and max(first.points, second.points) < -29
}

// Rule 10.
fn check_marks(sheet: Sheet, row: log.Row) {
  known = row.known
  if known.is_game_over or known.conceder is not none {
    expect sheet.notes.all(note => note.line <= row.line or note.is_home())
    expect sheet.warning.is_empty()
      or sheet.notes.any(note => note.line == row.line and note.is_home())
  }

  notes = sheet.notes.filter(note => note.line == row.line)
  scored = notes.filter(note => not note.is_unscored() and not note.is_home())
  has_score = not known.scores.is_empty() or known.parts is not none
  expect notes.all(note => note.is_marked == (has_score and scored.has(note)))
  if not has_score and known.dealers.is_empty() { return }

  // It isn't struck out, and all that's scored of it is in one deal.
  first = scored.first() else return
  number = first.purpose.cut_text(" in deal ").1?.to_int() else panic("it's in a deal")
  expect scored.all(note => note.purpose.ends_with(" in deal {number}"))
  expect known.dealers.all(name => name == sheet.rows[number - 1].dealer.lower_ascii())
  for score in known.scores { expect scored.all(note => note.purpose.contains(score.name)) }
  if known.parts is some(parts) {
    given = Column.all.filter(column => parts[Int(column)] > 0)
    for at, note in scored {
      part = parts[Int(given[at])]
      expect note.purpose.contains(given[at].name)
      expect note.points == part
        or (at == scored.size - 1 and note.points < part and scored != notes)
    }
  }
}

// Each cell comes to the moves that are listed for it.
fn check_cells(sheet: Sheet) {
  for at, row in sheet.rows {
    notes = sheet.notes.filter(note => note.purpose.ends_with(" in deal {at + 1}"))
    (first, last) = (notes[0].line, notes[notes.size - 1].line)
    expect row.lines == if first == last { "{first}" } else { "{first}-{last}" }
    for seat, name in sheet.names {
      side = row.sides[seat]
      hand = if row.dealer == name { "dealer's hand" } else { "nondealer's hand" }
      for (cell, title) in [
        (side.play, "play"),
        (side.hand, hand),
        (side.crib, "crib"),
        (side.other, "fits no score"),
      ] {
        own = notes.filter(note => note.player == name and note.is_for(title, at + 1))
        expect cell.points() == own.sum(note => note.points)
      }
    }
  }
}

// The marked deals are those whose readings are listed, and each reading could be on the sheet.
fn check_stretches(sheet: Sheet) {
  for at, row in sheet.rows {
    times_listed = sheet.stretches.count(stretch => stretch.first <= at + 1 <= stretch.last)
    expect times_listed <= 1
      and row.label == if times_listed == 1 { "? {at + 1}" } else { "{at + 1}" }
  }

  for stretch in sheet.stretches {
    chosen = sheet.rows[stretch.first - 1..stretch.last]
    expect 2 <= stretch.readings.size <= 4
    expect bare(stretch.readings[0]) == bare(chosen)
    for at, reading in stretch.readings {
      expect stretch.readings[..at].all(earlier => bare(earlier) != bare(reading))
      check_deals(
        sheet.names,
        sheet.rows[..stretch.first - 1] + reading + sheet.rows[stretch.last..],
      )
      for seat in 0..2 {
        expect reading.sum(row => row.sides[seat].total())
          == chosen.sum(row => row.sides[seat].total())
      }
    }
  }
}

// Leaves out what only one kind of table has.
fn bare(rows: [Row]) -> List<Row> {
  rows.map(row => Row {
    ..row,
    label: "",
    sides: row.sides.map(side => Side { ..side, score: :blank }),
  })
}

// Rule 7. Returns the words of each player's line, as worked out from the sheets.
fn averages_of(sheets: [Sheet], rows: [log.Row]) -> List<List<Text>> {
  names = Set.of(sheets.flat_map(sheet => sheet.names)).keys().filter(name => name != "(opponent)")
  names.sorted_by(name => (-sheets.count(sheet => is_winner(sheet, name)), name)).map(name => {
    own = sheets.filter(sheet => sheet.names.has(name))
    numbers = [
      own.size,
      own.count(sheet => is_winner(sheet, name)),
      own.sum(sheet => sheet.rows.size),
      own.sum(sheet => sheet.rows.count(row => row.label.starts_with("?"))),
    ]

    means =
      Column.all.map(column => mean(own.flat_map(sheet => averaged(sheet, rows, name, column))))
    [name] + numbers.map(number => "{number}") + means
  })
}

type Column = play | hand | crib

fn is_winner(sheet: Sheet, name: Str) -> Bool { sheet.outcome.starts_with("{name} won") }

// A conceded game is averaged as an unfinished one.
fn went_out(sheet: Sheet, name: Str) -> Bool {
  is_winner(sheet, name) and not sheet.outcome.ends_with("conceded.")
}

fn averaged(sheet: Sheet, rows: [log.Row], name: Text, column: Column) -> List<Int> {
  seat = sheet.names.find(name) else panic("it's this player's game")
  var scores = List<Int>()
  for at, row in sheet.rows {
    side = row.sides[seat]
    :number(points) = [side.play, side.hand, side.crib][Int(column)] else continue
    if side.other != :blank { continue }
    if column == :play and row.sides.all(either => either.hand == :dash) { continue }
    if at == sheet.rows.size - 1 and win_in(sheet, rows) is some(win) {
      if follows_win(sheet, win, name, column) { continue }
      if column != :play and may_be_cut_short(sheet, win, name, column) { continue }
    }

    scores.push(points)
  }

  scores
}

// Whether this count won the game, and then stopped at 121 or was followed by more pegging.
fn may_be_cut_short(sheet: Sheet, win: Win, name: Str, column: Column) -> Bool {
  if not went_out(sheet, name) { return false }
  own = sheet.notes.filter(note => note.player == name)
  sheet.notes[win.note].purpose.contains(column.name)
    and (sheet.outcome.contains("won, 121 to") or own.any(note => note.is_unscored()))
}

// Whether the game was won in the last deal's play, or before its counts had got to this one.
fn follows_win(sheet: Sheet, win: Win, name: Str, column: Column) -> Bool {
  counts = ["nondealer's hand", "dealer's hand", "crib"]
  is_dealer = sheet.rows[sheet.rows.size - 1].dealer == name
  own = if column == :crib { 2 } else if is_dealer { 1 } else { 0 }
  winning = sheet.notes[win.note]
  if winning.line > win.line
      and counts.find_where(count => winning.is_for(count, sheet.rows.size)) is some(again)
      and (column == :play or own == again) {
    return false
  }

  until_win = sheet.notes[..=win.note].filter(note => note.line <= win.line)
  reached = counts.find_last_where(count => {
    until_win.any(note => note.purpose == "{count} in deal {sheet.rows.size}")
  }) else return true

  column != :play and reached < own
}

// The line on which a game was won, and the position of the note that gives the winner 121. That's
// on a later line if the winning move was struck out.
data Win { line: Int, note: Size }

fn win_in(sheet: Sheet, rows: [log.Row]) -> Win? {
  winner = try sheet.names.first_where(name => went_out(sheet, name))
  played = rows.filter(row => sheet.notes.any(note => note.line == row.line and not note.is_home()))
  line = played[winning_row(played, winner)].line
  var score = 0
  for at, note in sheet.notes {
    if note.player == winner and note.purpose.contains(" in deal ") { score += note.points }
    if note.line >= line and score >= 121 { return Win { line, note: at } }
  }

  panic("the winner gets to 121")
}

// Returns the position of the move that took a peg to 121, after which it wasn't pulled back.
fn winning_row(rows: [log.Row], winner: Str) -> Size {
  var score = 0, found = 0
  for at, row in rows {
    if row.player != winner { continue }
    pegs_again = rows.get(at - 1) is some(back)
      and back.player == winner
      and row.time.at - back.time.at < 30s
      and min(score - back.points, score + row.points) >= 121
      and rows[found..at].any(other => other.player != winner and other.points > 0)
    if score < 121 and not pegs_again { found = at }
    score += row.points
  }

  found
}

fn mean(scores: [Int]) -> Text {
  if scores.is_empty() { return "-" }
  hundredths = (200 * scores.sum() + scores.size) / (2 * scores.size)
  "{hundredths / 100}.{(hundredths % 100).zero_pad(2)}"
}
