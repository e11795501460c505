// Reads a board's log, which is CSV with the columns time, player and points, and perhaps known.
import csv
import time
import unicode
import ./known { Known }

pub const winning_score = 121

// A winner's peg may be past 121, and has to get home from there.
const furthest_back = 200

// How far a peg moved, which is negative if it moved back.
pub type Points = Int where -furthest_back <= it <= winning_score

// `at` orders moves and measures pauses, and `local` is what the clock on the wall showed.
pub data Time { at: Moment, local: Moment }

pub data Row {
  line: Size,
  time: Time,
  player: Text,
  name_key: Text,  // This is the same for all of one player's rows, whatever their capitals.
  points: Points,
  known: Known = Known {},
}

pub fn pause_before(rows: [Row], at: Size) -> Duration { rows[at].time.at - rows[at - 1].time.at }

pub type Problem =
  | not_csv(csv.ErrorKind)
  | not_utf8
  | no_header
  | bad_time
  | time_goes_back
  | no_player
  | bad_points
  | unknown_mark
  | bad_parts
  | mark_on_zero
  | not_in_game
  | both_concede
  | concedes_won_game
  | impossible_mark

pub data BadLine { line: Size, problem: Problem }

pub fn Problem.message(self) -> Text {
  match self {
    :not_csv(kind) => "{kind.message()}"
    :not_utf8 => "the text isn't UTF-8"
    :no_header => "expected a header with the columns time, player and points"
    :bad_time => "expected a time such as 2027-01-07 20:15:04"
    :time_goes_back => "the time is earlier than the one before it"
    :no_player => "the player's name is blank"
    :bad_points => "expected a whole number of points from -{furthest_back} to {winning_score}"
    :unknown_mark =>
      "expected a mark such as play, hand 12 crib 7, Ann dealt, game over or Bob concedes"
    :bad_parts =>
      "expected two or three parts in the order play, hand, crib, each 1 or more, that add up"
    :mark_on_zero => "a move of 0 can't have a mark"
    :not_in_game => "a mark names somebody who isn't in this game"
    :both_concede => "only one player can concede a game"
    :concedes_won_game => "a game that's been won can't be conceded"
    :impossible_mark => "no legal reading of the game obeys this mark along with any others"
  }
}

spec fn are_moves_in_order(rows: [Row]) -> Bool {
  (every row in rows { row.points != 0 })
    and every at in 1..rows.size { rows[at - 1].time.at <= rows[at].time.at }
}

// Returns the rows in which a peg moved, in order of time.
pub fn parse(bytes: [u8]) -> List<Row> {
  claim if succeeds { are_moves_in_order(result) }

  text = bytes.utf8() else fail BadLine { line: first_damaged_line(bytes), problem: :not_utf8 }
  parse_rows(text) catch csv.ParseError(e) {
    fail BadLine { line: e.line, problem: :not_csv(e.kind) }
  }
}

fn first_damaged_line(bytes: [u8]) -> Size {
  lines = bytes.split('\n').list()
  1 + (lines.find_where(line => line.utf8() is none) else panic("some line isn't UTF-8"))
}

fn parse_rows(text: Str) -> List<Row> {
  claim if succeeds { are_moves_in_order(result) }

  if text.is_blank() { return [] }

  var reader = csv.named_reader(text, ',')
  reader.rename_columns(name => name.trim().lower_ascii())
  if not ["time", "player", "points"].all(column => reader.names.has(column)) {
    fail BadLine { line: 1, problem: :no_header }
  }

  var rows = List<Row>()
  while reader.next() {
    line = reader.line
    row = parse_row(reader) catch problem { fail BadLine { line, problem } }
    if rows.last() is some(previous) and row.time.at < previous.time.at {
      fail BadLine { line, problem: :time_goes_back }
    }

    if row.points != 0 { rows.push(row) }
  }

  rows
}

fn parse_row(reader: csv.Reader) -> Row {
  when = parse_time(cell(reader, "time")) else fail Problem.bad_time
  player = cell(reader, "player")
  if player.is_empty() { fail Problem.no_player }
  number = cell(reader, "points").to_int() else fail Problem.bad_points
  points = Points.of(number) else fail Problem.bad_points
  marks = reader.get("known") else ""
  name_key = unicode.name_key(player)
  Row { line: reader.line, time: when, player, name_key, points, known: known.parse(marks, points) }
}

fn cell(reader: csv.Reader, column: Str) -> Text {
  unicode.trim(reader.get(column) else panic("the header has every column"))
}

// Reads an RFC 3339 timestamp, in which the T may be a space and the offset may be left out.
fn parse_time(text: Str) -> Time? {
  stamp = text.replace(" ", "T")
  if time.parse("{stamp}Z") is some(at) { return Time { at, local: at } }
  (zoned, offset_minutes) = time.Timestamp.parse_zoned(stamp) catch _ { return none }
  Time { at: zoned.moment(), local: zoned.moment() + 1m * offset_minutes }
}
