fn parse_row_text(row: Str) -> List<Row> { parse("time,player,points\n{row}\n") }

test "columns are found by name, and cells are trimmed" {
  rows = parse("Points, board ,Player,TIME\r\n+8,3, Ann ,2027-01-07 20:00:05\r\n")
  at = time.parse("2027-01-07T20:00:05Z") else panic("that's a time")
  expect rows
    == [Row { line: 2, time: Time { at, local: at }, player: "Ann", name_key: "ann", points: 8 }]
}

test "a time may go back on the wall if its offset changes" {
  rows = parse_row_text("2027-10-31T01:59:58+01:00,Ann,2\n2027-10-31T01:00:03Z,Bob,-1")
  expect rows[1].time.at - rows[0].time.at == 5s
  expect rows.map(row => time.time_of_day(row.time.local).minute) == [59, 0]
}

test "an empty log, and a move of nothing, have no rows" {
  expect parse("").is_empty()
  expect parse("time,player,points\n").is_empty()
  expect parse_row_text("2027-01-07 20:00:05,Ann,0").is_empty()
}

test "a move may go back 200 holes, and forward 121" {
  points = each(-200, -122, 121)
  expect parse_row_text("2027-01-07 20:00:05,Ann,{points}")[0].points == points
}

table Name | cell: Str          | spelled: Str {
  plain    | "Ann"              | "Ann"
  padded   | " Zoë "            | "Zoë"
  quoted   | `"Jones, ""Bob"""` | `Jones, "Bob"`
}

test "every move is read back with its line, time, player and points" (
  moves: List<(u16, Name, Points)>,
  is_crlf: Bool,
) {
  var lines: List<Text> = ["player,points,time"], expected = List<Row>()
  var at = time.parse("2027-12-31T23:00:00Z") else panic("that's a time")
  for (seconds, name, points) in moves {
    at += 1s * Int(seconds)
    lines.push("{name.cell},{points},{time.format(at)}")
    if points != 0 {
      expected.push(Row {
        line: lines.size,
        time: Time { at, local: at },
        player: name.spelled,
        name_key: unicode.name_key(name.spelled),
        points,
      })
    }
  }

  expect parse(lines.join(if is_crlf { "\r\n" } else { "\n" })) == expected
}

test "each mistake is reported with its line" {
  expect parse("2027-01-07 20:00:05,Ann,2") fails BadLine { line: 1, problem: :no_header }
  expect parse(concat(["time,player,points\nx", [0xff]])) fails BadLine {
    line: 2,
    problem: :not_utf8,
  }

  expect parse_row_text("2027-01-07 20:00:05,Ann") fails BadLine {
    line: 2,
    problem: :not_csv(:wrong_cell_count),
  }

  expect parse_row_text("{each("", "20:00", "2027-02-30 20:00:00")},Ann,2") fails BadLine {
    line: 2,
    problem: :bad_time,
  }

  expect parse_row_text("2027-01-07 20:00:05, ,2") fails BadLine { line: 2, problem: :no_player }
  expect parse_row_text(
    "2027-01-07 20:00:05,Ann,{each("", "two", "1.5", "122", "-201")}"
  ) fails BadLine { line: 2, problem: :bad_points }
  expect parse("time,player,points, Known\n2027-01-07 20:00:05,Ann,0,game over") fails BadLine {
    line: 2,
    problem: :mark_on_zero,
  }

  expect parse_row_text("2027-01-07 20:00:05,Ann,2\n2027-01-07 20:00:04,Bob,2") fails BadLine {
    line: 3,
    problem: :time_goes_back,
  }
}

test "a damaged log is read or refused, without a panic" (position: u16, new_byte: u8?) {
  var input = copy "time,player,points\n2027-01-07T20:00:05+01:00,\"Ann\",-2\n".bytes
  index = Int(position) % input.size
  if new_byte is some(byte) { input[index] = byte } else { input.truncate(index) }
  rows = parse(input) catch _ { [] }
  expect rows.size <= 1
}
