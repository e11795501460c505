// Reads a cell of a log's column `known`, whose marks say what the players remember of a move.
import unicode
import ./log { Points, Problem }
import ./marks { Parts, Score }

// Players are named by their `key`.
pub data Known {
  scores: List<Score> = [],
  parts: Parts? = none,
  dealers: List<Text> = [],
  is_game_over: Bool = false,
  conceder: Text? = none,
}

pub fn Known.ends_game(self) -> Bool { @is_game_over or @conceder is not none }

// Returns a name or a mark without its capitals and extra spaces.
pub fn key(text: Str) -> Text { unicode.name_key(unicode.words(text).join(" ")) }

pub fn parse(cell: Str, points: Points) -> Known {
  var known = Known {}
  for mark in cell.split(';') {
    text = key(mark)
    if text.is_empty() { continue }
    if points == 0 { fail Problem.mark_on_zero }
    known.add(text, points)
  }

  known
}

fn Known.add(edit self, mark: Str, points: Points) {
  if Score.from_name(mark) is some(score) {
    @scores.push(score)
  } else if mark.strip_suffix(" dealt") is some(name) {
    @dealers.push(name)
  } else if mark == "game over" {
    @is_game_over = true
  } else if mark.strip_suffix(" concedes") is some(name) {
    if @conceder is some(other) and other != name { fail Problem.both_concede }
    @conceder = name
  } else {
    parts = parse_parts(mark, points)
    if @parts is some(other) and other != parts { fail Problem.bad_parts }
    @parts = parts
  }
}

// Reads a mark such as "hand 12 crib 7", which divides a move of `points`.
fn parse_parts(mark: Str, points: Points) -> Parts {
  var given = List<(Score, Int)>()
  for pair in mark.words().list().chunks(2) {
    [name, number] = pair else fail Problem.unknown_mark
    score = Score.from_name(name) else fail Problem.unknown_mark
    given.push((score, number.to_int() else fail Problem.unknown_mark))
  }

  var parts: Parts = [0, 0, 0]
  for at, (score, part) in given {
    is_in_order = at == 0 or Int(given[at - 1].0) < Int(score)
    if not is_in_order or not (1 <= part < points) { fail Problem.bad_parts }
    parts[Int(score)] = part
  }

  if Int(parts[0]) + parts[1] + parts[2] != points { fail Problem.bad_parts }
  parts
}
