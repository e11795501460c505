// Reads a cell of a log's column `known`, whose marks say what the players remember of a move.
import unicode
import ./log { Points, Problem }
import ./marks { Score }

// Players are named by their `key`.
pub data Known {
  scores: List<Score> = [],
  dealers: List<Text> = [],
  is_game_over: Bool = false,
  conceder: Text? = none,
}

pub fn Known.ends_game(self) -> Bool { @is_game_over or @conceder is not none }

// Returns a name or a mark without its capitals and extra spaces.
pub fn key(text: Str) -> Text { unicode.name_key(unicode.words(text).join(" ")) }

pub fn parse(cell: Str, points: Points) -> Known {
  var known = Known {}
  for mark in cell.split(';') {
    text = key(mark)
    if text.is_empty() { continue }
    if points == 0 { fail Problem.mark_on_zero }
    known.add(text)
  }

  known
}

fn Known.add(edit self, mark: Str) {
  if Score.from_name(mark) is some(score) {
    @scores.push(score)
  } else if mark.strip_suffix(" dealt") is some(name) {
    @dealers.push(name)
  } else if mark == "game over" {
    @is_game_over = true
  } else if mark.strip_suffix(" concedes") is some(name) {
    if @conceder is some(other) and other != name { fail Problem.both_concede }
    @conceder = name
  } else {
    fail Problem.unknown_mark
  }
}
