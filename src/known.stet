// Reads a cell of a log's column `known`, whose marks say what the players remember of a move.
import unicode
import ./log { Points, Problem }

pub data Known { is_game_over: Bool = false }

pub fn Known.ends_game(self) -> Bool { @is_game_over }

pub fn parse(cell: Str, points: Points) -> Known {
  var known = Known {}
  for mark in cell.split(';') {
    words = unicode.words(mark).map(word => unicode.name_key(word))
    if words.is_empty() { continue }
    if points == 0 { fail Problem.mark_on_zero }
    known.add(words)
  }

  known
}

fn Known.add(edit self, words: [Text]) {
  match words {
    ["game", "over"] => @is_game_over = true
    else => fail Problem.unknown_mark
  }
}
