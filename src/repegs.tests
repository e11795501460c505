import ./shorthand { game_of }

// Lists the moves that may replace a score.
fn replacements(shorthand: Str) -> Text {
  game = game_of(shorthand)
  again = game.moves.filter(move => move.may_replace)
  again.map(move => "{game.name(move.seat)}{move.points}").join(" ")
}

test replacements {
  "A10 B6 A-10 A8 B4"  => "A8"
  "A10 B6 A-10 29s A8" => "A8"
  "A10 B6 A-10 30s A8" => ""
  "A10 B6 A-10 B4"     => ""

  // The wrong peg, put right in either order
  "B8 B6 B-8 A8 B4"    => "A8"
  "B8 B6 A8 B-8 B4"    => "A8"

  // Nothing is out of turn if it's put right at once, or if a count is only made smaller.
  "A10 A-10 A8"        => ""
  "B8 A8 B-8 B6"       => ""
  "A2 B6 A8 A-2"       => ""
}
