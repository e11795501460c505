import ./shorthand { game_of }

fn kept(shorthand: Str) -> Text {
  game = game_of(shorthand)
  set_aside(game.moves).0.map(move => "{game.name(move.seat)}{move.points}").join(" ")
}

test kept {
  "A8 A-8 B8"        => "B8"
  "A8 B8 A-8"        => "B8"
  "A2 A4 A-4 A-2 B1" => "B1"
  "A8 A-2"           => "A8 A-2"
  "A8 B-8"           => "A8 B-8"
  "B1 A-2 A2"        => "B1 A-2 A2"
  "A10 A2 A-2"       => "A10 A2 A-2"
  "A10 60s A2 A-2"   => "A10 A2 A-2"
  "A10 29s A2 A-2"   => "A10 A2 A-2"
  "A10 30s A2 A-2"   => "A10 A2 A-2"
  "A2 A1 A2 A-2"     => "A2 A1 A2 A-2"
  "A8 B1 A1 A2 A-2"  => "A8 B1 A1"
  "A2 A2 A-2"        => "A2"
  "B10 A2 A-2"       => "B10"

  // Only a mark on its deal keeps a move.
  "A8:hand A-8"      => "A8 A-8"
  "A8 A-8:A_dealt"   => "A8 A-8"
  "A8 A-8:game_over" => ""
}
