// Reads a report back from its text, as a player would. It shares no code with the program.

pub type Cell = blank | dash | number(Int)

pub fn Cell.points(self) -> Int {
  if self is :number(points) { points } else { 0 }
}

// One player's columns. A column that the table doesn't have is blank.
pub data Side { play: Cell, hand: Cell, crib: Cell, other: Cell, score: Cell }

pub fn Side.total(self) -> Int { [@play, @hand, @crib, @other].sum(cell => cell.points()) }

// `label` is the deal's number on a sheet, and the chance in a list of readings.
pub data Row { label: Text, lines: Text, dealer: Text, sides: List<Side> }

pub data Stretch { first: Int, last: Int, readings: List<List<Row>> }

pub data Note { line: Int, player: Text, points: Int, purpose: Text, is_marked: Bool }

pub fn Note.is_unscored(self) -> Bool { @purpose == "not scored, as the game had ended" }

pub fn Note.is_home(self) -> Bool { @purpose == "sends the peg home" }

// Whether the move scores in this part of a deal, or corrects it.
pub fn Note.is_for(self, title: Str, deal: Int) -> Bool {
  @purpose.trim_prefix("corrects the ") == "{title} in deal {deal}"
}

pub data Sheet {
  names: List<Text>,
  rows: List<Row> = [],
  outcome: Text = "",
  warning: Text = "",  // What's printed straight under the outcome.
  notes: List<Note> = [],
  stretches: List<Stretch> = [],
}

// `averages` has the words of each player's line.
pub data Report { sheets: List<Sheet> = [], averages: List<List<Text>> = [] }

// No name may have a space in it.
pub fn read(text: Str) -> Report {
  var report = Report {}
  for paragraph in text.split_text("\n\n") {
    lines = paragraph.lines()
    words = words_of(lines[0])
    if words[0] == "Game" {
      report.sheets.push(Sheet { names: [words[2], words[4].trim_suffix(",")] })
    } else if words[0] == "Player" {
      expect words.join(" ") == "Player Games Won Deals In doubt Play Hand Crib"
      report.averages = lines[1..].map(words_of)
    } else if words[0] != "Averages" {
      report.sheets[report.sheets.size - 1].read_paragraph(lines)
    }
  }

  report
}

fn Sheet.read_paragraph(edit self, lines: [Str]) {
  words = words_of(lines[0])
  match words[0] {
    "|" => @rows = read_table(lines, @names)
    "Moves:" => @notes = lines[1..].map(read_note)
    "Deal" | "Deals" => {
      var readings = List<List<Row>>()
      for row in read_table(lines[1..], @names) {
        if not row.label.is_empty() { readings.push([]) }
        readings[readings.size - 1].push(row)
      }

      last = if words[0] == "Deal" { words[1] } else { words[3] }
      @stretches.push(Stretch { first: number(words[1]), last: number(last), readings })
    }
    else => (@outcome, @warning) = (lines[0], lines[1..].join("\n"))
  }
}

fn read_note(line: Str) -> Note {
  words = words_of(line)
  Note {
    line: number(words[1]),
    player: words[3],
    points: number(words[4]),
    purpose: words[5..].join(" ").trim_suffix(" (marked)"),
    is_marked: line.ends_with(" (marked)"),
  }
}

fn read_table(lines: [Str], names: [Text]) -> List<Row> {
  expect words_of(lines[0]) == ["|", names[0], "|", names[1]]
  titles = lines[1].split('|').list()
  label_width = titles[0].find_bytes("Lines") else panic("there's a column of lines")
  lines[2..].filter(line => not line.ends_with("others")).map(line => {
    parts = line.split('|').list()
    [range, dealer] = words_of(parts[0][label_width..]) else panic("expected lines and a dealer")
    sides = [1, 2].map(side => read_side(titles[side], parts[side]))
    Row { label: parts[0][..label_width].trim(), lines: range, dealer, sides }
  })
}

// A cell belongs to the title that it ends under.
fn read_side(titles: Str, cells: Str) -> Side {
  padded = cells.pad_end(titles.size)
  var found = Map<Text, Cell>(), start = 0
  for title in titles.words() {
    end = (titles.find_bytes(title) else panic("it came from there")) + title.size
    found[title] = match padded[start..end].trim_start() {
      "" => :blank
      "-" => :dash
      digits => :number(number(digits))
    }

    start = end
  }

  expect padded[start..].is_blank()
  other = found.get("Other") else :blank
  score = found.get("Score") else :blank
  Side { play: found["Play"], hand: found["Hand"], crib: found["Crib"], other, score }
}

fn words_of(line: Str) -> List<Text> { line.words().map(word => copy word) }

fn number(text: Str) -> Int { text.to_int() else panic("expected a number") }
