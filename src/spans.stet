// A set of whole numbers, kept as its runs.

pub type Spans { runs: List<(Int, Int)> }  // Each one's first and last, in order and with gaps.

// The runs may be empty, overlap or come in any order.
pub fn Spans.of(runs: [(Int, Int)]) -> Spans {
  var merged = List<(Int, Int)>()
  for (first, last) in runs.sorted() {
    if first > last { continue }
    if edit merged.last() is some(run) and first <= run.1 + 1 {
      run.1 = max(run.1, last)
    } else {
      merged.push((first, last))
    }
  }

  Spans { runs: merged }
}

pub fn Spans.is_empty(self) -> Bool { @runs.is_empty() }

pub fn Spans.has(self, number: Int) -> Bool { @runs.any(run => run.0 <= number <= run.1) }

pub fn Spans.has_all(self, other: Spans) -> Bool {
  other.runs.all(((first, last)) => @runs.any(run => run.0 <= first and last <= run.1))
}

pub fn Spans.union(self, other: Spans) -> Spans { Spans.of(@runs + other.runs) }

// Returns the numbers from `least` to `most` that come to one of these when `step` is added.
pub fn Spans.before(self, step: Int, least: Int, most: Int) -> Spans {
  Spans.of(@runs.map(run => (max(run.0 - step, least), min(run.1 - step, most))))
}

type Small = Int where -9 <= it <= 9

test "spans agree with a plain list of runs" (
  a: List<(Small, Small)>,
  b: List<(Small, Small)>,
  step: Small,
) {
  (left, right) = (Spans.of(a.map(run => (run.0, run.1))), Spans.of(b.map(run => (run.0, run.1))))
  numbers = List.filled_by(41, at => at - 20)
  for n in numbers {
    expect left.has(n) == a.any(run => run.0 <= n <= run.1)
    expect left.union(right).has(n) == (left.has(n) or right.has(n))
    expect left.before(step, 0, 5).has(n) == (0 <= n <= 5 and left.has(n + step))
  }

  expect left.is_empty() == not numbers.any(n => left.has(n))
  expect left.has_all(right) == numbers.all(n => left.has(n) or not right.has(n))
}
