// Many lists that begin alike, stored so that extending one doesn't copy it.

pub type Trails<T> { steps: List<(Trail, T)> = [] }

// One of the lists in a Trails.
pub type Trail { last_step: Size? }

pub const empty = Trail { last_step: none }

pub fn Trails.new() -> Trails<T> { Trails {} }

pub fn Trails.extend(edit self, trail: Trail, take item: T) -> Trail {
  @steps.push((trail, item))
  Trail { last_step: @steps.size - 1 }
}

pub fn items<T: Copy>(trails: Trails<T>, trail: Trail) -> List<T> {
  var found = List<T>(), rest = trail
  while rest.last_step is some(at) {
    found.push(trails.steps[at].1)
    rest = trails.steps[at].0
  }

  found.reverse()
  found
}

test "trails share their beginning and keep their own ends" {
  var trails = Trails<Int>()
  stem = trails.extend(empty, 1)
  (left, right) = (trails.extend(stem, 2), trails.extend(stem, 3))
  expect items(trails, left) == [1, 2] and items(trails, right) == [1, 3]
  expect items(trails, empty).is_empty()
}
