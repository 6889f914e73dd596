import ./helpers { hour }

fn hours_awake(windows: [(Int, Int)]) -> List<Int> {
  moments = wakings(windows.map(((from, until)) => Window { from: hour(from), until: hour(until) }))
  moments.map(moment => (moment - Moment.epoch()) / 1h)
}

expect hours_awake([]) == []

test "windows that overlap share a waking, as soon as all are open" {
  expect hours_awake([(1, 5), (2, 6), (3, 4)]) == [3]
}

test "windows that only touch share a waking" {
  expect hours_awake([(2, 3), (1, 2), (2, 2), (2, 2)]) == [2]
}

test "a chain of overlaps with no common moment takes two wakings" {
  expect hours_awake([(5, 8), (1, 3), (2, 6)]) == [2, 5]
}

test "a long window doesn't join two short ones" {
  expect hours_awake([(0, 50_000_000), (1, 2), (40_000_000, 40_000_001)]) == [1, 40_000_000]
}

type Hour = Int where 0 <= it < 8

// Tries every set of hours, each as the bits of a number.
fn fewest_by_search(windows: [(Int, Int)]) -> Int {
  var fewest = 8
  for set in 0..256 {
    var hours = List<Int>()
    for n in 0..8 {
      if ((set >> n) & 1) == 1 { hours.push(n) }
    }

    if windows.all(((from, until)) => hours.any(n => from <= n <= until)) {
      fewest = min(fewest, hours.size)
    }
  }

  fewest
}

test "the plan serves every window, and is as short as a search finds" (ends: List<(Hour, Hour)>) {
  windows = ends.map(((a, b)) => (min(Int(a), Int(b)), max(Int(a), Int(b))))
  hours = hours_awake(windows)
  expect windows.all(((from, until)) => hours.any(n => from <= n <= until))
  expect hours.size == fewest_by_search(windows)
}
