// How long the complete searches took, from arrival to answer.
import ./schedules { Millis }

pub data Waits { median: Millis, percentile_95: Millis, longest: Millis }

// Returns the shortest of the waits that at least this percentage of them are within.
fn percentile(shortest_first: [Millis], percent: Int) -> Millis {
  shortest_first[(shortest_first.size * percent).ceil_div(100) - 1]
}

// Returns none if there are no waits.
pub fn summarize(waits: [Millis]) -> Waits? {
  sorted = waits.sorted()
  longest = try sorted.last()
  Waits { median: percentile(sorted, 50), percentile_95: percentile(sorted, 95), longest }
}

expect summarize([]) is none
expect summarize([7, 0, 7, 0]) == Waits { median: 0, percentile_95: 7, longest: 7 }

test "positions are rounded up" {
  (count, median, percentile_95) =
    each((1, 1, 1), (2, 1, 2), (3, 2, 3), (19, 10, 19), (20, 10, 19), (21, 11, 20), (100, 50, 95))
  longest_first = List.filled_by(count, at => count - at)
  expect summarize(longest_first) == Waits { median, percentile_95, longest: count }
}
