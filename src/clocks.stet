// Recognizes files that were written by a slow clock.
//
// A file's *lag* is how far its date was behind the time at which it reached this disk. Results
// that are copied in arrive together, with all sorts of lags. A slow bench's arrive one after
// another, with the same lag.
import time
import ./tree_paths

pub data Arrival { path: Text, at: Moment, lag: Duration }

// Lags this close are the same, since some disks round a date to two seconds.
const tolerance = 2s

// Files that arrive this close together came in one delivery.
const pause = 1s

// Several benches may deliver at once, but a delivery with more lags than this is an import.
const max_clocks_at_once = 4

// It takes this many deliveries with the same lag to blame a clock.
const min_deliveries = 3

// Their lags may drift by at most one part in this many of the time that they span.
const steadiness = 10

fn split_between(arrivals: [Arrival], is_break: fn(Arrival, Arrival) -> Bool) -> List<[Arrival]> {
  var groups = List<[Arrival]>(), start = 0
  for end in 1..=arrivals.size {
    if end == arrivals.size or is_break(arrivals[end - 1], arrivals[end]) {
      groups.push(arrivals[start..end])
      start = end
    }
  }

  groups
}

fn lag_spread(arrivals: [Arrival]) -> Duration {
  lags = arrivals.map(arrival => arrival.lag).sorted()
  lags[lags.size - 1] - lags[0]
}

fn count_different_lags(arrivals: [Arrival]) -> Int {
  lags = arrivals.map(arrival => arrival.lag).sorted()
  var count = 1, least = lags[0]
  for lag in lags {
    if lag - least > tolerance { (count, least) = (count + 1, lag) }
  }

  count
}

// Leaves out each delivery to one place that has more than `max_lags` different lags. Among the
// many files of a large import, some would otherwise match by chance.
fn without_imports(
  take arrivals: List<Arrival>,
  max_lags: Int,
  place: fn(Arrival) -> Str,
) -> List<Arrival> {
  arrivals.sort_by(arrival => (place(arrival), arrival.at))
  var kept = List<Arrival>()
  for delivery in split_between(arrivals, (a, b) => b.at - a.at >= pause or place(a) != place(b)) {
    if count_different_lags(delivery) <= max_lags { kept.extend(delivery) }
  }

  kept
}

fn is_one_clock(arrivals: [Arrival]) -> Bool {
  times = arrivals.map(arrival => arrival.at).sorted()
  var deliveries = 1, began = times[0]
  for at in times {
    if at - began >= pause { (deliveries, began) = (deliveries + 1, at) }
  }

  span = times[times.size - 1] - times[0]
  deliveries >= min_deliveries and lag_spread(arrivals) <= span / steadiness
}

// Returns the lag of each file that a slow clock seems to have dated, by its path.
pub fn find_slow(arrivals: [Arrival]) -> Map<Text, Duration> {
  var candidates = arrivals.filter(arrival => arrival.lag > tolerance)
  candidates = without_imports(candidates, max_clocks_at_once, _ => tree_paths.top)
  candidates = without_imports(candidates, 1, arrival => tree_paths.parent(arrival.path))
  candidates.sort_by(arrival => arrival.lag)

  var slow = Map<Text, Duration>()
  for group in split_between(candidates, (a, b) => b.lag - a.lag > tolerance) {
    if not is_one_clock(group) { continue }
    for arrival in group { slow[arrival.path] = arrival.lag }
  }

  slow
}

// A clock that has lost its setting starts again from 1970, or on a PC from 1980.
pub fn was_never_set(modified: Moment) -> Bool { time.date(modified).year <= 1980 }
