import random

fn arrival(path: Str, at: Duration, lag: Duration) -> Arrival {
  Arrival { path, at: Moment.epoch() + at, lag }
}

test "three results with the same lag show a slow clock, even in different folders, and two don't" {
  results = [
    arrival("./unit-1/x", 0h, 5h),
    arrival("./unit-2/x", 1h, 5h + 1s),
    arrival("./unit-3/x", 2h, 5h + 3s),
  ]
  expect find_slow(results).values() == [5h, 5h + 1s, 5h + 3s]
  expect find_slow(results[..each(0..3)]).is_empty()
}

test "slow benches are told from a good one and a stray file in the same folder" {
  var results: List<Arrival> = [arrival("./stray", 90m, 400h)]
  for n in 0..3 {
    results.push(arrival("./slow-{n}", n * 1h, 10m))
    results.push(arrival("./slower-{n}", n * 1h + 1m, 26h))
    results.push(arrival("./good-{n}", n * 1h + 2m, 0s))
  }

  slow = find_slow(results)
  expect slow.size == 6 and slow.all((path, _) => path.starts_with("./slow"))
}

test "a long import isn't a slow clock, whether its dates are scattered or all the same" {
  var rng = random.new(7)
  range = each(1, 100_000)
  imported = List.filled_by(20_000, n => {
    arrival("./lot-{n / 100}/{n}", n * 10ms, 500h + n * 10ms + rng.below(range) * 1s)
  })

  expect find_slow(imported).is_empty()
}

test "nor is one that has a folder for each file" {
  var rng = random.new(7)
  imported = List.filled_by(20_000, n => {
    arrival("./unit-{n}/loss.csv", n * 1ms, 500h + rng.below(100_000) * 1s)
  })

  expect find_slow(imported).size == 0
}

test "among imports of any shape, just the slow benches' results are blamed on a clock" (
  seed: u32,
) {
  var rng = random.new(seed), arrivals = List<Arrival>(), benches = Set<Text>()
  (per_folder, pace) = (1 + rng.below(4), rng.below(1000) * 1ms)
  (per_import, bench_count) = (20 + rng.below(60), rng.below(5))
  for day in 0..10 {
    for n in 0..per_import {
      lag = 1h + rng.below(3600) * 1s
      arrivals.push(arrival("./{day}/{n / per_folder}/{n}", day * 24h + n * pace, lag))
    }

    // The benches all deliver at the same moment.
    for bench in 0..bench_count {
      path: Text = "./bench-{bench}/{day}"
      benches.add(path)
      arrivals.push(arrival(path, day * 24h + 12h, 90m + bench * 1m))
    }
  }

  expect Set.of(find_slow(arrivals).keys()) == benches
}

expect was_never_set(Moment.from_seconds(-3600))
expect was_never_set(Moment.from_seconds(315_532_800))
expect not was_never_set(Moment.from_seconds(347_155_200))
