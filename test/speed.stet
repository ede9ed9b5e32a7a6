// Times searches of summaries that few datasets fit, and counts what they find.

import fitdata { Count, Options, Scale, Summary, Value }
import random { Rng }
import /tests/samples { printed }
import ./checking { check }

fn datasets_in_time(summary: Summary, options: Options = Options {}) -> List<List<Int>> {
  start = Clock.monotonic()
  outcome = fitdata.fit(summary, options)
  taken = Clock.monotonic() - start
  check(taken < 5s, "the time of {taken} for {summary}")
  if outcome is :found(findings) { findings.datasets } else { [] }
}

fn around_median(count: Count, high: Value, median: Str, sd: Str) -> Summary {
  Summary {
    count,
    scale: Scale { low: 0, high },
    median: printed(median),
    spread: :sample_sd(printed(sd)),
  }
}

fn search_known_summaries() {
  many = datasets_in_time(around_median(4, 100_000, "47", "96.78"), Options { wanted: 200 })
  check(53 <= many.size <= 78, "finding {many.size} of 78")

  some_of = datasets_in_time(around_median(4, 100_000, "435.5", "1469.366"), Options { seed: 2 })
  check(some_of.size >= 8, "finding {some_of.size} of 203")

  camps = Summary {
    ..around_median(50, 100, "59.8", "23.64"),
    items: 5,
    printed_range: printed("46.8"),
  }

  check(datasets_in_time(camps).has(List.filled(25, 182) + List.filled(25, 416)), "two camps")

  one_free = Summary {
    ..around_median(5, 1_000_000_000, "18414", "12701"),
    known: [8457, 16678, 18414, 23871],
  }

  check(
    datasets_in_time(one_free).map(values => values[4]).sorted() == [42424, 42425],
    "the fifth values",
  )
}

fn sample_sd(values: [Int]) -> F64 {
  count = values.size
  scatter = count * values.sum(value => value * value) - values.sum().pow(2)
  (F64(scatter) / F64(count * (count - 1))).sqrt()
}

// Describes ascending values by their median and their SD, on a scale that may be generous.
fn describe(values: [Int], places: Size, edit rng: Rng) -> Summary {
  count = values.size
  median = F64(values[(count - 1) / 2] + values[count / 2]) / 2.0
  high = min(values[count - 1] * 1_000.pow(rng.between(0, 3)), 1_000_000_000)
  around_median(Count(count), Value(high), median.to_fixed(1), sample_sd(values).to_fixed(places))
}

// Counts the datasets of four values that fit, up to the ten that are wanted, by trying them all.
fn count_of_four(summary: Summary, middle_sum: Int, sd: F64) -> Int {
  furthest = (4.0 * sd).to_int() else panic("it's small")
  var found = 0
  for second in 0..=middle_sum / 2 {
    third = middle_sum - second
    for first in 0..=second {
      for last in third..=third + furthest {
        values = [first, second, third, last]
        if (sample_sd(values) - sd).abs() < 0.1 and fitdata.fits(summary, values) { found += 1 }
        if found == 10 { return found }
      }
    }
  }

  found
}

fn search_four_values(edit rng: Rng) {
  values = List.filled_by(4, _ => rng.between(1, 400)).sorted()
  summary = describe(values, Size(rng.between(2, 4)), edit rng)
  all = count_of_four(summary, values[1] + values[2], sample_sd(values))
  found = datasets_in_time(summary).size
  check(found == all, "finding {found} of {all} for {summary}")
}

// The values are spread evenly or in two camps, and a range or known values may pin most of them.
fn search_pinned_values(edit rng: Rng) {
  is_in_camps = rng.chance(0.3)
  count = if is_in_camps { 2 * rng.between(2, 30) } else { rng.between(2, 8) }
  (low, width) = (rng.between(1, 1_000), rng.between(10, 3_000))
  values = List
    .filled_by(Size(count), at => {
      low + if is_in_camps { width * (at % 2) } else { rng.between(0, width) }
    })
    .sorted()

  var summary = describe(values, Size(rng.between(0, 3)), edit rng)
  if rng.chance(0.5) { summary.range = values[count - 1] - values[0] }
  if rng.chance(0.5) {
    summary.known = rng.sample(values, Size(rng.between(1, count))).map(value => Value(value))
  }

  check(not datasets_in_time(summary).is_empty(), "finding nothing for {summary}")
}

fn main() {
  var rng = random.new(1)
  for _ in 0..60 { search_four_values(edit rng) }
  for _ in 0..300 { search_pinned_values(edit rng) }
  search_known_summaries()
}
