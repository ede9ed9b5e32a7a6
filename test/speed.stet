// Times searches of summaries that few datasets fit, and counts what they find.

import fitdata { Figure, Options, Scale, Summary }

fn printed(text: Str) -> Figure { Figure(text, :half_either) }

fn check(holds: Bool, what: Str) {
  if holds { return }
  Console.print("{what} is wrong")
  panic("a check failed")
}

fn datasets_in_time(summary: Summary, options: Options = Options {}) -> List<List<Int>> {
  start = Clock.monotonic()
  outcome = fitdata.fit(summary, options)
  taken = Clock.monotonic() - start
  check(taken < 5s, "the time of {taken} for {summary}")
  if outcome is :found(findings) { findings.datasets } else { [] }
}

fn around_median(count: fitdata.Count, high: fitdata.Value, median: Str, sd: Str) -> Summary {
  Summary {
    count,
    scale: Scale { low: 0, high },
    median: printed(median),
    spread: :sample_sd(printed(sd)),
  }
}

fn search_known_summaries() {
  many = datasets_in_time(around_median(4, 100_000, "47", "96.78"), Options { wanted: 200 })
  check(53 <= many.size <= 78, "finding {many.size} of 78")

  some_of = datasets_in_time(around_median(4, 100_000, "435.5", "1469.366"), Options { seed: 2 })
  check(some_of.size >= 8, "finding {some_of.size} of 203")

  camps = Summary {
    ..around_median(50, 100, "59.8", "23.64"),
    items: 5,
    printed_range: printed("46.8"),
  }

  check(datasets_in_time(camps).has(List.filled(25, 182) + List.filled(25, 416)), "two camps")

  one_free = Summary {
    ..around_median(5, 1_000_000_000, "18414", "12701"),
    known: [8457, 16678, 18414, 23871],
  }

  check(
    datasets_in_time(one_free).map(values => values[4]).sorted() == [42424, 42425],
    "the fifth values",
  )
}

fn main() { search_known_summaries() }
