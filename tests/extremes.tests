import fitdata { Count, Figure, Options, Rounding, Scale, Summary, Value }
import random { Rng }

const edges: List<Value> = [-1_000_000_000, -999_999_999, -1, 0, 2, 999_999_999, 1_000_000_000]

fn edge(edit rng: Rng) -> Value { edges[rng.below(edges.size)] }

fn odd_figure(edit rng: Rng) -> Figure {
  units = [Int.min_value(), Int.max_value(), 500_000_000, edge(edit rng), edge(edit rng)]
  places: [Int; 4] = [0, 0, 9, 18]
  Figure {
    units: units[rng.below(units.size)],
    places: places[rng.below(places.size)],
    rounding: Rounding.all[rng.below(Rounding.all.size)],
  }
}

// Returns a summary whose numbers are at the ends of their types.
fn odd_summary(count: Count, edit rng: Rng) -> Summary {
  (a, b) = (edge(edit rng), edge(edit rng))
  var summary = Summary { count, scale: Scale { low: min(a, b), high: max(a, b) } }
  if rng.chance(0.5) { summary.mean = odd_figure(edit rng) }
  if rng.chance(0.4) { summary.spread = :sample_sd(odd_figure(edit rng)) }
  if rng.chance(0.2) { summary.spread = :population_variance(odd_figure(edit rng)) }
  if rng.chance(0.3) { summary.median = odd_figure(edit rng) }
  if rng.chance(0.1) { summary.minimum = edge(edit rng) }
  if rng.chance(0.1) { summary.maximum = edge(edit rng) }
  if rng.chance(0.2) { summary.range = odd_figure(edit rng).units }
  if rng.chance(0.2) { summary.known = [edge(edit rng), edge(edit rng)] }
  summary
}

test "numbers at the ends of their types don't overflow" {
  var rng = random.new(1)
  for _ in 0..100 {
    summary = odd_summary(Count(rng.between(1, 9)), edit rng)
    if fitdata.fit(summary, Options { wanted: 2, patience: 5 }) is :found(findings) {
      expect findings.datasets.all(values => fitdata.fits(summary, values))
    }

    huge = odd_summary(Count(rng.between(999_999_999, 1_000_000_000)), edit rng)
    if fitdata.refute(huge) is some(refutation) { expect not refutation.explanation.is_empty() }
  }
}

// Does the same with the most items, and with printed extremes.
fn odd_scores(count: Count, edit rng: Rng) -> Summary {
  single = odd_summary(count, edit rng)
  scale = Scale { low: single.scale.low / 1_000, high: single.scale.high / 1_000 }
  var summary = Summary { ..single, scale, items: 1_000 }
  if rng.chance(0.2) { summary.printed_minimum = odd_figure(edit rng) }
  if rng.chance(0.2) { summary.printed_maximum = odd_figure(edit rng) }
  if rng.chance(0.2) { summary.printed_range = odd_figure(edit rng) }
  summary
}

test "nor do they with the most items" {
  var rng = random.new(1)
  for _ in 0..300 {
    summary = odd_scores(Count(rng.between(1, 9)), edit rng)
    if fitdata.fit(summary, Options { wanted: 2, patience: 5 }) is :found(findings) {
      expect findings.datasets.all(values => fitdata.fits(summary, values))
    }

    huge = odd_scores(Count(rng.between(999_999_999, 1_000_000_000)), edit rng)
    if fitdata.refute(huge) is some(refutation) { expect not refutation.explanation.is_empty() }
  }
}
