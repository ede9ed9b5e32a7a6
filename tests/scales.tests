// Checks that a generous scale doesn't cost the answer.

import fitdata { Count, Figure, Items, Options, Scale, Summary, Value, fit }
import random { Rng }
import ./drawing
import ./model
import ./outcomes { datasets_for }
import ./samples { printed }

test "four values get ten datasets, however wide their scale" {
  summary = Summary {
    count: 4,
    scale: Scale { low: 0, high: Value(each(1_000, 1_000_000, 1_000_000_000)) },
    median: printed("219.5"),
    spread: :sample_sd(printed("243.03")),
  }

  expect fitdata.fits(summary, [70, 90, 349, 584])
  for seed in 0..20 { expect datasets_for(summary, Options { seed }).size == 10 }
}

test "negative scores of several items get the same datasets, however wide their scale" {
  summary = Summary {
    count: 3,
    items: 2,
    scale: each(Scale { low: -6, high: 4 }, Scale { low: -500_000_000, high: 500_000_000 }),
    mean: Figure("-2.50", :exact),
    spread: :sample_sd(printed("1.32")),
  }

  expect datasets_for(summary).sorted() == [[-8, -4, -3], [-7, -6, -2]]
}

// Returns a true summary of a few values, on a scale that only just holds them. Its SD has so many
// places that few datasets fit.
fn tight_summary(edit rng: Rng) -> Summary {
  items = Items(if rng.chance(0.7) { 1 } else { 5 })
  low = rng.between(-300, 300) / items
  scale = Scale { low: Value(low), high: Value(low + 500 / items) }
  values = drawing.draw(rng.between(3, 5), model.totals_on(scale, items), edit rng)
  var summary = Summary { count: Count(values.size), items, scale }
  if not rng.chance(0.5) {
    summary = drawing.describe_with_printed_extremes(values, scale, edit rng, items)
  }

  Summary {
    ..summary,
    median: model.median_of(values, items).to_figure(3),
    spread: :sample_sd(model.spread_of(values, items, true, true).to_figure(3)),
  }
}

type Side = above | below | both

fn widened(summary: Summary, side: Side, end: Value) -> Summary {
  low = if side is :above { summary.scale.low } else { -end }
  high = if side is :below { summary.scale.high } else { end }
  Summary { ..summary, scale: Scale { low, high } }
}

test "a true summary gets as many datasets on a generous scale as on a tight one" {
  set_time_limit(120s)
  var rng = random.new(1)
  side = each(Side.all)
  for seed in 0..60 {
    summary = tight_summary(edit rng)
    options = Options { wanted: 2, seed }
    on_tight = datasets_for(summary, options).size
    expect datasets_for(widened(summary, side, 200_000_000), options).size >= on_tight
  }
}

test "room that the figures can't use changes no answer" {
  set_time_limit(120s)
  var rng = random.new(2)
  side = each(Side.all)
  for seed in 0..20 {
    summary = tight_summary(edit rng)
    options = Options { wanted: 2, seed }
    expect fit(widened(summary, side, 10_000), options)
      == fit(widened(summary, side, 200_000_000), options)
  }
}
