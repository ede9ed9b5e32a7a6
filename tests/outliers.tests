// Checks summaries of ratings that have missing-value codes left in.

import fitdata { Count, Options, Scale, Summary, Value }
import random { Rng }
import ./drawing
import ./model
import ./outcomes { datasets_for, finds_any }
import ./samples { printed }

test "18 ratings and two codes of 999 get ten datasets" {
  summary = Summary {
    count: 20,
    scale: Scale { low: 1, high: 999 },
    mean: printed("102.40"),
    spread: :sample_sd(printed("306.63")),
  }

  expect fitdata.fits(summary, [1, 1, 1, 1, 1, 1, 2, 2, 3, 3, 3, 4, 4, 4, 4, 4, 5, 6, 999, 999])
  expect datasets_for(summary, Options { seed: each(0..20) }).size == 10
}

test "35 ratings and a code of 9999 are found" {
  summary = Summary {
    count: 36,
    scale: Scale { low: 1, high: 9_999 },
    mean: printed("279.94"),
    spread: :sample_sd(printed("1666.12")),
  }

  expect finds_any(summary)
}

fn ratings_with_codes(code: Int, edit rng: Rng) -> List<Int> {
  codes = rng.between(1, 3)
  List.filled_by(Size(rng.between(10, 60)), at => if at < codes { code } else { rng.between(1, 7) })
}

fn with_mean_and_sd(summary: Summary, values: [Int]) -> Summary {
  Summary {
    ..summary,
    mean: model.mean_of(values, 1).to_figure(2),
    spread: :sample_sd(model.spread_of(values, 1, true, true).to_figure(2)),
  }
}

test "ratings with one to three codes at the top of their scale are found" {
  set_time_limit(120s)
  var rng = random.new(1), missed = 0
  code = each(999, 9_999)
  for _ in 0..500 {
    values = ratings_with_codes(code, edit rng)
    bare = Summary { count: Count(values.size), scale: Scale { low: 1, high: Value(code) } }
    if not finds_any(with_mean_and_sd(bare, values)) { missed += 1 }
  }

  expect missed == 0
}

test "so are those with a low code, a generous scale or more figures" {
  set_time_limit(120s)
  var rng = random.new(2)
  code = each(-9_999, -999, 999, 9_999)
  spare = each(0, 1_000_000)
  scale = Scale { low: Value(min(code - spare, 1)), high: Value(max(code + spare, 7)) }
  for _ in 0..50 {
    values = ratings_with_codes(code, edit rng)
    summary = with_mean_and_sd(drawing.describe(values, scale, edit rng), values)
    expect finds_any(summary, Options { wanted: 1 })
  }
}
