import fitdata { Figure, Scale, Summary, fits }
import random
import ./drawing
import ./model

fn ratings() -> Summary {
  Summary {
    count: 6,
    scale: Scale { low: 1, high: 7 },
    mean: Figure("3.67", :half_up),
    spread: :sample_sd(Figure("1.63", :half_up)),
    median: Figure("3.5", :exact),
    range: 4,
    known: [2, 2],
  }
}

test "values fit a summary in any order" {
  expect fits(ratings(), [6, 2, 3, 5, 2, 4])
  expect model.fits(ratings(), [6, 2, 3, 5, 2, 4])
}

test "one wrong figure is enough not to fit" {
  summary = each(
    Summary { ..ratings(), count: 7 },
    Summary { ..ratings(), scale: Scale { low: 1, high: 5 } },
    Summary { ..ratings(), mean: Figure("3.67", :truncated) },
    Summary { ..ratings(), spread: :population_sd(Figure("1.63", :half_up)) },
    Summary { ..ratings(), median: Figure("3", :half_up) },
    Summary { ..ratings(), minimum: 1 },
    Summary { ..ratings(), maximum: 7 },
    Summary { ..ratings(), range: 5 },
    Summary { ..ratings(), known: [2, 2, 2] },
  )

  expect not fits(summary, [6, 2, 3, 5, 2, 4])
}

test "any list of numbers can be checked" (values: List<Int>) {
  expect fits(ratings(), values) == model.fits(ratings(), values)
}

test "the check agrees with the model on every small dataset" (seed: Int) {
  var rng = random.new(seed)
  summary = drawing.small_summary(each(drawing.Scoring.all), edit rng)
  totals = model.totals_on(summary.scale, summary.items)
  for values in model.ascending_lists(summary.count, totals.low, totals.high + 1) {
    expect fits(summary, values) == model.fits(summary, values)
  }
}
