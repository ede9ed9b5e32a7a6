import fitdata { Figure, Scale, Summary, fits }
import random
import ./drawing
import ./model
import ./samples { ratings }

fn six_ratings() -> Summary {
  Summary {
    ..ratings(6),
    mean: Figure("3.67", :half_up),
    spread: :sample_sd(Figure("1.63", :half_up)),
    median: Figure("3.5", :exact),
    range: 4,
    known: [2, 2],
  }
}

test "values fit a summary in any order" {
  expect fits(six_ratings(), [6, 2, 3, 5, 2, 4])
  expect model.fits(six_ratings(), [6, 2, 3, 5, 2, 4])
}

test "one wrong figure is enough not to fit" {
  summary = each(
    Summary { ..six_ratings(), count: 7 },
    Summary { ..six_ratings(), scale: Scale { low: 1, high: 5 } },
    Summary { ..six_ratings(), mean: Figure("3.67", :truncated) },
    Summary { ..six_ratings(), spread: :population_sd(Figure("1.63", :half_up)) },
    Summary { ..six_ratings(), median: Figure("3", :half_up) },
    Summary { ..six_ratings(), minimum: 1 },
    Summary { ..six_ratings(), maximum: 7 },
    Summary { ..six_ratings(), range: 5 },
    Summary { ..six_ratings(), known: [2, 2, 2] },
  )

  expect not fits(summary, [6, 2, 3, 5, 2, 4])
}

test "any list of numbers can be checked" (values: List<Int>) {
  expect fits(six_ratings(), values) == model.fits(six_ratings(), values)
}

test "the check agrees with the model on every small dataset" (seed: Int) {
  var rng = random.new(seed)
  summary = drawing.small_summary(each(drawing.Scoring.all), edit rng)
  totals = model.totals_on(summary.scale, summary.items)
  for values in model.ascending_lists(summary.count, totals.low, totals.high + 1) {
    expect fits(summary, values) == model.fits(summary, values)
  }
}
