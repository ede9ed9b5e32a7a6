import fitdata { Figure, Scale, Summary, refute }

fn ratings(count: fitdata.Count) -> Summary { Summary { count, scale: Scale { low: 1, high: 7 } } }

fn printed(text: Str) -> Figure { Figure(text, :half_either) }

fn why_not(summary: Summary) -> Text { "{refute(summary) else panic("it's impossible")}" }

test "a mean is explained by the nearest totals" {
  expect why_not(Summary { ..ratings(28), mean: printed("5.19") })
    == "The total is a whole number, and the other figures make it at most 145 or at least 146. "
      + "Divided by 28, that gives a mean of at most 5.1785… or at least 5.2142…, which can't be 5.19."

  expect why_not(Summary { count: 4, scale: Scale { low: -3, high: 3 }, mean: printed("-0.1") })
    == "The total is a whole number, and the other figures make it at most -1 or at least 0. "
      + "Divided by 4, that gives a mean of at most -0.250 or at least 0.000, which can't be -0.1."
}

test "a spread is explained by its limits" {
  summary = Summary { ..ratings(18), mean: printed("3.44") }
  expect why_not(Summary { ..summary, spread: :sample_sd(printed("2.47")) })
    == "The sum of squares is a whole number, odd or even as the total is. So with the other figures, "
      + "the standard deviation is at most 2.4548… or at least 2.4786…, which can't be 2.47."

  expect why_not(Summary { ..summary, spread: :sample_variance(printed("0.1")) })
    == "Even with the values as close together as the other figures allow, "
      + "the variance is at least 0.261…, which can't be 0.1."

  expect why_not(Summary { ..ratings(10), range: 2, spread: :population_sd(printed("1.2")) })
    == "Even with the values as far apart as the other figures allow, "
      + "the standard deviation is at most 1.000, which can't be 1.2."
}

test "a median, a range and known values are explained" {
  expect why_not(Summary { ..ratings(5), median: printed("3.5") })
    == "The median of 5 values is a whole number, within the scale and the extremes. "
      + "So it's at most 3.0 or at least 4.0, and can't be 3.5."

  expect why_not(Summary { ..ratings(5), minimum: 3, range: 5 })
    == "With this count, scale and extremes, the range is at most 4."

  expect why_not(Summary { ..ratings(5), median: printed("4.0"), known: [5, 6, 7] })
    == "The known values, the median and the extremes need more than 5 values: "
      + "3 at or below 4 and 3 above it."

  expect why_not(Summary { ..ratings(5), known: [9] })
    == "The value 9 isn't on the scale from 1 to 7."
}
