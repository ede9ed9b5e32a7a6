// Checks that a one-sided limit on a spread is one that some dataset reaches.

import fitdata { Figure, Gap, Refutation, Scale, Summary, refute }
import ./model

fn marks() -> Summary { Summary { count: 50, scale: Scale { low: 0, high: 100 } } }

fn printed(text: Str) -> Figure { Figure(text, :half_either) }

fn against_sd(summary: Summary, sd: Str) -> Refutation {
  refute(Summary { ..summary, spread: :sample_sd(printed(sd)) }) else panic("it's impossible")
}

fn half_and_half(lower: Int, upper: Int) -> List<Int> {
  List.filled(25, lower) + List.filled(25, upper)
}

test "a range of 10 limits the SD to that of two equal groups 10 apart" {
  sd = each("40", "6")
  refutation = against_sd(Summary { ..marks(), range: 10 }, sd)
  expect refutation.reason == :spread(Gap { below: model.scatter_of(half_and_half(0, 10)) })
  expect refutation.explanation.ends_with("is at most 5.05…, which can't be {sd}.")
}

test "the scale alone limits the SD to that of two equal groups at its ends" {
  sd = each("60", "80")
  refutation = against_sd(marks(), sd)
  expect refutation.reason == :spread(Gap { below: model.scatter_of(half_and_half(0, 100)) })
  expect refutation.explanation.ends_with("is at most 50.50…, which can't be {sd}.")
  expect fitdata.fit(Summary { ..marks(), spread: :sample_sd(printed("51")) }) is :found(_)
}

test "a mean, a median and a range limit the SD together" {
  summary = Summary { ..marks(), mean: printed("70"), median: printed("70"), range: 20 }
  refutation = against_sd(summary, "25")
  expect refutation.reason == :spread(Gap { below: model.scatter_of(half_and_half(60, 80)) })
  expect refutation.explanation.ends_with("is at most 10.10…, which can't be 25.")
}

test "a range of 60 needs the SD of one mark at each end and the rest halfway" {
  refutation = against_sd(Summary { ..marks(), range: 60 }, "2")
  expect refutation.reason
    == :spread(Gap { above: model.scatter_of(List.filled(48, 30) + [0, 60]) })
  expect refutation.explanation.ends_with("is at least 6.06…, which can't be 2.")
}
