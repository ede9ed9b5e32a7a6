// Checks the warning for a figure with so many digits that a program may have got the last wrong.

import fitdata { Figure, Refutation, Scale, Summary, fit }

const warning = " A program's last digits can be wrong, so try this figure with fewer."

fn printed(text: Str) -> Figure { Figure(text, :half_either) }

fn nine_ratings(mean: Str) -> Summary {
  Summary { count: 9, scale: Scale { low: 1, high: 7 }, mean: printed(mean) }
}

fn refutation_of(summary: Summary) -> Refutation {
  :impossible(refutation) = fit(summary) else panic("it's impossible")
  refutation
}

test "a pasted mean is still impossible, and its explanation ends with the warning" {
  expect refutation_of(nine_ratings("3.6666666666666665")).explanation
    == "The total is a whole number, and the other figures make it at most 32 or at least 33. "
      + "Divided by 9, that gives a mean of at most 3.555555555555555555… or at least "
      + "3.666666666666666666…, which can't be 3.6666666666666665.{warning}"
}

test "the warning starts at 15 digits" {
  (mean, ending) = each(("3.66666666666668", warning), ("3.6666666666668", ""))
  refutation = refutation_of(nine_ratings(mean))
  expect refutation.reason is :mean(_) and refutation.explanation.ends_with("be {mean}.{ending}")
  expect fit(nine_ratings("3.66666666666667")) is :found(_)
}

test "only the blamed figure's digits count" {
  (mean, sd, ending) =
    each(("3.67", "1.5811388300841898", warning), ("3.66666666666667", "5.00", ""))
  refutation = refutation_of(Summary { ..nine_ratings(mean), spread: :sample_sd(printed(sd)) })
  expect refutation.reason is :spread(_) and refutation.explanation.ends_with("be {sd}.{ending}")
}
