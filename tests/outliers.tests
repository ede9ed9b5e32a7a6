// Checks summaries of ratings that have missing-value codes left in.

import fitdata { Figure, Options, Scale, Summary, fit }
import ./model

fn datasets_for(summary: Summary, options: Options = Options {}) -> List<List<Int>> {
  :found(findings) = fit(summary, options) else return []
  expect findings.datasets.all(values => model.fits(summary, values))
  findings.datasets
}

test "18 ratings and two codes of 999 get ten datasets" {
  summary = Summary {
    count: 20,
    scale: Scale { low: 1, high: 999 },
    mean: Figure("102.40", :half_either),
    spread: :sample_sd(Figure("306.63", :half_either)),
  }

  expect fitdata.fits(summary, [1, 1, 1, 1, 1, 1, 2, 2, 3, 3, 3, 4, 4, 4, 4, 4, 5, 6, 999, 999])
  expect datasets_for(summary, Options { seed: each(0..20) }).size == 10
}

test "35 ratings and a code of 9999 are found" {
  summary = Summary {
    count: 36,
    scale: Scale { low: 1, high: 9_999 },
    mean: Figure("279.94", :half_either),
    spread: :sample_sd(Figure("1666.12", :half_either)),
  }

  expect not datasets_for(summary).is_empty()
}
