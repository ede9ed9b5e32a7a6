// Checks that a generous scale doesn't cost the answer.

import fitdata { Figure, Options, Scale, Summary, Value, fit }
import ./model

fn datasets_for(summary: Summary, options: Options) -> List<List<Int>> {
  :found(findings) = fit(summary, options) else return []
  expect findings.datasets.all(values => model.fits(summary, values))
  findings.datasets
}

test "four values get ten datasets, however wide their scale" {
  summary = Summary {
    count: 4,
    scale: Scale { low: 0, high: Value(each(1_000, 1_000_000, 1_000_000_000)) },
    median: Figure("219.5", :half_either),
    spread: :sample_sd(Figure("243.03", :half_either)),
  }

  expect fitdata.fits(summary, [70, 90, 349, 584])
  for seed in 0..20 { expect datasets_for(summary, Options { seed }).size == 10 }
}
