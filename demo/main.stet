// A teacher draws exercise data, and a reviewer looks behind two published summaries.

import fitdata { Figure, Findings, Options, Scale, Summary }

fn main() {
  Console.print("Three sets of 12 test marks, with a mean of exactly 70 and an SD of exactly 10:")
  marks = Summary {
    count: 12,
    scale: Scale { low: 0, high: 100 },
    mean: Figure("70", :exact),
    spread: :population_sd(Figure("10", :exact)),
    median: Figure("71", :exact),
  }

  report(marks, Options { wanted: 3 }, findings => {
    for values in findings.datasets { Console.print("  {values}") }
  })

  Console.print("\nWhat could be behind 45 ratings from 1 to 7, with M = 3.11 and SD = 1.60?")
  ratings = Summary {
    count: 45,
    scale: Scale { low: 1, high: 7 },
    mean: Figure("3.11", :half_either),
    spread: :sample_sd(Figure("1.60", :half_either)),
  }

  report(ratings, Options { wanted: 200 }, findings => print_shapes(ratings.scale, findings))

  Console.print("\nAnd if the paper had said SD = 2.95?")
  doubtful = Summary { ..ratings, spread: :sample_sd(Figure("2.95", :half_either)) }
  report(doubtful, Options {}, findings => print_shapes(ratings.scale, findings))
}

fn report(summary: Summary, options: Options, show: fn(Findings)) {
  match fitdata.fit(summary, options) {
    :found(findings) => show(findings)
    :impossible(refutation) => Console.print("  Impossible. {refutation}")
    :inconclusive(search) => Console.print("  Inconclusive after {search.attempts} attempts.")
  }
}

// Draws the datasets at the ends of the range of shapes, side by side.
fn print_shapes(scale: Scale, findings: Findings) {
  skewness = findings.shapes.skewness else return
  kurtosis = findings.shapes.excess_kurtosis else return
  columns = [
    ("skewness {skewness.least.to_fixed(2)}", skewness.least_at),
    ("skewness {skewness.most.to_fixed(2)}", skewness.most_at),
    ("kurtosis {kurtosis.least.to_fixed(2)}", kurtosis.least_at),
    ("kurtosis {kurtosis.most.to_fixed(2)}", kurtosis.most_at),
  ]

  Console.print("  The most extreme of {findings.datasets.size} datasets:")
  print_row("", columns.map(((title, _)) => title))
  for rating in scale.low..=scale.high {
    bars =
      columns.map(((_, at)) => "#".repeat(findings.datasets[at].count(value => value == rating)))
    print_row("{rating}", bars)
  }
}

fn print_row(label: Str, cells: [Text]) {
  row = "  {label.pad_end(2)}{cells.map(cell => cell.pad_end(28)).join(" ")}"
  Console.print(row.trim_end())
}
