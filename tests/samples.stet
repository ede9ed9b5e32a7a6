// The summaries that several tests start from. This isn't a .tests file, so that the scripts in
// test/ can import it too.

import fitdata { Count, Figure, Scale, Summary }

// A figure from a paper, whose ties may have gone either way.
pub fn printed(text: Str) -> Figure { Figure(text, :half_either) }

// These two state no figures.
pub fn ratings(count: Count) -> Summary { Summary { count, scale: Scale { low: 1, high: 7 } } }

pub fn marks(count: Count) -> Summary { Summary { count, scale: Scale { low: 0, high: 100 } } }

// More than a hundred datasets fit this.
pub fn twenty_ratings() -> Summary {
  Summary { ..ratings(20), mean: printed("3.45"), spread: :sample_sd(printed("1.64")) }
}

pub fn marks_averaging_70() -> Summary { Summary { ..marks(30), mean: Figure("70", :exact) } }

// Just three datasets fit this.
pub fn five_people() -> Summary {
  Summary {
    count: 5,
    items: 3,
    scale: Scale { low: 1, high: 5 },
    mean: printed("3.33"),
    spread: :sample_sd(printed("0.75")),
  }
}
