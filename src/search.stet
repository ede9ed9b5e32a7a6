// Searches for distinct datasets that fit a target.

import random
import ./cases { Cases, middles_after }
import ./draw { draw }
import ./existing { LeftOut, Sifted, sift }
import ./fitting { is_fit }
import ./listing { distinct_fits, names_every_flaw }
import ./narrow { narrowed }
import ./options { Options }
import ./ordinary { ordinary_dataset }
import ./target { Target }
import ./vary { Pull, no_pull }

pub data Search { datasets: List<List<Int>>, left_out: List<LeftOut>, attempts: Int }

// An attempt that's slow to find its case counts as one more for every this many regions.
const regions_per_attempt = 500

// Peeled values look less natural, so the search only peels after this many failed attempts.
const attempts_before_peeling = 10

// Returns up to `options.wanted` datasets, each in ascending order, with the existing ones first.
pub fn search(target: Target, options: Options) -> Search {
  claim result.datasets.size <= options.wanted
  claim every values in result.datasets { is_fit(target.summary, values) }
  claim every j in 0..result.datasets.size {
    every i in 0..j { result.datasets[i] != result.datasets[j] }
  }

  spec mine = distinct_fits(target.summary, options.existing).first_items(options.wanted)
  claim mine.size <= result.datasets.size and result.datasets[..mine.size] == mine
  claim names_every_flaw(result.left_out, target.summary, options.existing)

  // If the existing ones are enough, nothing is searched for. Every attempt starts with a case.
  claim if mine.size == options.wanted { Cases.pick never called }

  Sifted { usable, left_out } = sift(target, options.existing)
  if usable.size >= options.wanted {
    return Search { datasets: usable.keys().first_items(options.wanted), left_out, attempts: 0 }
  }

  seed = seed_after(usable, options.seed)
  var found = usable
  if found.is_empty() and ordinary_dataset(target, options.seed) is some(values) {
    found.add(values)
  }

  patience = options.patience_for(target.summary.count)
  attempts = add_new_datasets(edit found, target, options.wanted, patience, seed)
  Search { datasets: found.keys(), left_out, attempts }
}

// Makes attempts until `found` has as many datasets as are wanted, or the patience runs out.
// Returns how many attempts it made.
fn add_new_datasets(
  edit found: Set<List<Int>>,
  target: Target,
  wanted: Int,
  patience: Int,
  seed: i128,
) -> Int {
  proved require found.size <= wanted
  proved require every values in found { is_fit(target.summary, values) }

  spec earlier = (old found).keys()
  claim found.size <= wanted and every values in found { is_fit(target.summary, values) }
  claim earlier.size <= found.size and found.keys()[..earlier.size] == earlier

  // Cases are picked on the narrowed scale, which has the same datasets and far fewer barren
  // regions. A case's room already keeps the values to that scale, so `draw` gets the caller's own
  // summary, and its last check doesn't depend on the narrowing.
  var cases = Cases(Target(narrowed(target)), target.scatters)
  var rng = random.new(seed), attempts = 0, fruitless = 0
  while found.size < wanted and fruitless < patience {
    attempts += 1
    may_peel = fruitless >= attempts_before_peeling
    pick = cases.pick(middles_after(fruitless), edit rng)
    fruitless += 1 + pick.regions_examined / regions_per_attempt
    room = take pick.room else continue

    // The first dataset isn't pulled out of shape, for callers who only want one.
    pull = if found.is_empty() { no_pull } else { Pull.random(edit rng) }
    values = draw(target, room, pull, edit rng, may_peel) else continue
    if not found.has(values) {
      found.add(values)
      fruitless = 0
    }
  }

  attempts
}

// The seed that gave some datasets would give them all again, and use up the patience before it got
// to a new one. So their values are mixed into it. With no datasets, it stays as it is.
fn seed_after(datasets: Set<List<Int>>, seed: Int) -> i128 {
  var mixed: i128 = seed
  for values in datasets {
    for value in values { mixed = random.stream(mixed, value).next() }
  }

  mixed
}
