// Searches for distinct datasets that fit a target.

import random { Rng }
import ./build { build }
import ./cases { Cases, middles_after }
import ./existing { LeftOut, Sifted, sift }
import ./fitting { distinct_fits, is_fit }
import ./narrow { narrowed }
import ./ordinary { ordinary_scatters, way_across }
import ./peel { peel }
import ./region { Room }
import ./span { Span }
import ./target { Target }
import ./vary { Pull, no_pull, vary }

pub type Positive = Int where it >= 1

pub data Options {
  // How many datasets to return, counting the existing ones.
  wanted: Positive = 10,

  // The same seed gives the same datasets, and another seed gives fresh ones.
  seed: Int = 0,

  // How many attempts in a row may find nothing new before the search stops. If it's left out, it's
  // about 2,000 for a small count, and falls to 20 for a large one, whose attempts take longer.
  patience: Positive? = none,

  // Datasets that the caller already has, each of totals in any order. They come first in the
  // result, as listed. One that doesn't fit the summary, or repeats an earlier one, is left out,
  // and named in the result's `left_out`.
  existing: List<List<Int>> = [],
}

pub data Search { datasets: List<List<Int>>, left_out: List<LeftOut>, attempts: Int }

// An attempt that's slow to find its case counts as one more for every this many regions.
const regions_per_attempt = 500

// Peeled values look less natural, so the search only peels after this many failed attempts.
const attempts_before_peeling = 10

// How many attempts each span of ordinary scatters gets.
const ordinary_attempts = 20

// How many cases the first of those attempts chooses from. The others take any case, since the
// roomiest may have no dataset in the span.
const cases_to_compare = 12

// Returns up to `options.wanted` datasets, each in ascending order, with the existing ones first.
pub fn search(target: Target, options: Options) -> Search {
  claim result.datasets.size <= options.wanted
  claim every values in result.datasets { is_fit(target.summary, values) }
  claim every j in 0..result.datasets.size {
    every i in 0..j { result.datasets[i] != result.datasets[j] }
  }

  spec mine = distinct_fits(target.summary, options.existing).first_items(options.wanted)
  claim mine.size <= result.datasets.size and result.datasets[..mine.size] == mine
  claim fitting.names_every_flaw(result.left_out, target.summary, options.existing)

  // If the existing ones are enough, nothing is searched for. Every attempt starts with a case.
  claim if mine.size == options.wanted { Cases.pick never called }

  Sifted { usable, left_out } = sift(target, options.existing)
  if usable.size >= options.wanted {
    return Search { datasets: usable.keys().first_items(options.wanted), left_out, attempts: 0 }
  }

  patience = options.patience else max(200_000 / (target.summary.count + 100), 20)
  var found = usable
  var rng = random.new(seed_after(found, options.seed)), attempts = 0, fruitless = 0
  if found.is_empty()
      and target.summary.spread is none
      and ordinary_dataset(target, options.seed) is some(values) {
    found.add(values)
  }

  var cases = Cases(Target(narrowed(target)), target.scatters)
  while found.size < options.wanted and fruitless < patience {
    invariant every values in found { is_fit(target.summary, values) }
    invariant mine.size <= found.size and found.keys()[..mine.size] == mine

    attempts += 1
    may_peel = fruitless >= attempts_before_peeling
    pick = cases.pick(middles_after(fruitless), edit rng)
    fruitless += 1 + pick.regions_examined / regions_per_attempt
    room = take pick.room else continue

    // The first dataset isn't pulled out of shape, for callers who only want one.
    pull = if found.is_empty() { no_pull } else { Pull.random(edit rng) }
    values = draw(target, room, pull, edit rng, may_peel) else continue
    if not found.has(values) {
      found.add(values)
      fruitless = 0
    }
  }

  Search { datasets: found.keys(), left_out, attempts }
}

// The seed that gave some datasets would give them all again, and use up the patience before it got
// to a new one. So their values are mixed into it. With no datasets, it stays as it is.
fn seed_after(datasets: Set<List<Int>>, seed: Int) -> i128 {
  var mixed: i128 = seed
  for values in datasets {
    for value in values { mixed = random.stream(mixed, value).next() }
  }

  mixed
}

// Looks for a dataset with an ordinary spread. It has its own attempts and random numbers, so if it
// finds none, the search goes just as it would have without it.
fn ordinary_dataset(target: Target, seed: Int) -> List<Int>? {
  claim if result is some(values) { is_fit(target.summary, values) }

  var rng = random.stream(seed, 1)
  for wanted in ordinary_scatters(target.summary) {
    var cases = Cases(target, wanted)
    for attempt in 0..ordinary_attempts {
      picked = if attempt == 0 {
        pick_roomy_case(edit cases, edit rng)
      } else {
        cases.pick(middles_after(attempt), edit rng).room
      }

      var room = picked else break
      room.scatters = room.scatters_within(wanted, target)
      if draw(target, room, no_pull, edit rng) is some(values) { return values }
    }
  }

  none
}

// A case that allows few spreads, such as a total near its limit, piles the values up at the ends
// of their bands. So this takes the one that allows the most, out of several.
fn pick_roomy_case(edit cases: Cases, edit rng: Rng) -> Room? {
  var best = try cases.pick(:close, edit rng).room
  for _ in 1..cases_to_compare {
    room = cases.pick(:close, edit rng).room else break
    if way_across(room.scatters) > way_across(best.scatters) { best = room }
  }

  best
}

// Tries to make a dataset for a single case.
fn draw(
  target: Target,
  room: Room,
  pull: Pull,
  edit rng: Rng,
  may_peel: Bool = false,
) -> List<Int>? {
  claim if result is some(values) { is_fit(target.summary, values) }

  total = room.totals.low
  squares = Span {
    low: target.free_squares(total, room.scatters.low),
    high: target.free_squares(total, room.scatters.high),
  }

  free_total = Int(total - target.known_total)
  var built = build(room.bands, free_total, squares, edit rng)
  if built is none and may_peel { built = peel(room.bands, free_total, squares, edit rng) }

  var draft = try built
  vary(edit draft, pull, edit rng)

  var values = draft.values()
  for value in target.known { values.push(value) }
  values.sort_by_int(value => value)
  if not target.accepts(values) { panic("a dataset was built that doesn't fit its summary") }
  values
}
