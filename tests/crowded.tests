// Checks the clashes of a `:crowded` reason by making up the values that they speak of.

import fitdata { Clash, Scale, Summary, Value, refute }
import random { Rng }
import ./drawing
import ./model

// The value at a position in ascending order, counting from 0.
data Pin { position: Int, value: Int }

// Lists where the smallest, the two middle and the largest values could go, for their own figures.
// With a `margin`, the upper middle value may stray that far from where it makes sense.
fn placings(summary: Summary, margin: Int) -> List<List<Pin>> {
  count = summary.count
  scale = model.totals_on(summary.scale, summary.items)

  // One value can't have two extremes, but they're placed as if it could.
  ends_only = Summary { ..summary, count: 2, mean: none, spread: none, median: none, known: [] }
  var extremes = model.all_that_fit(ends_only)

  // Its range is 0, and if its extremes are further apart, they're placed there anyway.
  if extremes.is_empty() {
    extremes = model.all_that_fit(Summary { ..ends_only, range: none, printed_range: none })
  }

  highest = highest_maximum(summary)
  var found = List<List<Pin>>()
  for lower in scale.low..=highest {
    for upper in lower - margin..=highest + margin {
      if count % 2 == 1 and upper != lower { continue }
      if summary.median is some(median)
          and not model.median_of([lower, upper], summary.items).rounds_to(median) {
        continue
      }

      for ends in extremes {
        found.push([
          Pin { position: 0, value: ends[0] },
          Pin { position: (count - 1) / 2, value: lower },
          Pin { position: count / 2, value: upper },
          Pin { position: count - 1, value: ends[1] },
        ])
      }
    }
  }

  found
}

fn highest_maximum(summary: Summary) -> Int {
  one_value = Summary {
    count: 1,
    scale: summary.scale,
    items: summary.items,
    maximum: summary.maximum,
    printed_maximum: summary.printed_maximum,
  }

  model.all_that_fit(one_value).map(values => values[0]).max()
    else panic("it would have been blamed")
}

// Adds values to the known ones until each pin has enough at or below it, and makes each as high as
// it can be. Then counts those that are at most `threshold`.
fn fewest_up_to(threshold: Int, known: [Int], pins: [Pin]) -> Int {
  var values = copy known
  for pin in pins.sorted_by(pin => pin.value) {
    while values.count(value => value <= pin.value) <= pin.position { values.push(pin.value) }
  }

  values.count(value => value <= threshold)
}

fn is_forced(clash: Clash, summary: Summary, pins: [Pin]) -> Bool {
  threshold = Int(clash.threshold)
  known = summary.known.map(value => Int(value))
  mirrored = pins.map(pin => Pin { position: summary.count - 1 - pin.position, value: -pin.value })
  clash.at_or_below <= fewest_up_to(threshold, known, pins)
    and clash.above <= fewest_up_to(-threshold - 1, known.map(value => -value), mirrored)
}

// Draws small summaries, with known values that weren't in their data, until one is crowded.
fn crowded_summary(scoring: drawing.Scoring, edit rng: Rng) -> (Summary, List<Clash>) {
  loop {
    var summary = drawing.small_summary(scoring, edit rng)
    totals = model.totals_on(summary.scale, summary.items)
    for value in drawing.draw(rng.between(0, 3), totals, edit rng) {
      summary.known.push(Value(value))
    }

    if refute(summary)?.reason is some(:crowded(clashes)) { return (summary, clashes) }
  }
}

test "every placing forces one of the clashes, and every clash comes from a placing" (seed: Int) {
  var rng = random.new(seed)
  scoring = each(drawing.Scoring.all)
  for _ in 0..5 {
    (summary, clashes) = crowded_summary(scoring, edit rng)
    expect clashes.all(clash => clash.at_or_below + clash.above > summary.count)

    sensible = placings(summary, 0)
    expect not sensible.is_empty()
    expect sensible.all(pins => clashes.any(clash => is_forced(clash, summary, pins)))

    // The arithmetic also rules out an upper middle value that's off the scale, or below the lower.
    all = placings(summary, summary.items * (summary.scale.high - summary.scale.low))
    expect clashes.all(clash => all.any(pins => is_forced(clash, summary, pins)))
  }
}

// No placing has all three figures, so the claim about clashes says little of this one.
test "one value with a range of 0 can't be two different extremes" {
  summary = Summary { count: 1, scale: Scale { low: 1, high: 7 }, minimum: 2, maximum: 5, range: 0 }
  expect refute(summary)?.reason == :crowded([Clash { threshold: 2, at_or_below: 1, above: 1 }])
}
