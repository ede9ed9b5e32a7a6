import ./figure { Figure }
import ./summary { Scale, Summary, Value }

fn cases_of(summary: Summary) -> Cases {
  target = Target(summary)
  Cases(target, target.scatters)
}

test "a region that was found barren isn't examined again" {
  // Five values that aren't all equal have an SD of at least 0.447.
  var cases = cases_of(Summary {
    count: 5,
    scale: Scale { low: 0, high: 100 },
    spread: :sample_sd(Figure("0.3", :half_up)),
  })

  var rng = random.new(1)
  first = cases.pick(:close, edit rng)
  expect first.room is none and first.regions_examined > 500
  expect cases.pick(:close, edit rng) == Pick { room: none, regions_examined: 0 }
}

test "with two values that can move, the cases that are picked are just those with a dataset" {
  scale = Scale { low: -6, high: 9 }
  (minimum, known) = (each(-6, -3), each(-1, 4))
  units = each(0..60)
  summary = Summary {
    count: 4,
    scale,
    minimum: Value(minimum),
    known: [Value(known)],
    spread: :sample_sd(Figure { units, places: 1, rounding: :half_up }),
  }

  target = Target(summary)
  var totals = Set<i128>()
  for a in scale.low..=scale.high {
    for b in a..=scale.high {
      values = [minimum, known, a, b].sorted()
      if target.accepts(values) { totals.add(values.sum()) }
    }
  }

  var cases = cases_of(summary), picked = Set<i128>(), rng = random.new(1)
  for _ in 0..300 {
    if cases.pick(:anywhere, edit rng).room is some(room) { picked.add(room.totals.low) }
  }

  expect picked == totals
}
