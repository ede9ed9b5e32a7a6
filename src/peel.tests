fn expect_peeled(free: [Band], total: Int, squares: Span, seed: Int) {
  var rng = random.new(seed)
  for _ in 0..500 {
    draft = peel(free, total, squares, edit rng) else continue
    expect draft.total() == total and squares.has(draft.squares())
    expect draft.slots.all(slot => slot.low <= slot.value <= slot.high)
    return
  }

  panic("nothing was built")
}

test "values are peeled with the same total and squares as random ones" (seed: Int) {
  var rng = random.new(seed), free = List<Band>(), low = rng.between(-20, 5), high = low
  for _ in 0..rng.between(0, 3) {
    low += rng.between(0, 4)
    high = max(low, high) + rng.between(0, 10)
    free.push(Band { size: rng.between(1, 12), low, high })
  }

  var sample = Draft(free)
  for edit slot in sample.slots { slot.value = rng.between(slot.low, slot.high) }
  expect_peeled(free, sample.total(), Span.only(sample.squares()), seed)
}

test "values at the ends of the widest scale don't overflow" {
  free = [Band { size: 20, low: -1_000_000_000, high: 1_000_000_000 }]
  most = bands.most_squares(free, 20_000_000_000)
  expect_peeled(free, 0, each(Span.only(most), Span.only(2), Span { low: 0, high: most }), 1)
}
