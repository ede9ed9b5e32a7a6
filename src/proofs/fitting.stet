// What follows from the definitions in fitting.stet.

part of fitting

// Keeping values to the scale rules out no real answers, and lets in no made-up value.
pub proof fn scale_has_just_the_real_values(summary: Summary, value: Int) {
  claim is_on_scale(summary, value) == can_be_answered(summary, value)

  scale = summary.scale
  if is_on_scale(summary, value) {
    answers_show_value(summary, answers_for(value, summary.items, scale.low, scale.high), value)
  }
}

proof fn answers_show_value(summary: Summary, answers: [Int], value: Int) {
  require are_answers(summary, answers), answers.sum() == value
  claim can_be_answered(summary, value)
}

// Each answer is as high as the ones before it leave room for.
spec fn answers_for(value: Int, items: Int, low: Int, high: Int) -> [Int] {
  claim if items >= 0 and low <= high and items * low <= value <= items * high {
    result.size == items
      and result.sum() == value
      and every answer in result { low <= answer <= high }
  }

  if items <= 0 { return [] }
  last = min(high, value - (items - 1) * low)
  answers_for(value - last, items - 1, low, high) + [last]
}

proof fn has_one_ascending_order(a: [Int], b: [Int]) {
  require is_ascending(a), is_ascending(b)
  claim if is_permutation(a, b) { a == b }

  if is_permutation(a, b) { permutation_sorted(a, b, (x, y) => x < y) }
}

pub proof fn unequal_fits_are_real_and_unalike(summary: Summary, datasets: [List<Int>]) {
  require every values in datasets { is_fit(summary, values) }
  require every j in 0..datasets.size {
    every i in 0..j { datasets[i] != datasets[j] }
  }

  claim every values in datasets {
    every value in values { can_be_answered(summary, value) }
  }

  claim every j in 0..datasets.size {
    every i in 0..j { not is_permutation(datasets[i], datasets[j]) }
  } by {
    has_one_ascending_order(datasets[i], datasets[j])
  }

  prove every value: Int {
    if is_on_scale(summary, value) { can_be_answered(summary, value) }
  } by {
    scale_has_just_the_real_values(summary, value)
  }
}

pub proof fn scatter_is_not_negative(values: [Int]) {
  claim scatter(values) >= 0

  distances_are_not_negative(values, values.size, values.sum())
}

// The smallest and the largest value alone give this much scatter.
pub proof fn range_needs_scatter(values: [Int]) {
  require values.size >= 1

  spec count = values.size
  spec first = values[0]
  spec last = values[count - 1]
  claim count * ((last - first) * (last - first)) <= 2 * scatter(values)

  // The inner values can only add to it, and the outer two give least with the mean halfway.
  if count >= 2 {
    total = values.sum()
    inner = values[1..count - 1]
    distances_are_not_negative(inner, count, total)
    prove sum_of_squares(values) == first * first + sum_of_squares(inner) + last * last
    below = count * first - total
    above = count * last - total
    prove count * scatter(values) >= below * below + above * above
    prove (below + above) * (below + above) >= 0
  }
}

// The sum of (stretch × value − center)², multiplied out.
proof fn distances_are_not_negative(values: [Int], stretch: Int, center: Int) {
  claim stretch * stretch * sum_of_squares(values)
      - 2 * stretch * center * values.sum()
      + values.size * center * center
    >= 0

  if values.last() is some(last) {
    distances_are_not_negative(values[..values.size - 1], stretch, center)
    prove sum_of_squares(values) == sum_of_squares(values[..values.size - 1]) + last * last
    prove (stretch * last - center) * (stretch * last - center) >= 0
  }
}

// The limits on a count and on a value keep these within 128 bits.
pub proof fn sums_are_within_reach(values: [Int]) {
  require values.size <= 1_000_000_000
  require every value in values { -1_000_000_000 <= value <= 1_000_000_000 }
  claim -1_000_000_000_000_000_000 <= values.sum() <= 1_000_000_000_000_000_000
  claim 0 <= scatter(values) < beyond_reach

  scatter_is_not_negative(values)
}

pub proof fn total_is_on_scale(values: [Int], low: Int, high: Int) {
  require every value in values { low <= value <= high }
  claim values.size * low <= values.sum() <= values.size * high
}
