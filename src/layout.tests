const scale = Span { low: 1, high: 7 }

fn fixed_at(position: Int, value: Int) -> Rank { Rank { position, span: Span.only(value) } }

fn band(size: Int, low: Int, high: Int) -> Band { Band { size, low, high } }

test "with no ranks, every free value has the whole scale" {
  expect lay_out(5, scale, [], [2, 6]) == :bands([band(3, 1, 7)])
  expect lay_out(2, scale, [], [2, 6]) == :bands([])
}

test "a median takes one value, and divides the others" {
  expect lay_out(5, scale, [fixed_at(2, 4)], [])
    == :bands([band(2, 1, 4), band(1, 4, 4), band(2, 4, 7)])
}

test "known values at the median leave a free one to go on either side" {
  expect lay_out(5, scale, [fixed_at(2, 4)], [4, 4])
    == :bands([band(1, 1, 4), band(1, 1, 7), band(1, 4, 7)])
}

test "a minimum takes a value unless a known one supplies it" {
  expect lay_out(3, scale, [fixed_at(0, 2)], [5]) == :bands([band(1, 2, 2), band(1, 2, 7)])
  expect lay_out(3, scale, [fixed_at(0, 2)], [2]) == :bands([band(2, 2, 7)])
}

test "too many known values on one side of the median clash with it" {
  expect lay_out(5, scale, [fixed_at(2, 4)], [5, 6, 7])
    == :clash(Clash { threshold: 4, at_or_below: 3, above: 3 })

  expect lay_out(5, scale, [fixed_at(2, 4)], [1, 1, 3])
    == :clash(Clash { threshold: 3, at_or_below: 3, above: 3 })
}

test "a known value between the two middle values clashes with them" {
  expect lay_out(4, scale, [fixed_at(1, 2), fixed_at(2, 6)], [4])
    == :clash(Clash { threshold: 2, at_or_below: 2, above: 3 })
}
