fn gap_at(low: Int, high: Int) -> Gap? {
  Ladder { span: Span { low: -5, high: 15 }, step: 10 }.gap_at(Span { low, high })
}

// The rungs are -5, 5 and 15.
test gap_at {
  5, 5     => none
  -99, -5  => none
  -4, 4    => Gap { below: -5, above: 5 }
  8, 7     => Gap { below: 5, above: 15 }
  16, 99   => Gap { below: 15, above: none }
  -99, -30 => Gap { below: none, above: -5 }
}

test "two cases leave the narrower gap" {
  expect Gap { below: 1 }.shared_with(Gap { below: 2, above: 9 }) == Gap { below: 2, above: 9 }
  expect Gap { below: 3, above: 8 }.shared_with(Gap { above: 9 }) == Gap { below: 3, above: 8 }
}
