import ./figure { Figure }
import ./summary { Scale, Summary }

fn ten_ratings(mean: Str, sd: Str) -> Target {
  Target(Summary {
    count: 10,
    scale: Scale { low: 1, high: 5 },
    mean: Figure(mean, :half_up),
    spread: :sample_sd(Figure(sd, :half_up)),
  })
}

fn examine_whole(target: Target) -> Finding { Region.whole(target).examine(target) }

// With a total of 33, the sums of squares are 111, 113 and so on up to 145, so the scatters are 21,
// 41 and so on up to 361.
test "a single case has exact limits" {
  :room(room) = examine_whole(ten_ratings("3.3", "0.67")) else panic("it's possible")
  expect room.totals == Span.only(33) and room.scatters == Span.only(41)
  expect room.bands.all(band => band.low == 1 and band.high == 5)

  expect examine_whole(ten_ratings("3.3", "0.59")) == :wrong_scatter(Gap { below: 21, above: 41 })
  expect examine_whole(ten_ratings("3.3", "0.10")) == :wrong_scatter(Gap { above: 21 })
  expect examine_whole(ten_ratings("3.3", "2.10")) == :wrong_scatter(Gap { below: 361 })
  expect examine_whole(ten_ratings("3.35", "1.00")) == :wrong_total(Gap { below: 33, above: 34 })
}

test "a region of many totals is ruled out at once if the spread is far off" {
  target = ten_ratings("3", "4.0")
  expect Region.whole(target).total == Span { low: 25, high: 34 }
  expect examine_whole(target) is :wrong_scatter(_)
}

test "a region is only cut along what the summary depends on" {
  target = ten_ratings("3", "1.0")
  whole = Region.whole(target)
  expect whole.widest_axis(target) == :total

  (lower, upper) = whole.halves(:total)
  expect lower.total == Span { low: 25, high: 29 } and upper.total == Span { low: 30, high: 34 }
  expect Region { ..whole, total: Span.only(30) }.widest_axis(target) is none
}
