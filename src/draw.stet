// Draws a dataset for a single case, by building its free values and then varying them.

import random { Rng }
import ./build { build }
import ./fitting { is_fit }
import ./peel { peel }
import ./region { Room }
import ./span { Span }
import ./target { Target }
import ./vary { Pull, vary }

// Returns none if it finds no dataset, though the case may have one.
pub fn draw(
  target: Target,
  room: Room,
  pull: Pull,
  edit rng: Rng,
  may_peel: Bool = false,
) -> List<Int>? {
  claim if result is some(values) { is_fit(target.summary, values) }

  total = room.totals.low
  squares = Span {
    low: target.free_squares(total, room.scatters.low),
    high: target.free_squares(total, room.scatters.high),
  }

  free_total = Int(total - target.known_total)
  var built = build(room.bands, free_total, squares, edit rng)
  if built is none and may_peel { built = peel(room.bands, free_total, squares, edit rng) }

  var draft = try built
  vary(edit draft, pull, edit rng)

  var values = draft.values()
  for value in target.known { values.push(value) }
  values.sort_by_int(value => value)
  if not target.accepts(values) { panic("a dataset was built that doesn't fit its summary") }
  values
}
