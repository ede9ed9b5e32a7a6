// The free values of a dataset, while they're being built and varied.

import ./bands { Band }

pub data Slot { value: Int, low: Int, high: Int }

pub fn Slot.nearest(self, value: Int) -> Int { value.clamp(@low, @high) }

// The slots are in the order of their bands, but their values needn't be in order.
pub data Draft { slots: List<Slot> }

// Returns a draft with each value at the low end of its band.
pub fn Draft.new(bands: [Band]) -> Draft {
  var slots = List<Slot>()
  for band in bands {
    slots.grow_by(Size(band.size), Slot {
      value: Int(band.low),
      low: Int(band.low),
      high: Int(band.high),
    })
  }

  Draft { slots }
}

pub fn Draft.values(self) -> List<Int> { @slots.map(slot => slot.value) }

pub fn Draft.total(self) -> Int { @slots.sum(slot => slot.value) }

pub fn Draft.squares(self) -> i128 {
  var squares: i128 = 0
  for slot in @slots { squares += slot.value * slot.value }
  squares
}

// The bands ascend too, so each value is still in the band of the slot that it lands in.
pub fn Draft.sort(edit self) {
  var values = @values()
  values.sort_by_int(value => value)
  for at, value in values { @slots[at].value = value }
}

// Moves an amount from one value to another, which keeps the total.
pub data Transfer { from: Int, to: Int, amount: Int }

// Returns what a transfer would add to the sum of squares.
pub fn Draft.gain(self, transfer: Transfer) -> i128 {
  difference = @slots[transfer.to].value - @slots[transfer.from].value
  2 * i128(transfer.amount) * (difference + transfer.amount)
}

// Returns the transfer nearest to `amount`, which may be negative, that keeps both in their bands.
pub fn Draft.transfer_near(self, from: Int, to: Int, amount: Int) -> Transfer {
  giver = @slots[from]
  taker = @slots[to]
  least = max(giver.value - giver.high, taker.low - taker.value)
  most = min(giver.value - giver.low, taker.high - taker.value)
  Transfer { from, to, amount: amount.clamp(least, most) }
}

pub fn Draft.apply(edit self, transfer: Transfer) {
  @slots[transfer.from].value -= transfer.amount
  @slots[transfer.to].value += transfer.amount
}
