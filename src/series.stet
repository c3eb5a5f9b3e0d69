// One instrument's prices, with the adjustments that make them continuous.
import ./adjustments { Adjustments, Split, later_than, new_shares, old_shares }
import ./fractions { Amount, Fraction, bottom_of, top_of }
import ./placement { Assigned }
import ./register { Register }
import ./runs
import ./symbols { InstrumentId }

pub type Series { pub readonly prices: [Assigned], pub readonly adjustments: Adjustments }
  // A series never mixes instruments, and its days only go forward.
  claim @prices.size > 0 and every price in @prices { price.instrument == @prices[0].instrument }
  claim every at in 1..@prices.size { @prices[at - 1].quote.day() < @prices[at].quote.day() }

fn Series.of(register: Register, prices: [Assigned]) -> Series {
  proved require prices.size > 0 and placement.is_in_order(prices)
  proved require every price in prices { price.instrument == prices[0].instrument }

  // Each price is adjusted by the splits of its own instrument.
  claim result.prices == prices
  claim every price in prices {
    result.adjustments.splits == register.instrument(price.instrument).splits
  }

  Series { prices, adjustments: Adjustments.of(register.instrument(prices[0].instrument).splits) }
}

fn instrument_of(price: Assigned) -> InstrumentId { price.instrument }

// Visits each instrument that has a price.
pub fn for_each<E>(register: Register, assigned: [Assigned], visit: fn(Series) fails E) {
  proved require placement.is_in_order(assigned)

  for at, prices in assigned.chunks_by(instrument_of) {
    proof runs.run_at(assigned, instrument_of, at)
    visit(Series.of(register, prices))
  }
}

pub fn Series.factor(self, price: Assigned) -> read Fraction {
  claim adjustments.undoes(result, later_than(@adjustments.splits, price.quote.day()))

  @adjustments.factor_on(price.quote.day())
}

// Says that it's exactly the number that was written, times old shares over new for each later
// split.
spec fn Series.is_adjusted(self, adjusted: Fraction, price: Assigned, cell: Str) -> Bool {
  written = cell.trim()
  splits = later_than(@adjustments.splits, price.quote.day())
  adjusted.equals(top_of(written) * old_shares(splits), bottom_of(written) * new_shares(splits))
}

// Adjusts a price's close, or the open, high or low of its bar.
pub fn Series.adjusted_price(self, price: Assigned, cell: Str) -> Fraction {
  claim @is_adjusted(result, price, cell)

  raw = fractions.parse_decimal(cell.trim()) else panic("a history only has good prices")
  raw.times(@factor(price))
}

pub fn Series.adjusted_close(self, price: Assigned) -> Fraction {
  claim @is_adjusted(result, price, price.quote.close)

  @adjusted_price(price, price.quote.close)
}

pub fn Series.adjusted_volume(self, price: Assigned, cell: Str) -> Amount {
  // It's exactly the volume that was written, times new shares over old for each later split.
  spec written = cell.trim()
  spec splits = later_than(@adjustments.splits, price.quote.day())
  claim result.equals(top_of(written) * new_shares(splits), bottom_of(written) * old_shares(splits))

  raw = fractions.parse_amount(cell.trim()) else panic("a bar only has values")
  raw.over(@factor(price))
}

// Says that the adjusted price times the adjusted volume is the raw price times the raw volume.
spec fn keeps_money(price: Fraction, volume: Amount, raw_price: [u8], raw_volume: [u8]) -> Bool {
  price.numerator.value() * volume.top() * bottom_of(raw_price) * bottom_of(raw_volume)
    == top_of(raw_price) * top_of(raw_volume) * price.denominator.value() * volume.bottom()
}

pub proof fn adjusting_keeps_money(history: Series, price: Assigned, cell: Str, volume: Str) {
  claim if history.adjusted_volume(price, volume) returns shares {
    if history.adjusted_price(price, cell) returns adjusted {
      keeps_money(adjusted, shares, cell.trim(), volume.trim())
    }
  }

  claim if history.adjusted_volume(price, volume) returns shares {
    if history.adjusted_close(price) returns adjusted {
      keeps_money(adjusted, shares, price.quote.close.trim(), volume.trim())
    }
  }

  splits = later_than(history.adjustments.splits, price.quote.day())
  traded = history.adjusted_volume(price, volume)
  close = price.quote.close.trim()
  splits_cancel_out(history.adjusted_price(price, cell), traded, cell.trim(), volume.trim(), splits)
  splits_cancel_out(history.adjusted_close(price), traded, close, volume.trim(), splits)
}

proof fn splits_cancel_out(
  price: Fraction,
  volume: Amount,
  raw_price: [u8],
  raw_volume: [u8],
  splits: [Split],
) {
  spec (was, now) = (old_shares(splits), new_shares(splits))
  claim if price.equals(top_of(raw_price) * was, bottom_of(raw_price) * now)
      and volume.equals(top_of(raw_volume) * now, bottom_of(raw_volume) * was) {
    keeps_money(price, volume, raw_price, raw_volume)
  }
}
