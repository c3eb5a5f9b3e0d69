// One instrument's prices, with the adjustments that make them continuous.
import ./adjustments { Adjustments }
import ./fractions { Fraction }
import ./placement { Assigned }
import ./register { Register }
import ./symbols { InstrumentId }

pub data Series { instrument: InstrumentId, prices: [Assigned], adjustments: Adjustments }

// Visits each instrument that has a price.
pub fn for_each<E>(register: Register, assigned: [Assigned], visit: fn(Series) fails E) {
  proved require placement.is_in_order(assigned)

  for prices in assigned.chunks_by(price => price.instrument) {
    instrument = prices[0].instrument
    adjustments = Adjustments.of(register.instrument(instrument).splits)
    visit(Series { instrument, prices, adjustments })
  }
}

pub fn Series.factor(self, price: Assigned) -> read Fraction {
  @adjustments.factor_on(price.quote.day)
}

pub fn Series.adjusted_close(self, price: Assigned) -> Fraction {
  price.close().times(@factor(price))
}
