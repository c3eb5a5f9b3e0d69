// Finds the days that should have had a price, and that no notice accounts for.
import time
import ./days { Day }
import ./placement { Assigned }
import ./register { Register }
import ./symbols { InstrumentId, Span, Ticker }

// Consecutive expected days with no price. `count` leaves out the days between that weren't
// expected.
pub data Stretch { first: Day, last: Day, count: Size }

// A day on which a whole market has no price is reported once, and not for each instrument.
pub type Gap = of_market(Text, Stretch) | of_instrument(InstrumentId, Ticker, Stretch)

// The days from `start` up to but not including `end`.
type Period { start: Int, end: Int }

fn period_of(span: Span) -> Period {
  Period { start: span.start, end: span.end else Int.max_value() }
}

pub fn find(register: Register, assigned: [Assigned]) -> List<Gap> {
  proved require placement.is_in_order(assigned)

  var gaps = List<Gap>()
  priced_days = days_by_market(assigned)

  // A market's own prices can't show that they start late or stop early, but the others' can.
  all_weekdays = weekdays_spanning(priced_days.values().flat_map(each => each.keys()))
  for market, tickers in register.symbols.tickers().group_by(ticker => ticker.market) {
    priced: List<Day> = if priced_days.get(market) is some(its) { its.keys().sorted() } else { [] }

    weekdays = all_weekdays.filter(day => not register.is_holiday(market, day))
    for period in listed_periods(register, tickers) {
      for stretch in missing_stretches(weekdays, priced, period) {
        gaps.push(:of_market(market, stretch))
      }
    }

    trading_days = priced.filter(day => not register.is_holiday(market, day))
    for ticker in tickers {
      for span in register.symbols.spans(ticker) {
        own_days = days_priced(assigned, span)
        for stretch in missing_stretches(trading_days, own_days, period_of(span)) {
          gaps.push(:of_instrument(span.instrument, ticker, stretch))
        }
      }
    }
  }

  gaps
}

fn days_by_market(assigned: [Assigned]) -> Map<Text, Set<Day>> {
  var by_market = Map<Text, Set<Day>>()
  for price in assigned {
    by_market.get_or_insert_by(price.quote.ticker().market, () => Set()).add(price.quote.day())
  }

  by_market
}

// Returns the weekdays from the earliest of those days through the latest.
fn weekdays_spanning(priced: [Day]) -> List<Day> {
  (some(first), some(last)) = (priced.min(), priced.max()) else return []
  var weekdays = List<Day>()
  for day in first..=last {
    if time.Date.from_day_number(day).weekday() <= 5 { weekdays.push(day) }
  }

  weekdays
}

// Returns the periods in which at least one of the tickers was in use.
fn listed_periods(register: Register, tickers: [Ticker]) -> List<Period> {
  all_periods = tickers.flat_map(ticker => register.symbols.spans(ticker).map(period_of))
  var joined = List<Period>()
  for period in all_periods.sorted_by(each => each.start) {
    if edit joined.last() is some(latest) and period.start <= latest.end {
      latest.end = max(latest.end, period.end)
    } else {
      joined.push(period)
    }
  }

  joined
}

fn days_priced(assigned: [Assigned], span: Span) -> List<Day> {
  proved require placement.is_in_order(assigned)

  period = period_of(span)
  first = position(assigned, span.instrument, period.start)
  assigned[first..position(assigned, span.instrument, period.end)].map(price => price.quote.day())
}

// Returns where the instrument's prices from that day on begin.
fn position(assigned: [Assigned], instrument: InstrumentId, day: Int) -> Size {
  proved require placement.is_in_order(assigned)
  claim every at, price in assigned {
    (at < result)
      == (price.instrument < instrument
        or (price.instrument == instrument and price.quote.day() < day))
  }

  assigned.partition_point(price => {
    price.instrument < instrument or (price.instrument == instrument and price.quote.day() < day)
  })
}

// Returns the stretches of expected days in the period that have no price. Both lists are in order.
fn missing_stretches(expected: [Day], priced: [Day], period: Period) -> List<Stretch> {
  var stretches = List<Stretch>(), start = period.start
  for day in within(priced, period) {
    if stretch_in(expected, Period { start, end: day }) is some(stretch) { stretches.push(stretch) }
    start = day + 1
  }

  if stretch_in(expected, Period { start, end: period.end }) is some(stretch) {
    stretches.push(stretch)
  }

  stretches
}

fn stretch_in(expected: [Day], period: Period) -> Stretch? {
  missing = within(expected, period)
  Stretch { first: try missing.first(), last: try missing.last(), count: missing.size }
}

fn within(in_order: [Day], period: Period) -> [Day] {
  first = in_order.partition_point(day => day < period.start)
  in_order[first..in_order.partition_point(day => day < period.end)]
}
