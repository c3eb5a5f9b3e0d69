// Finds the prices that have a version whose day of issue can't be read. Nobody knows which version
// of such a price is the last.
import ./days { Day }
import ./prices { Quote, Row }
import ./symbols { Ticker }

spec fn casts_doubt(row: Row, ticker: Ticker, day: Day) -> Bool {
  row is :unreadable(line)
    and line.flaw is :bad_issued(its_ticker, its_day)
    and its_ticker.value == ticker
    and its_day == day
}

pub spec fn is_in_doubt(quote: Quote, rows: [Row]) -> Bool {
  rows.any(row => casts_doubt(row, quote.ticker.value, quote.day))
}

pub type Doubts { by_ticker: Map<Ticker, Set<Day>> }

pub fn Doubts.of(rows: [Row]) -> Doubts {
  claim every quote: Quote { result.covers(quote) == is_in_doubt(quote, rows) }

  var by_ticker = Map<Ticker, Set<Day>>()
  for at, row in rows {
    invariant every ticker: Ticker {
      every day: Day {
        (by_ticker.get(ticker) is some(doubted) and doubted.has(day))
          == any done in 0..at { casts_doubt(rows[done], ticker, day) }
      }
    }

    if row is :unreadable(line) and line.flaw is :bad_issued(ticker, day) {
      by_ticker.get_or_insert(ticker.value, Set()).add(day)
    }
  }

  Doubts { by_ticker }
}

pub fn Doubts.covers(self, quote: Quote) -> Bool {
  @by_ticker.get(quote.ticker.value) is some(doubted) and doubted.has(quote.day)
}
