// Looks up the versions of an assigned price, which are all the quotes for its ticker and day.
import ./days { Day }
import ./placement { Assigned, SetAside }
import ./prices { Quote, Row }
import ./symbols { SymbolTable, Ticker }

spec fn quotes_for(ticker: Ticker, day: Day, set_aside: [SetAside]) -> [Quote] {
  set_aside.filter_map(entry => {
    if entry.row is :quote(quote) and quote.ticker() == ticker and quote.day() == day {
      quote
    } else {
      none
    }
  })
}

pub spec fn versions_of(price: Assigned, set_aside: [SetAside]) -> [Quote] {
  [price.quote] + quotes_for(price.quote.ticker(), price.quote.day(), set_aside)
}

// A price's versions are exactly the readable rows of the input for its own ticker and day.
pub proof fn none_is_missed(rows: List<Row>, symbols: SymbolTable, price: Assigned, quote: Quote) {
  require symbols.has_one_ticker_each(), placement.has_no_guess(rows, symbols)
  claim if placement.place(rows, symbols) returns placed {
    if placed.assigned.has(price) {
      versions_of(price, placed.set_aside).has(quote)
        == (rows.has(:quote(quote))
          and quote.ticker() == price.quote.ticker()
          and quote.day() == price.quote.day())
    }
  }
}

// Every version but the assigned one was set aside, so only those rows are indexed.
pub type QuoteIndex { pub readonly set_aside: [SetAside], entries: Entries }
  claim indexes(@entries, @set_aside, @set_aside.size)

// Where each ticker and day's quotes are in `set_aside`.
type Entries = Map<Ticker, Map<Day, List<Size>>>

spec fn listed(entries: Entries, ticker: Ticker, day: Day) -> [Size] {
  if entries.get(ticker) is some(by_day) and by_day.get(day) is some(found) { found } else { [] }
}

spec fn indexes(entries: Entries, set_aside: [SetAside], end: Int) -> Bool {
  0 <= end <= set_aside.size and every ticker: Ticker {
    every day: Day {
      found = listed(entries, ticker, day)
      quotes = quotes_for(ticker, day, set_aside[..end])
      found.size == quotes.size
        and every i, at in found { at < end and set_aside[at].row == :quote(quotes[i]) }
    }
  }
}

pub fn QuoteIndex.of(set_aside: [SetAside]) -> QuoteIndex {
  claim result.set_aside == set_aside

  var entries: Entries = Map()
  for at, entry in set_aside {
    invariant indexes(entries, set_aside, at)

    if entry.row is :quote(quote) {
      entries.get_or_insert(quote.ticker(), Map()).get_or_insert(quote.day(), []).push(at)
    }
  }

  QuoteIndex { set_aside, entries }
}

// Returns the price's versions in the order read, which decides which of a bar's equal values is
// used, and the order of its problems. The assigned version needn't be the first of them.
pub fn QuoteIndex.for_price(self, price: Assigned) -> List<Quote> {
  claim is_permutation(result, versions_of(price, @set_aside))
  claim every later, quote in result {
    every at in 0..later { result[at].position <= quote.position }
  }

  var found: List<Quote> = [price.quote]
  by_day = @entries.get(price.quote.ticker()) else return found
  others = by_day.get(price.quote.day()) else return found
  for done, at in others {
    invariant found == versions_of(price, @set_aside)[..done + 1]

    :quote(quote) = @set_aside[at].row else panic("only quotes are indexed")
    found.push(quote)
  }

  found.sort_by(quote => quote.position)
  found
}
