// Finds all the readable rows for an assigned price's ticker and day.
import ./days { Day }
import ./placement { Assigned, SetAside }
import ./prices { Quote }
import ./symbols { Ticker }

// Every version but the assigned one was set aside, so only those rows are indexed.
pub type Versions { set_aside: [SetAside], positions: Map<Ticker, Map<Day, List<Size>>> }

pub fn Versions.of(set_aside: [SetAside]) -> Versions {
  var positions = Map<Ticker, Map<Day, List<Size>>>()
  for at, entry in set_aside {
    if entry.row is :quote(quote) {
      positions.get_or_insert(quote.ticker.value, Map()).get_or_insert(quote.day, []).push(at)
    }
  }

  Versions { set_aside, positions }
}

// Versions that were issued together come in the order read, since the first of the latest ones is
// the one that's assigned.
pub fn Versions.for_price(self, price: Assigned) -> List<Quote> {
  var found: List<Quote> = [price.quote]
  by_day = @positions.get(price.quote.ticker.value) else return found
  positions = by_day.get(price.quote.day) else return found
  for at in positions {
    :quote(quote) = @set_aside[at].row else panic("only quotes are indexed")
    found.push(quote)
  }

  found
}
