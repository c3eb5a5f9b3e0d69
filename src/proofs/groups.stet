// Why sorting a ticker's positions brings each price's versions together.
part of grouping

spec fn ticker_at(rows: [Row], at: Int) -> Ticker? {
  if rows.get(at) is some(:quote(quote)) { quote.ticker() } else { none }
}

spec fn points_to_quote(position: Position, rows: [Row]) -> Bool {
  rows.get(position.1) is some(:quote(quote)) and quote.day() == position.0
}

// Says that the positions are those of the ticker's quotes before `end`, once each.
spec fn lists_quotes(positions: [Position], rows: [Row], ticker: Ticker, end: Int) -> Bool {
  (every one in positions {
    one.1 < end and points_to_quote(one, rows) and ticker_at(rows, one.1) == ticker
  })
    and (every j in 0..positions.size {
      every i in 0..j { positions[i].1 != positions[j].1 }
    })
    and every at in 0..end {
      if ticker_at(rows, at) == ticker {
        any position in positions { position.1 == at }
      }
    }
}

// Says that the positions are one ticker's, in order, and take in all the versions of their quotes.
spec fn has_all_versions(positions: [Position], rows: [Row]) -> Bool {
  (every j in 0..positions.size {
    every i in 0..j { positions[i] < positions[j] }
  })
    and (every one in positions {
      points_to_quote(one, rows) and ticker_at(rows, one.1) == ticker_at(rows, positions[0].1)
    })
    and every one in positions {
      every at, row in rows {
        if row is :quote(a) and rows[one.1] is :quote(b) and are_for_one_price(a, b) {
          any other in positions { other.1 == at }
        }
      }
    }
}

proof fn one_day(rows: [Row], positions: [Position], from: Int, to: Int) {
  require has_all_versions(positions, rows), runs.is_run(positions, day_of, from, to)
  claim has_all_versions(positions[from..to], rows)
}
