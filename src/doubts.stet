// Finds the prices of which nobody knows the last version, because a version's day of issue can't
// be read, or because a correction could be for any of several symbols.
import ./days { Day }
import ./prices { Candidates, Quote, Row, is_candidate }
import ./symbols { Ticker }

spec fn casts_doubt(row: Row, ticker: Ticker, day: Day) -> Bool {
  match row {
    :quote(quote) =>
      quote.issued is not none and quote.day == day and is_candidate(ticker, quote.candidates)
    :unreadable(line) => line.flaw is :bad_issued(its_ticker, candidates, its_day)
      and its_day == day
      and (its_ticker.value == ticker or is_candidate(ticker, candidates))
  }
}

pub spec fn is_in_doubt(quote: Quote, rows: [Row]) -> Bool {
  rows.any(row => casts_doubt(row, quote.ticker.value, quote.day))
}

pub type Doubts { by_ticker: Map<Ticker, Set<Day>> }

pub fn Doubts.of(rows: [Row]) -> Doubts {
  claim every quote: Quote { result.covers(quote) == is_in_doubt(quote, rows) }

  var doubts = Doubts { by_ticker: Map() }
  for at, row in rows {
    invariant every ticker: Ticker {
      every day: Day {
        doubts.has(ticker, day) == any done in 0..at { casts_doubt(rows[done], ticker, day) }
      }
    }

    match row {
      :quote(quote) => if quote.issued is not none { doubts.add_all(quote.candidates, quote.day) }
      :unreadable(line) => if line.flaw is :bad_issued(ticker, candidates, day) {
        doubts.add(ticker.value, day)
        doubts.add_all(candidates, day)
      }
    }
  }

  doubts
}

fn Doubts.add(edit self, ticker: Ticker, day: Day) {
  @by_ticker.get_or_insert(ticker, Set()).add(day)
}

fn Doubts.add_all(edit self, candidates: Candidates?, day: Day) {
  claim every ticker: Ticker {
    every when: Day {
      @has(ticker, when)
        == ((old self).has(ticker, when) or (when == day and is_candidate(ticker, candidates)))
    }
  }

  listed = candidates else return
  for at, candidate in listed.value {
    invariant every ticker: Ticker {
      every when: Day {
        @has(ticker, when)
          == ((old self).has(ticker, when)
            or (when == day and any done in 0..at { listed.value[done].value == ticker }))
      }
    }

    @add(candidate.value, day)
  }
}

fn Doubts.has(self, ticker: Ticker, day: Day) -> Bool {
  @by_ticker.get(ticker) is some(doubted) and doubted.has(day)
}

pub fn Doubts.covers(self, quote: Quote) -> Bool { @has(quote.ticker.value, quote.day) }
