// Finds the prices of which nobody knows the last version, because a version's day of issue can't
// be read, or because a correction could be for any of several symbols.
import ./days { Day }
import ./prices { Quote, Row, subject_of }
import ./subjects { Subject }
import ./symbols { Ticker }

spec fn casts_doubt(row: Row, ticker: Ticker, day: Day) -> Bool {
  subject = subject_of(row) else return false
  is_original = row is :quote(quote) and quote.issued is none
  subject.day == day
    and ((row is :unreadable(_) and subject.ticker() == ticker)
      or (not is_original and subject.has_candidate(ticker)))
}

pub spec fn is_in_doubt(quote: Quote, rows: [Row]) -> Bool {
  rows.any(row => casts_doubt(row, quote.ticker(), quote.day()))
}

pub type Doubts { by_ticker: Map<Ticker, Set<Day>> }

pub fn Doubts.of(rows: [Row]) -> Doubts {
  claim every quote: Quote { result.covers(quote) == is_in_doubt(quote, rows) }

  var doubts = Doubts { by_ticker: Map() }
  for at, row in rows {
    invariant every ticker: Ticker {
      every day: Day {
        doubts.has(ticker, day) == any done in 0..at { casts_doubt(rows[done], ticker, day) }
      }
    }

    subject = row.subject() else continue
    if row is :unreadable(_) { doubts.add(subject.ticker(), subject.day) }
    if may_be_correction(row) { doubts.add_candidates(subject) }
  }

  doubts
}

fn may_be_correction(row: Row) -> Bool {
  :quote(quote) = row else return true
  quote.issued is not none
}

fn Doubts.add(edit self, ticker: Ticker, day: Day) {
  @by_ticker.get_or_insert(ticker, Set()).add(day)
}

fn Doubts.add_candidates(edit self, subject: Subject) {
  claim every ticker: Ticker {
    every day: Day {
      @has(ticker, day)
        == ((old self).has(ticker, day) or (day == subject.day and subject.has_candidate(ticker)))
    }
  }

  :ambiguous(listed) = subject.matched else return
  for at, candidate in listed.value {
    invariant every ticker: Ticker {
      every day: Day {
        @has(ticker, day)
          == ((old self).has(ticker, day)
            or (day == subject.day and any done in 0..at { listed.value[done].value == ticker }))
      }
    }

    @add(candidate.value, subject.day)
  }
}

fn Doubts.has(self, ticker: Ticker, day: Day) -> Bool {
  @by_ticker.get(ticker) is some(doubted) and doubted.has(day)
}

pub fn Doubts.covers(self, quote: Quote) -> Bool { @has(quote.ticker(), quote.day()) }
