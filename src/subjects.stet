// Which price a row is for. spellings.stet can match a row to a ticker that's spelled another way.
import ./days { Day }
import ./symbols { Ticker }

// The rows of one ticker share its text, since there are millions of them.
pub data Subject { day: Day, written: Frozen<Ticker>, matched: Match = :as_written }

// Without --loose-symbols, every row is `as_written`.
pub type Match =
  | as_written
  | alike(listed: Frozen<Ticker>)
  | ambiguous(candidates: Frozen<List<Frozen<Ticker>>>)

// Returns the ticker that the row counts for. An ambiguous row counts for none of its candidates.
pub fn Subject.ticker(self) -> read Ticker {
  match @matched {
    :alike(listed) => listed.value
    :as_written | :ambiguous(_) => @written.value
  }
}

pub spec fn Subject.is_as_written(self) -> Bool {
  @matched is :as_written and @ticker() == @written.value
}

pub spec fn Subject.has_candidate(self, ticker: Ticker) -> Bool {
  @matched is :ambiguous(candidates) and any each in candidates.value { each.value == ticker }
}
