// The dated symbol assignments: which instrument each symbol stood for, and when.
import ./days { Day }

// A symbol on one market. The same letters on another market are unrelated.
pub data Ticker { market: Text, symbol: Text }

Ticker is Shown {
  fn text(self) -> Text { "{@market}:{@symbol}" }
}

// An instrument's position in the register. Files use its permanent name instead.
pub type InstrumentId = distinct Int

// A period in which one instrument had a ticker. `end` is the first day without it.
pub data Span { instrument: InstrumentId, start: Day, end: Day? = none }

pub fn Span.covers(self, day: Int) -> Bool {
  @start <= day and if @end is some(end) { day < end } else { true }
}

spec fn ends_by(span: Span, day: Int) -> Bool { span.end is some(end) and end <= day }

// The holders of one ticker, from the earliest to the latest.
type Timeline { spans: List<Span> = [] }
  claim every span in @spans { span.covers(span.start) }
  claim every later in 0..@spans.size {
    every earlier in 0..later { ends_by(@spans[earlier], @spans[later].start) }
  }

pub type SymbolTable { timelines: Map<Ticker, Timeline> }

pub fn SymbolTable.new() -> SymbolTable { SymbolTable { timelines: Map() } }

pub fn SymbolTable.tickers(self) -> List<Ticker> {
  claim every ticker: Ticker { @spans(ticker).is_empty() or result.has(ticker) }

  @timelines.keys().sorted_by(ticker => (ticker.market[..], ticker.symbol[..]))
}

pub fn SymbolTable.spans(self, ticker: Ticker) -> [Span] {
  // A symbol identifies at most one instrument per market on any day.
  claim every day: Int {
    every i, one in result {
      every j, other in result {
        if one.covers(day) and other.covers(day) { i == j }
      }
    }
  }

  if @timelines.get(ticker) is some(timeline) { timeline.spans } else { [] }
}

// Returns the instrument that had the ticker on that day.
pub fn SymbolTable.holder(self, ticker: Ticker, day: Int) -> InstrumentId? {
  claim every span in @spans(ticker) {
    if span.covers(day) { result == span.instrument }
  }

  claim if result is not none {
    any span in @spans(ticker) { span.covers(day) }
  }

  @spans(ticker).last_where(span => span.covers(day))?.instrument
}

// Says that no instrument has two tickers on one day.
pub spec fn SymbolTable.has_one_ticker_each(self) -> Bool {
  every day: Int {
    every one: Ticker {
      every other: Ticker {
        if @holder(one, day) is some(instrument) and @holder(other, day) == instrument {
          one == other
        }
      }
    }
  }
}

// Says that from that day on the ticker has passed from one holder to another, and that nothing
// else has changed.
pub spec fn SymbolTable.passes(
  self,
  before: SymbolTable,
  ticker: Ticker,
  day: Int,
  from: InstrumentId?,
  to: InstrumentId?,
) -> Bool {
  every other: Ticker {
    every when: Int {
      if other == ticker and when >= day {
        before.holder(other, when) == from and @holder(other, when) == to
      } else {
        @holder(other, when) == before.holder(other, when)
      }
    }
  }
}

// Gives the ticker to an instrument from that day on. Returns false, and changes nothing, unless
// every earlier holder has given it up by then.
pub fn SymbolTable.assign(edit self, ticker: Ticker, day: Day, instrument: InstrumentId) -> Bool {
  claim result == every span in (old self).spans(ticker) { ends_by(span, day) }
  claim @spans(ticker)
    == if result {
      (old self).spans(ticker) + [Span { instrument, start: day }]
    } else {
      (old self).spans(ticker)
    }

  claim every other: Ticker { other == ticker or @spans(other) == (old self).spans(other) }
  claim if result { @passes(old self, ticker, day, none, instrument) }

  @timelines.get_or_insert(ticker, Timeline {}).assign(day, instrument)
}

fn Timeline.assign(edit self, day: Day, instrument: InstrumentId) -> Bool {
  if @spans.last() is some(latest) {
    end = latest.end else return false
    if end > day { return false }
  }

  @spans.push(Span { instrument, start: day })
  true
}

// Takes the ticker away from that day on, and returns the instrument that had it the day before.
// Returns none, and changes nothing, if nobody had it then or it has been taken away already.
pub fn SymbolTable.release(edit self, ticker: Ticker, day: Day) -> InstrumentId? {
  claim if result is not none { result == (old self).holder(ticker, day - 1) }
  claim every when: Int {
    is_released = result is not none and when >= day
    @holder(ticker, when) == if is_released { none } else { (old self).holder(ticker, when) }
  }

  claim every other: Ticker { other == ticker or @spans(other) == (old self).spans(other) }
  claim if result is not none { @passes(old self, ticker, day, result, none) }

  edit timeline = @timelines.get(ticker) else return none
  timeline.release(day)
}

fn Timeline.release(edit self, day: Day) -> InstrumentId? {
  latest = try @spans.last()
  if latest.end is not none or latest.start >= day { return none }
  @spans[@spans.size - 1].end = day
  latest.instrument
}
