// Finds the listed symbol that a vendor's spelling stands for.
part proofs/matching

import ./corrections
import ./days { Day }
import ./prices { Quote, Row, subject_of, with_subject }
import ./subjects { Match, Subject }
import ./symbols { InstrumentId, SymbolTable, Ticker }

spec fn is_separator(byte: u8) -> Bool { byte is '.' | '-' | '/' | ' ' }

spec fn is_capital_of(capital: u8, small: u8) -> Bool {
  small is 'a'..='z' and capital == small - 32
}

spec fn are_alike(one: Ticker, other: Ticker) -> Bool {
  one.market == other.market
    and one.symbol.size == other.symbol.size
    and every at in 0..one.symbol.size {
      (a, b) = (one.symbol[at], other.symbol[at])
      a == b or is_capital_of(a, b) or is_capital_of(b, a) or (is_separator(a) and is_separator(b))
    }
}

spec fn is_listed_alike(ticker: Ticker, written: Ticker, day: Day, symbols: SymbolTable) -> Bool {
  symbols.holder(ticker, day) is not none and are_alike(ticker, written)
}

// Says that of the tickers that are listed on that day, this one alone is alike to what was
// written.
spec fn is_only_match(ticker: Ticker, written: Ticker, day: Day, symbols: SymbolTable) -> Bool {
  is_listed_alike(ticker, written, day, symbols) and every other: Ticker {
    if is_listed_alike(other, written, day, symbols) { other == ticker }
  }
}

// Says that the notices ever give that very spelling to an instrument that has no alike symbol on
// that day.
spec fn is_reserved(written: Ticker, day: Day, symbols: SymbolTable) -> Bool {
  any span in symbols.spans(written) {
    every ticker: Ticker {
      if are_alike(ticker, written) { symbols.holder(ticker, day) != span.instrument }
    }
  }
}

// A row counts for its only match, unless it has none or its own spelling is reserved. Then it
// counts for the ticker that was written.
pub spec fn counts_for(ticker: Ticker, written: Ticker, day: Day, symbols: SymbolTable) -> Bool {
  opaque

  if is_reserved(written, day, symbols) { return ticker == written }
  is_only_match(ticker, written, day, symbols)
    or (ticker == written
      and every other: Ticker { not is_only_match(other, written, day, symbols) })
}

// Says that the spelling is alike to several listed tickers, is none of them, and isn't reserved.
spec fn is_ambiguous(written: Ticker, day: Day, symbols: SymbolTable) -> Bool {
  symbols.holder(written, day) is none
    and not is_reserved(written, day, symbols)
    and any one: Ticker {
      any other: Ticker {
        one != other
          and is_listed_alike(one, written, day, symbols)
          and is_listed_alike(other, written, day, symbols)
      }
    }
}

// Only an ambiguous row has candidates, and they're all the listed tickers that it's alike to.
pub spec fn has_right_candidates(subject: Subject, symbols: SymbolTable) -> Bool {
  opaque

  (written, day) = (subject.written.value, subject.day)
  :ambiguous(listed) = subject.matched else return not is_ambiguous(written, day, symbols)
  is_ambiguous(written, day, symbols) and are_listed_alike(listed.value, written, day, symbols)
}

pub spec fn is_resolved(subject: Subject, symbols: SymbolTable) -> Bool {
  counts_for(subject.ticker(), subject.written.value, subject.day, symbols)
    and has_right_candidates(subject, symbols)
}

// Says that no instrument but this one could have been meant: it had the very symbol that was
// written, or else it had an alike one and no other instrument did.
pub spec fn can_only_mean(quote: Quote, instrument: InstrumentId, symbols: SymbolTable) -> Bool {
  written = quote.subject.written.value
  if symbols.holder(written, quote.day()) is some(holder) { return holder == instrument }
  are_alike(quote.ticker(), written) and every ticker: Ticker {
    if are_alike(ticker, written) and symbols.holder(ticker, quote.day()) is some(holder) {
      holder == instrument
    }
  }
}

// Says that if the quote is in some company's own spelling, it counts for no company that never had
// that spelling.
pub spec fn stays_with_owners(quote: Quote, symbols: SymbolTable) -> Bool {
  owners = symbols.spans(quote.subject.written.value)
  if symbols.holder(quote.ticker(), quote.day()) is some(holder) {
    owners.is_empty() or any span in owners { span.instrument == holder }
  }
}

// Says that the quote could have been meant for that ticker, since it's alike to it and its own
// spelling is neither listed nor reserved.
spec fn could_be_for(quote: Quote, ticker: Ticker, symbols: SymbolTable) -> Bool {
  written = quote.subject.written.value
  are_alike(ticker, written)
    and symbols.holder(written, quote.day()) is none
    and not is_reserved(written, quote.day(), symbols)
}

// Says that the row was issued after the price, and could have been meant for it.
pub spec fn may_correct(row: Row, price: Quote, symbols: SymbolTable) -> Bool {
  row is :quote(quote)
    and quote.day() == price.day()
    and corrections.is_later(quote.issued, price.issued)
    and could_be_for(quote, price.ticker(), symbols)
}

// Says that the row is as it was, but for what its symbol is matched to.
spec fn is_matched(row: Row, before: Row, symbols: SymbolTable) -> Bool {
  was = subject_of(before) else return row == before
  subject_of(row) is some(subject)
    and row == with_subject(before, Subject { ..was, matched: subject.matched })
    and is_resolved(subject, symbols)
}

// Makes each row count for the listed ticker that it's alike to. This comes before rows are
// compared, so that they can repeat, correct or cast doubt on each other however they're spelled.
pub fn match_all(edit rows: [Row], symbols: SymbolTable) {
  claim every at, row in rows { is_matched(row, (old rows)[at], symbols) }

  spellings = Spellings.of(symbols)
  for edit row in rows {
    if edit row.subject() is some(subject) {
      subject.matched = spellings.resolve(subject.written, subject.day)
    }
  }
}

// What tickers that are alike have in common. The spaces around a symbol were dropped when it was
// read.
type Key = (Text, List<u8>)

fn key_of(ticker: Ticker) -> Key {
  folded = ticker.symbol.bytes.map(byte => {
    if byte is '-' | '/' | ' ' { '.' } else { byte.upper_ascii() }
  })

  (ticker.market, folded)
}

// The tickers of a lookup table, with those that are alike kept together.
type Spellings { symbols: read SymbolTable, by_key: Map<Key, List<Frozen<Ticker>>> }
  claim are_under_their_keys(@by_key)
  claim every ticker: Ticker {
    @symbols.spans(ticker).is_empty() or is_indexed(ticker, @by_key)
  }

spec fn are_under_their_keys(by_key: Map<Key, List<Frozen<Ticker>>>) -> Bool {
  every key, alike in by_key {
    every ticker in alike { key_of(ticker.value) == key }
  }
}

spec fn is_indexed(ticker: Ticker, by_key: Map<Key, List<Frozen<Ticker>>>) -> Bool {
  by_key.get(key_of(ticker)) is some(alike) and any each in alike { each.value == ticker }
}

fn Spellings.of(symbols: SymbolTable) -> Spellings {
  claim identical(result.symbols, symbols)

  var by_key = Map<Key, List<Frozen<Ticker>>>()
  tickers = symbols.tickers()
  for at, ticker in tickers {
    invariant are_under_their_keys(by_key)
    invariant every done in tickers[..at] { is_indexed(done, by_key) }

    by_key.get_or_insert(key_of(ticker), []).push(Frozen.of(ticker))
  }

  Spellings { symbols, by_key }
}

// Two companies may have symbols that are alike, and a guess could give one the other's price. So a
// row keeps its own ticker if that's listed or reserved, or if it's alike to several that are
// listed.
fn Spellings.resolve(self, written: Frozen<Ticker>, day: Day) -> Match {
  claim is_resolved(Subject { day, written, matched: result }, @symbols)

  if @is_listed(written, day) { return :as_written }
  listed = @listed_alike(written.value, day)
  if listed.is_empty() or @has_absent_owner(written.value, day, listed) { return :as_written }
  if listed.any(other => other != listed[0]) { return :ambiguous(Frozen.of(listed)) }
  :alike(listed[0])
}

spec fn are_listed_alike(
  tickers: [Frozen<Ticker>],
  written: Ticker,
  day: Day,
  symbols: SymbolTable,
) -> Bool {
  every ticker: Ticker {
    (any each in tickers { each.value == ticker }) == is_listed_alike(ticker, written, day, symbols)
  }
}

fn Spellings.listed_alike(self, written: Ticker, day: Day) -> List<Frozen<Ticker>> {
  claim are_listed_alike(result, written, day, @symbols)

  prove every ticker: Ticker {
    (key_of(ticker) == key_of(written)) == are_alike(ticker, written)
  }

  alike = @by_key.get(key_of(written)) else return []
  alike.filter(ticker => @is_listed(ticker, day))
}

fn Spellings.has_absent_owner(self, written: Ticker, day: Day, listed: [Frozen<Ticker>]) -> Bool {
  proved require are_listed_alike(listed, written, day, @symbols)
  claim result == is_reserved(written, day, @symbols)

  owners = @symbols.spans(written)
  if owners.is_empty() { return false }
  holders = listed.map(ticker => @symbols.holder(ticker.value, day))
  owners.any(span => not holders.has(span.instrument))
}

fn Spellings.is_listed(self, ticker: Frozen<Ticker>, day: Day) -> Bool {
  @symbols.holder(ticker.value, day) is not none
}
