// Finds the listed symbol that a vendor's spelling stands for.
import ./days { Day }
import ./prices { Row }
import ./symbols { SymbolTable, Ticker }

// Makes each row count for the listed ticker that it's alike to. This comes before rows are
// compared, so that they can repeat, correct or cast doubt on each other however they're spelled.
pub fn match_all(edit rows: [Row], symbols: SymbolTable) {
  spellings = Spellings.of(symbols)
  for edit row in rows {
    if edit row is :quote(quote) {
      quote.ticker = spellings.resolve(quote.written, quote.day)
    } else if edit row is :unreadable(line) and line.flaw is :bad_issued(written, day) {
      line.flaw = :bad_issued(spellings.resolve(written, day), day)
    }
  }
}

// What tickers that are alike have in common. The spaces around a symbol were dropped when it was
// read.
type Key = (Text, List<u8>)

fn key_of(ticker: Ticker) -> Key {
  folded = ticker.symbol.bytes.map(byte => {
    if byte is '-' | '/' | ' ' { '.' } else { byte.upper_ascii() }
  })

  (ticker.market, folded)
}

// The tickers of a lookup table, with those that are alike kept together.
type Spellings { symbols: read SymbolTable, by_key: Map<Key, List<Frozen<Ticker>>> }

fn Spellings.of(symbols: SymbolTable) -> Spellings {
  var by_key = Map<Key, List<Frozen<Ticker>>>()
  for ticker in symbols.tickers() {
    by_key.get_or_insert(key_of(ticker), []).push(Frozen.of(ticker))
  }

  Spellings { symbols, by_key }
}

// Returns the ticker that a row counts for. Two companies may have symbols that are alike, and a
// guess could give one the other's price. So a row keeps its own ticker if that's listed, or if
// it's alike to several that are.
fn Spellings.resolve(self, written: Frozen<Ticker>, day: Day) -> Frozen<Ticker> {
  if @is_listed(written, day) { return written }
  alike = @by_key.get(key_of(written.value)) else return written
  found = alike.first_where(ticker => @is_listed(ticker, day)) else return written
  if alike.any(other => other != found and @is_listed(other, day)) { written } else { found }
}

fn Spellings.is_listed(self, ticker: Frozen<Ticker>, day: Day) -> Bool {
  @symbols.holder(ticker.value, day) is not none
}
