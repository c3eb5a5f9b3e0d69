// Decides where each price row goes: into an instrument's history, or aside with a reason.
import ./corrections { Standing }
import ./doubts { Doubts, is_in_doubt }
import ./fractions { Fraction }
import ./prices { Quote, Row }
import ./closes { contends, is_disputed, is_passed_over, is_replaced, stands, ties }
import ./symbols { InstrumentId, SymbolTable, Ticker }

pub type Reason =
  | unreadable
  | ambiguous
  | in_doubt
  | superseded
  | duplicate
  | conflict
  | cancellation
  | bad_price
  | unlisted

pub data Assigned { quote: Quote, instrument: InstrumentId }

pub data SetAside { row: Row, reason: Reason }

// An unreadable row's reason is given as its flaw.
pub fn SetAside.reason_word(self) -> Text {
  if @row is :unreadable(line) { line.flaw.word() } else { @reason.name }
}

// `assigned` is in order of instrument and then day, and `set_aside` in the order of the input.
pub data Placement { assigned: List<Assigned>, set_aside: List<SetAside> }

spec fn times_placed(row: Row, assigned: [Assigned], set_aside: [SetAside]) -> Int {
  assigned.count(each => row is :quote(quote) and each.quote == quote)
    + set_aside.count(each => each.row == row)
}

pub spec fn is_with_holder(price: Assigned, symbols: SymbolTable) -> Bool {
  symbols.holder(price.quote.ticker(), price.quote.day()) == price.instrument
}

spec fn is_good(quote: Quote, rows: [Row], symbols: SymbolTable) -> Bool {
  not is_in_doubt(quote, rows)
    and stands(quote, rows)
    and fractions.is_number(quote.close.trim())
    and symbols.holder(quote.ticker(), quote.day()) is not none
}

spec fn is_repeated(quote: Quote, rows: [Row]) -> Bool {
  any at, row in rows {
    row == :quote(quote) and any earlier in 0..at { contends(rows[earlier], quote, rows) }
  }
}

spec fn is_justified(entry: SetAside, rows: [Row], symbols: SymbolTable) -> Bool {
  :quote(quote) = entry.row else return entry.reason is :unreadable
  if quote.subject.matched is :ambiguous(_) { return entry.reason is :ambiguous }
  if is_in_doubt(quote, rows) { return entry.reason is :in_doubt }
  if is_passed_over(quote, rows) { return entry.reason is :bad_price }
  close = quote.close.trim()
  match entry.reason {
    :unreadable | :ambiguous | :in_doubt => false
    :superseded => is_replaced(quote, rows)
    :conflict => not is_replaced(quote, rows) and is_disputed(quote, rows)
    :duplicate => stands(quote, rows) and is_repeated(quote, rows)
    :cancellation => stands(quote, rows) and close == "cancel"
    :bad_price => stands(quote, rows) and close != "cancel" and not fractions.is_number(close)
    :unlisted => stands(quote, rows) and symbols.holder(quote.ticker(), quote.day()) is none
  }
}

// In order of instrument and then day, with one price at most for an instrument on a day.
pub spec fn is_in_order(assigned: [Assigned]) -> Bool {
  every later, price in assigned {
    every at in 0..later {
      assigned[at].instrument < price.instrument
        or (assigned[at].instrument == price.instrument
          and assigned[at].quote.day() < price.quote.day())
    }
  }
}

spec fn slot_of(price: Assigned) -> (Ticker, Int) { (price.quote.ticker(), price.quote.day()) }

// Says that no ambiguous row counts for a listed symbol.
pub spec fn has_no_guess(rows: [Row], symbols: SymbolTable) -> Bool {
  every row in rows {
    if row is :quote(quote) and quote.subject.matched is :ambiguous(_) {
      symbols.holder(quote.ticker(), quote.day()) is none
    }
  }
}

pub fn place(take rows: List<Row>, symbols: SymbolTable) -> Placement {
  proved require symbols.has_one_ticker_each() and has_no_guess(rows, symbols)

  // Every row is assigned once or set aside, unchanged, and no row is made up.
  claim every row: Row {
    times_placed(row, result.assigned, result.set_aside) == (old rows).count(each => each == row)
  }

  claim every price in result.assigned { (old rows).has(:quote(price.quote)) }
  claim every entry in result.set_aside { (old rows).has(entry.row) }

  // A price only goes to the instrument that had its symbol on its day.
  claim every price in result.assigned { is_with_holder(price, symbols) }

  // A price that's in doubt, superseded, canceled or disputed is never assigned, nor is a bad one.
  claim every price in result.assigned { is_good(price.quote, old rows, symbols) }

  // Every good price is assigned, or another row that says the same is.
  claim every row in old rows {
    if row is :quote(quote) and is_good(quote, old rows, symbols) {
      any price in result.assigned { ties(row, price.quote) }
    }
  }

  // A ticker has one price at most on a day.
  claim result.assigned.all_distinct(slot_of)

  // So has an instrument, and the prices are in the order that histories, gaps and jumps rely on.
  claim is_in_order(result.assigned)

  // The reason for setting a row aside is true.
  claim every entry in result.set_aside { is_justified(entry, old rows, symbols) }

  standings = closes.standings_of(rows)
  doubted = Doubts.of(rows)
  var assigned = List<Assigned>(), set_aside = List<SetAside>()
  for at, row in take rows {
    invariant every one: Row {
      times_placed(one, assigned, set_aside) == (old rows)[..at].count(each => each == one)
    }

    invariant every price in assigned {
      is_with_holder(price, symbols) and is_good(price.quote, old rows, symbols)
    }

    invariant every price in assigned {
      any done in 0..at { (old rows)[done] == :quote(price.quote) }
    }

    invariant assigned.all_distinct(slot_of)
    invariant every done in 0..at {
      if (old rows)[done] is :quote(quote) and is_good(quote, old rows, symbols) {
        any price in assigned { ties((old rows)[done], price.quote) }
      }
    }

    proof closes.duplicate_has_original(old rows, at)
    match take row {
      :quote(quote) => match fate(quote, standings[at], doubted, symbols) {
        :assign(instrument) => assigned.push(Assigned { quote, instrument })
        :set_aside(reason) => set_aside.push(SetAside { row: :quote(quote), reason })
      }
      :unreadable(line) => set_aside.push(SetAside { row: :unreadable(line), reason: :unreadable })
    }
  }

  assigned.sort_by(price => (Int(price.instrument), price.quote.day()))
  Placement { assigned, set_aside }
}

type Fate = assign(InstrumentId) | set_aside(Reason)

fn fate(quote: Quote, standing: Standing, doubted: Doubts, symbols: SymbolTable) -> Fate {
  if quote.subject.matched is :ambiguous(_) { return :set_aside(:ambiguous) }
  if doubted.covers(quote) { return :set_aside(:in_doubt) }
  match standing {
    :superseded => return :set_aside(:superseded)
    :passed_over => return :set_aside(:bad_price)
    :conflict => return :set_aside(:conflict)
    :duplicate => return :set_aside(:duplicate)
    :current => {}
  }

  close = quote.close.trim()
  if close == corrections.cancel { return :set_aside(:cancellation) }
  if not fractions.is_positive_decimal(close) { return :set_aside(:bad_price) }
  instrument = symbols.holder(quote.ticker(), quote.day()) else return :set_aside(:unlisted)
  :assign(instrument)
}

pub fn Assigned.close(self) -> Fraction {
  claim result.is_decimal(@quote.close.trim())

  fractions.parse_decimal(@quote.close.trim()) else panic("a bad price is set aside")
}
