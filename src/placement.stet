// Decides where each price row goes: into an instrument's history, or aside with a reason.
import ./corrections { Standing }
import ./fractions { Fraction }
import ./prices { Flaw, Quote, Row }
import ./rivals
import ./symbols { InstrumentId, SymbolTable }

pub type Reason = unreadable(Flaw) | not_current(Standing) | cancellation | bad_price | unlisted

pub fn Reason.word(self) -> Text {
  match self {
    :unreadable(flaw) => flaw.name
    :not_current(standing) => standing.name
    :cancellation => "cancellation"
    :bad_price => "bad_price"
    :unlisted => "unlisted"
  }
}

pub data Assigned { quote: Quote, instrument: InstrumentId }
pub data SetAside { row: Row, reason: Reason }

// `assigned` is in order of instrument and then day, and `set_aside` in the order of the input.
pub data Placement { assigned: List<Assigned>, set_aside: List<SetAside> }

spec fn times_placed(row: Row, assigned: [Assigned], set_aside: [SetAside]) -> Int {
  assigned.count(each => row is :quote(quote) and each.quote == quote)
    + set_aside.count(each => each.row == row)
}

spec fn is_with_holder(price: Assigned, symbols: SymbolTable) -> Bool {
  symbols.holder(price.quote.ticker.value, price.quote.day) == price.instrument
}

// That a quote has a rival, and isn't current, is only tested.
spec fn is_justified(entry: SetAside, symbols: SymbolTable) -> Bool {
  :quote(quote) = entry.row else return entry.reason is :unreadable(_)
  match entry.reason {
    :unreadable(_) => false
    :not_current(standing) => standing is not :current
    :cancellation => quote.close.trim() == "cancel"
    :bad_price => not fractions.is_positive_decimal(quote.close.trim())
    :unlisted => symbols.holder(quote.ticker.value, quote.day) is none
  }
}

pub fn place(take rows: List<Row>, symbols: SymbolTable) -> Placement {
  // Every row is assigned once or set aside, unchanged, and no row is made up.
  claim every row: Row {
    times_placed(row, result.assigned, result.set_aside) == (old rows).count(each => each == row)
  }

  // A price only goes to the instrument that had its symbol on its day.
  claim every price in result.assigned { is_with_holder(price, symbols) }

  // A good price isn't set aside on a false pretext.
  claim every entry in result.set_aside { is_justified(entry, symbols) }

  standings = rivals.standings_of(rows)
  var assigned = List<Assigned>(), set_aside = List<SetAside>()
  for at, row in take rows {
    invariant every one: Row {
      times_placed(one, assigned, set_aside) == (old rows)[..at].count(each => each == one)
    }

    match take row {
      :quote(quote) => match fate(quote, standings[at], symbols) {
        :assign(instrument) => assigned.push(Assigned { quote, instrument })
        :set_aside(reason) => set_aside.push(SetAside { row: :quote(quote), reason })
      }
      :unreadable(line) => {
        reason: Reason = :unreadable(line.flaw)
        set_aside.push(SetAside { row: :unreadable(line), reason })
      }
    }
  }

  assigned.sort_by(price => (Int(price.instrument), price.quote.day))
  Placement { assigned, set_aside }
}

type Fate = assign(InstrumentId) | set_aside(Reason)

fn fate(quote: Quote, standing: Standing, symbols: SymbolTable) -> Fate {
  if standing is not :current { return :set_aside(:not_current(standing)) }
  close = quote.close.trim()
  if close == corrections.cancel { return :set_aside(:cancellation) }
  if not fractions.is_positive_decimal(close) { return :set_aside(:bad_price) }
  instrument = symbols.holder(quote.ticker.value, quote.day) else return :set_aside(:unlisted)
  :assign(instrument)
}

pub fn Assigned.close(self) -> Fraction {
  claim result.is_decimal(@quote.close.trim())

  fractions.parse_decimal(@quote.close.trim()) else panic("a bad price is set aside")
}
