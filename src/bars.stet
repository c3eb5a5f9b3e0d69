// Settles the open, high, low and volume of each assigned price, and lists the cells at fault.
import ./choices { Choice, is_agreed }
import ./days { Day }
import ./fractions { Fraction }
import ./input { Source }
import ./placement { Assigned, Placement }
import ./prices { Cells, Column, Quote }
import ./symbols { InstrumentId }
import ./quote_index { QuoteIndex }

pub type Fault = bad_value | disputed | out_of_range

// A cell that's left out of a bar. It's listed in the results, and the run goes on.
pub data Problem {
  instrument: InstrumentId,
  day: Day,
  column: Column,
  fault: Fault,
  cell: Text,
  source: Source,
}

// The values that are used, as they were written.
pub type Bar { cells: Frozen<Cells> }

pub fn Bar.cell(self, column: Column) -> Str? { try @cells.value[Int(column)] }

pub fn Bar.is_whole(self) -> Bool { Column.all.all(column => @cell(column) is not none) }

// `by_price` has a bar for each assigned price, and both lists are in the order of those.
pub data Bars { by_price: List<Bar>, problems: List<Problem> }

// Says that one price is at most the other, if both are there.
spec fn is_not_above(one: Str?, other: Str?) -> Bool {
  if one is some(lower) and other is some(upper) {
    fractions.is_at_most(lower.trim(), upper.trim())
  }
}

spec fn has_true_range(open: Str?, high: Str?, low: Str?, close: Str) -> Bool {
  is_not_above(open, high)
    and is_not_above(low, high)
    and is_not_above(close, high)
    and is_not_above(low, open)
    and is_not_above(low, close)
}

// Says that the bar's prices are in range, and none of its values was replaced, withdrawn or
// disputed.
spec fn is_sound(bar: Bar, price: Assigned, quotes: [Quote]) -> Bool {
  has_true_range(bar.cell(:open), bar.cell(:high), bar.cell(:low), price.quote.close)
    and every column: Column {
      if bar.cell(column) is some(text) { is_agreed(text, column, quotes) }
    }
}

// Says that some of the prices that the rows agree on are out of range.
spec fn is_out_of_range(price: Assigned, quotes: [Quote]) -> Bool {
  any open: Text? {
    any high: Text? {
      any low: Text? {
        (if open is some(text) { is_agreed(text, :open, quotes) })
          and (if high is some(text) { is_agreed(text, :high, quotes) })
          and (if low is some(text) { is_agreed(text, :low, quotes) })
          and not has_true_range(open, high, low, price.quote.close)
      }
    }
  }
}

// Says that a value that the rows agree on is only left out if it's a price and they're out of
// range.
spec fn is_complete(bar: Bar, price: Assigned, quotes: [Quote]) -> Bool {
  every column: Column {
    every text: Text {
      if is_agreed(text, column, quotes) and bar.cell(column) is none {
        column is not :volume and is_out_of_range(price, quotes)
      }
    }
  }
}

pub spec fn are_right(by_price: [Bar], placed: Placement) -> Bool {
  by_price.size <= placed.assigned.size and every at, bar in by_price {
    price = placed.assigned[at]
    quotes = quote_index.versions_of(price, placed.set_aside)
    is_sound(bar, price, quotes) and is_complete(bar, price, quotes)
  }
}

pub fn settle_all(placed: Placement) -> Bars {
  claim result.by_price.size == placed.assigned.size and are_right(result.by_price, placed)

  index = QuoteIndex.of(placed.set_aside)
  var by_price = List<Bar>(), problems = List<Problem>()
  for at, price in placed.assigned {
    invariant by_price.size == at and are_right(by_price, placed)

    quotes = index.for_price(price)
    bar = settle(price, quotes, edit problems)
    proof is_right_in_any_order(
      bar,
      price,
      quotes,
      quote_index.versions_of(price, placed.set_aside),
    )
    by_price.push(bar)
  }

  Bars { by_price, problems }
}

proof fn is_right_in_any_order(bar: Bar, price: Assigned, one: [Quote], other: [Quote]) {
  require is_permutation(one, other), is_sound(bar, price, one), is_complete(bar, price, one)
  claim is_sound(bar, price, other) and is_complete(bar, price, other)

  prove every column: Column {
    every text: Text {
      is_agreed(text, column, one) == is_agreed(text, column, other)
    }
  } by {
    choices.order_is_ignored(one, other, text, column)
  }
}

fn settle(price: Assigned, quotes: [Quote], edit problems: List<Problem>) -> Bar {
  claim is_sound(result, price, quotes)
  claim is_complete(result, price, quotes)

  open = choices.choose(quotes, :open)
  high = choices.choose(quotes, :high)
  low = choices.choose(quotes, :low)
  volume = choices.choose(quotes, :volume)
  in_range = is_in_range(open, high, low, price)

  cells: Cells = [
    settle_column(price, open, in_range, edit problems),
    settle_column(price, high, in_range, edit problems),
    settle_column(price, low, in_range, edit problems),
    settle_column(price, volume, true, edit problems),
  ]

  Bar.of(cells, price.quote)
}

// Most bars are just their own row's cells, and sharing those saves a copy of nearly every row.
fn Bar.of(take cells: Cells, quote: Quote) -> Bar {
  claim result.cells.value == old cells

  Bar { cells: if quote.bar is some(own) and own.value == cells { own } else { Frozen.of(cells) } }
}

// A price, and the cell that it was read from.
type Price { text: Str, number: read Fraction }
  claim @number.is_decimal(@text.trim())

fn price_in(choice: Choice) -> Price? {
  proved require choice.column is not :volume
  claim result?.text == choice.cell()?.text

  cell = try choice.cell()
  :value(:positive(number)) = cell.reading else panic("a price of zero is never chosen")
  Price { text: cell.text, number }
}

fn is_in_range(opens: Choice, highs: Choice, lows: Choice, price: Assigned) -> Bool {
  proved require opens.column is :open and highs.column is :high and lows.column is :low
  claim result
    == has_true_range(opens.cell()?.text, highs.cell()?.text, lows.cell()?.text, price.quote.close)

  (open, high, low) = (price_in(opens), price_in(highs), price_in(lows))
  number = price.close()
  close = Price { text: price.quote.close, number }
  is_at_most(low, open)
    and is_at_most(low, close)
    and is_at_most(low, high)
    and is_at_most(open, high)
    and is_at_most(close, high)
}

// A price that's missing breaks no rule.
fn is_at_most(one: Price?, other: Price?) -> Bool {
  claim result == is_not_above(one?.text, other?.text)

  (some(lower), some(upper)) = (one, other) else return true
  proof fractions.ordered_alike(lower.number, lower.text.trim(), upper.number, upper.text.trim())
  lower.number.compare(upper.number) <= 0
}

// Returns the column's value, if it has one to use, and adds its problems.
fn settle_column(
  price: Assigned,
  choice: Choice,
  in_range: Bool,
  edit problems: List<Problem>,
) -> Text? {
  claim result == if in_range { choice.cell()?.text } else { none }

  for at, cell in choice.deciding {
    fault: Fault = match cell.reading {
      :bad => :bad_value
      :value(_) if choice.chosen is none => :disputed
      :value(_) if choice.chosen == at and not in_range => :out_of_range
      :value(_) | :blank => continue
    }

    problems.push(Problem {
      instrument: price.instrument,
      day: price.quote.day(),
      column: choice.column,
      fault,
      cell: cell.text,
      source: cell.source,
    })
  }

  if in_range { choice.cell()?.text } else { none }
}
