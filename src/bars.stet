// Settles the open, high, low and volume of each assigned price, and lists the cells at fault.
import ./choices { Choice }
import ./days { Day }
import ./fractions { Fraction }
import ./input { Source }
import ./placement { Assigned, Placement }
import ./prices { Cells, Column, Quote }
import ./symbols { InstrumentId }
import ./versions { Versions }

pub type Fault = bad_value | disputed | out_of_range

pub data Problem {
  instrument: InstrumentId,
  day: Day,
  column: Column,
  fault: Fault,
  cell: Text,
  source: Source,
}

// The values that are used, as they were written.
pub type Bar { cells: Frozen<Cells> }

pub fn Bar.cell(self, column: Column) -> Str? { try @cells.value[Int(column)] }

pub fn Bar.is_whole(self) -> Bool { Column.all.all(column => @cell(column) is not none) }

// `by_price` has a bar for each assigned price, and both lists are in the order of those.
pub data Bars { by_price: List<Bar>, problems: List<Problem> }

pub fn settle_all(placed: Placement) -> Bars {
  index = Versions.of(placed.set_aside)
  var by_price = List<Bar>(), problems = List<Problem>()
  for price in placed.assigned {
    by_price.push(settle(price, index.for_price(price), edit problems))
  }

  Bars { by_price, problems }
}

fn settle(price: Assigned, quotes: [Quote], edit problems: List<Problem>) -> Bar {
  open = choices.choose(quotes, :open)
  high = choices.choose(quotes, :high)
  low = choices.choose(quotes, :low)
  volume = choices.choose(quotes, :volume)
  in_range = is_in_range(price_in(open), price_in(high), price_in(low), price.close())

  cells: Cells = [
    use(price, open, in_range, edit problems),
    use(price, high, in_range, edit problems),
    use(price, low, in_range, edit problems),
    use(price, volume, true, edit problems),
  ]

  // Most bars are just their own row's cells, and sharing those saves a copy of nearly every row.
  Bar {
    cells: if price.quote.bar is some(own) and own.value == cells { own } else { Frozen.of(cells) },
  }
}

fn price_in(choice: Choice) -> read Fraction? {
  cell = try choice.cell()
  :value(:positive(number)) = cell.reading else panic("a price of zero is never chosen")
  number
}

fn is_in_range(
  open: read Fraction?,
  high: read Fraction?,
  low: read Fraction?,
  close: Fraction,
) -> Bool {
  is_at_most(low, open)
    and is_at_most(low, close)
    and is_at_most(low, high)
    and is_at_most(open, high)
    and is_at_most(close, high)
}

// A price that's missing breaks no rule.
fn is_at_most(one: read Fraction?, other: read Fraction?) -> Bool {
  if one is some(lower) and other is some(upper) { lower.compare(upper) <= 0 } else { true }
}

// Returns the column's value, if it has one to use, and adds its problems.
fn use(price: Assigned, choice: Choice, in_range: Bool, edit problems: List<Problem>) -> Text? {
  for at, cell in choice.deciding {
    fault: Fault = match cell.reading {
      :bad => :bad_value
      :value(_) if choice.chosen is none => :disputed
      :value(_) if choice.chosen == at and not in_range => :out_of_range
      :value(_) | :blank => continue
    }

    problems.push(Problem {
      instrument: price.instrument,
      day: price.quote.day,
      column: choice.column,
      fault,
      cell: cell.text,
      source: cell.source,
    })
  }

  if in_range { choice.cell()?.text } else { none }
}
