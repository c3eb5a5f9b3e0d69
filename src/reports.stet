// Lays out the result files. Each function passes the bytes of one file to `add`, a row at a time.
import csv
import ./bars { Bar, Bars, Problem }
import ./days
import ./gaps { Gap, Stretch }
import ./jumps { Jump }
import ./placement { Assigned, SetAside }
import ./prices { Column, Row }
import ./register { Register }
import ./series { Series }

fn line(cells: [Text]) -> Text {
  var text = ""
  csv.add_exact_row(edit text, cells, ',', line_ending: :lf)
  text
}

// The lookup table.
pub fn write_symbols<E>(register: Register, add: fn([u8]) fails E) {
  add("market,symbol,first_day,last_day,instrument\n")
  for ticker in register.symbols.tickers() {
    for span in register.symbols.spans(ticker) {
      last_day = if span.end is some(end) { days.show(end - 1) } else { "" }
      name = register.instrument(span.instrument).name
      add(line([ticker.market, ticker.symbol, days.show(span.start), last_day, name]))
    }
  }
}

pub fn write_instruments<E>(register: Register, add: fn([u8]) fails E) {
  add("instrument,market,symbol,first_day,last_day,status,successor,ratio\n")
  for instrument in register.instruments {
    (last_day, status): (Text, Text) = match instrument.status {
      :trading => ("", "trading")
      :delisted(end) => (days.show(end - 1), "delisted")
      :merged(end) => (days.show(end - 1), "merged")
    }

    add(line([
      instrument.name,
      instrument.ticker.market,
      instrument.ticker.symbol,
      days.show(instrument.listed),
      last_day,
      status,
      instrument.successor.map(next => register.instrument(next.instrument).name) else "",
      instrument.successor?.ratio.map(ratio => ratio.to_ratio()) else "",
    ]))
  }
}

// The factor is exact, and the adjusted values are rounded to `places`.
pub fn write_history<E>(
  register: Register,
  assigned: [Assigned],
  settled: Bars?,
  places: Size,
  add: fn([u8]) fails E,
) {
  proved require placement.is_in_order(assigned)

  add("instrument,date,market,symbol,close,factor_num,factor_den,adjusted_close,file,line")
  if settled is not none {
    add(",open,high,low,volume,adjusted_open,adjusted_high,adjusted_low,adjusted_volume")
  }

  add("\n")
  var written = 0
  series.for_each(register, assigned, history => {
    for price in history.prices {
      quote = price.quote
      factor = history.factor(price)
      var cells: List<Text> = [
        register.instrument(price.instrument).name,
        days.show(quote.day()),
        quote.ticker().market,
        quote.ticker().symbol,
        quote.close,
        factor.numerator.decimal(),
        factor.denominator.decimal(),
        history.adjusted_close(price).to_decimal(places),
        quote.source.file.value,
        "{quote.source.line}",
      ]
      if settled is some(found) {
        cells.append(bar_cells(history, price, found.by_price[written], places))
      }

      add(line(cells))
      written += 1
    }
  })
}

fn bar_cells(history: Series, price: Assigned, bar: Bar, places: Size) -> List<Text> {
  raw: List<Text> = Column.all.map(column => bar.cell(column) else "")
  raw + Column.all.map(column => {
    cell = bar.cell(column) else return ""
    match column {
      :open | :high | :low => history.adjusted_price(price, cell).to_decimal(places)
      :volume => history.adjusted_volume(price, cell).to_decimal(places)
    }
  })
}

pub fn write_bar_problems<E>(register: Register, problems: [Problem], add: fn([u8]) fails E) {
  add("instrument,date,column,problem,cell,file,line\n")
  for problem in problems {
    add(line([
      register.instrument(problem.instrument).name,
      days.show(problem.day),
      problem.column.name,
      problem.fault.name,
      problem.cell,
      problem.source.file.value,
      "{problem.source.line}",
    ]))
  }
}

// An unreadable line is given whole, as `text`, even if its symbol and day could be read.
pub fn write_set_aside<E>(set_aside: [SetAside], with_bars: Bool, add: fn([u8]) fails E) {
  add("file,line,reason,date,market,symbol,close,text")
  add(if with_bars { ",open,high,low,volume\n" } else { "\n" })
  for entry in set_aside {
    source = entry.row.source()
    contents: List<Text> = match entry.row {
      :quote(quote) => [
        days.show(quote.day()),
        quote.subject.written.market,
        quote.subject.written.symbol,
        quote.close,
        "",
      ]
      :unreadable(unreadable) => ["", "", "", "", unreadable.text]
    }

    origin: List<Text> = [source.file.value, "{source.line}", entry.reason_word()]
    var cells = origin + contents
    if with_bars { cells.append(own_bar_cells(entry.row)) }
    add(line(cells))
  }
}

fn own_bar_cells(row: Row) -> List<Text> {
  Column.all.map(column => if row is :quote(quote) { quote.cell(column) else "" } else { "" })
}

// A gap in a whole market has no symbol or instrument.
pub fn write_gaps<E>(register: Register, gaps: [Gap], add: fn([u8]) fails E) {
  add("market,symbol,instrument,first_day,last_day,days_missing\n")
  for gap in gaps {
    add(match gap {
      :of_market(market, stretch) => gap_line(market, "", "", stretch)
      :of_instrument(id, ticker, stretch) =>
        gap_line(ticker.market, ticker.symbol, register.instrument(id).name, stretch)
    })
  }
}

fn gap_line(market: Str, symbol: Str, instrument: Str, stretch: Stretch) -> Text {
  line([
    market,
    symbol,
    instrument,
    days.show(stretch.first),
    days.show(stretch.last),
    "{stretch.count}",
  ])
}

pub fn write_jumps<E>(register: Register, jumps: [Jump], add: fn([u8]) fails E) {
  add("instrument,from_date,from_symbol,from_close,to_date,to_symbol,to_close,adjusted_ratio\n")
  for jump in jumps {
    var cells: List<Text> = [register.instrument(jump.after.instrument).name]
    for quote in [jump.before.quote, jump.after.quote] {
      cells.append([days.show(quote.day()), quote.ticker().symbol, quote.close])
    }

    cells.push(jump.ratio.to_decimal(6))
    add(line(cells))
  }
}
