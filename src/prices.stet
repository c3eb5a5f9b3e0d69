// Reads the price files. Every line after the header that isn't empty becomes one Row.
import ./csv_lines { Line }
import ./days { Day }
import ./input { Header, Source, refused }
import ./second_headers
import ./subjects { Subject }
import ./symbols { Ticker }

// The columns that make a whole bar with the close.
pub type Column = open | high | low | volume

// A cell for each Column, in that order, just as it was written.
pub type Cells = [Text?; 4]

// `close` is the cell just as it was written, and may not be a number at all. Only a correction has
// `issued`.
pub data Quote {
  source: Source,
  position: Size,  // This is how many rows were read before it, from any file.
  subject: Subject,
  close: Text,
  issued: Day?,
  bar: Frozen<Cells>?,  // This is behind a pointer, so that it costs little if bars aren't read.
}

pub fn Quote.ticker(self) -> read Ticker { @subject.ticker() }
pub fn Quote.day(self) -> Day { @subject.day }

// Returns none if the quote's file has no such column, or if bars weren't read.
pub fn Quote.cell(self, column: Column) -> Str? {
  cells = try @bar
  try cells.value[Int(column)]
}

// A line that doesn't say which ticker and day it's for, or when it was issued.
pub data Unreadable { source: Source, flaw: Flaw, text: Text }

// With `bad_issued` it's still known which price the line is a version of.
pub type Flaw = bad_csv | no_symbol | bad_date | bad_issued(Subject)

pub fn Flaw.word(self) -> Text {
  match self {
    :bad_csv => "bad_csv"
    :no_symbol => "no_symbol"
    :bad_date => "bad_date"
    :bad_issued(_) => "bad_issued"
  }
}

pub type Row = quote(Quote) | unreadable(Unreadable)

pub fn Row.source(self) -> read Source {
  match self {
    :quote(quote) => quote.source
    :unreadable(line) => line.source
  }
}

// Returns none if the row doesn't say which price it's for.
pub fn Row.subject(self) -> edit Subject? {
  if edit self is :quote(quote) { return quote.subject }
  if edit self is :unreadable(line) and edit line.flaw is :bad_issued(subject) { return subject }
  none
}

// Claims use this and not `Row.subject`, so that they don't share a slip in that with the code.
pub spec fn subject_of(row: Row) -> Subject? {
  if row is :quote(quote) { return quote.subject }
  :unreadable(line) = row else return none
  :bad_issued(subject) = line.flaw else return none
  subject
}

// The row as it would be with that subject in place of its own.
pub spec fn with_subject(row: Row, subject: Subject) -> Row {
  match row {
    :quote(quote) => :quote(Quote { ..quote, subject })
    :unreadable(line) => :unreadable(Unreadable { ..line, flaw: :bad_issued(subject) })
  }
}

const required_columns: List<Text> = ["date", "market", "symbol", "close"]
const optional_columns: List<Text> = ["issued"]
const bar_columns: List<Text> = Column.all.map(column => copy column.name)

pub spec fn are_as_written(rows: [Row]) -> Bool {
  every row in rows {
    if subject_of(row) is some(subject) { subject.is_as_written() }
  }
}

pub spec fn are_numbered(rows: [Row]) -> Bool {
  every at, row in rows {
    if row is :quote(quote) { quote.position == at }
  }
}

// Adds a file's rows to `rows`. It only fails if the header is wrong, or a later one differs.
pub fn read_rows(name: Str, contents: [u8], edit rows: List<Row>, with_bars: Bool = false) {
  claim if are_as_written(old rows) { are_as_written(rows) }
  claim if are_numbered(old rows) { are_numbered(rows) }

  file = Frozen.of(copy name)
  var found: Layout? = none, tickers = Map<Ticker, Frozen<Ticker>>()
  csv_lines.for_each(file, contents, line => {
    if found is some(layout) {
      second_headers.refuse_other(line, layout.header, required_columns)
      rows.push(read_row(layout, line, rows.size, edit tickers) catch Flaw(flaw) {
        :unreadable(Unreadable { source: line.source, flaw, text: line.text.utf8_lossy() })
      })
    } else {
      found = read_header(line, with_bars)
    }
  })

  if found is none {
    fail refused(Source { file, line: 1 }, "the file has no header")
  }
}

// A file's header, and where it puts each column. Finding those once saves a search in every row.
type Layout {
  header: Header,
  date: Size,
  market: Size,
  symbol: Size,
  close: Size,
  issued: Size?,
  bar: List<Size?>?,  // This has a position for each Column, if bars are read.
}

fn read_header(line: Line, with_bars: Bool) -> Layout {
  optional = if with_bars { optional_columns + bar_columns } else { optional_columns }
  header = match line.contents {
    :cells(names) => Header.read(names, required_columns, optional, line.source)
    :invalid(kind) => fail refused(line.source, "{kind.message()}")
  }

  Layout {
    date: required_position(header, "date"),
    market: required_position(header, "market"),
    symbol: required_position(header, "symbol"),
    close: required_position(header, "close"),
    issued: header.position("issued"),
    bar: if with_bars { bar_columns.map(name => header.position(name)) } else { none },
    header,
  }
}

fn required_position(header: Header, name: Str) -> Size {
  header.position(name) else panic("a header that lacks a required column is refused")
}

fn read_row(
  layout: Layout,
  line: Line,
  position: Size,
  edit tickers: Map<Ticker, Frozen<Ticker>>,
) -> Row {
  :cells(cells) = line.contents else fail Flaw.bad_csv
  if cells.size != layout.header.names.size { fail Flaw.bad_csv }
  day = days.parse(cells[layout.date].trim()) else fail Flaw.bad_date
  market = cells[layout.market].trim()
  symbol = cells[layout.symbol].trim()
  if market.is_empty() or symbol.is_empty() { fail Flaw.no_symbol }

  key = Ticker { market, symbol }
  subject = Subject { day, written: tickers.get_or_insert_by(key, () => Frozen.of(key)) }

  issued_cell = if layout.issued is some(at) { cells[at].trim() } else { "" }
  issued = days.parse(issued_cell)
  if issued is none and not issued_cell.is_empty() { fail Flaw.bad_issued(subject) }

  bar = layout.bar.map(columns => Frozen.of(read_bar(columns, cells)))
  :quote(Quote { source: line.source, position, subject, close: cells[layout.close], issued, bar })
}

fn read_bar(columns: [Size?], cells: [Text]) -> Cells {
  var bar: Cells = [none, none, none, none]
  for column, found in columns {
    if found is some(at) { bar[column] = cells[at] }
  }

  bar
}
