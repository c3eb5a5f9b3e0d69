// Reads the price files. Every line after the header that isn't empty becomes one Row.
import csv
import system
import ./days { Day }
import ./input { Header, Source, refused }
import ./symbols { Ticker }

// The columns that make a whole bar with the close.
pub type Column = open | high | low | volume

// A cell for each Column, in that order, just as it was written.
pub type Cells = [Text?; 4]

// The listed tickers that an ambiguous row could be for. Other rows have none.
pub type Candidates = Frozen<List<Frozen<Ticker>>>

pub spec fn is_candidate(ticker: Ticker, candidates: Candidates?) -> Bool {
  candidates is some(listed) and any each in listed.value { each.value == ticker }
}

// `close` is the cell just as it was written, and may not be a number at all. The quotes of one
// ticker share its text, since there are millions of them. Only a correction has `issued`.
pub data Quote {
  source: Source,
  ticker: Frozen<Ticker>,   // This is the ticker that it counts for.
  written: Frozen<Ticker>,  // This is its own spelling, which only differs with --loose-symbols.
  candidates: Candidates? = none,
  day: Day,
  close: Text,
  issued: Day?,
  bar: Frozen<Cells>?,  // This is behind a pointer, so that it costs little if bars aren't read.
}

// Returns none if the quote's file has no such column, or if bars weren't read.
pub fn Quote.cell(self, column: Column) -> Str? {
  cells = try @bar
  try cells.value[Int(column)]
}

// A line that doesn't say which ticker and day it's for, or when it was issued.
pub data Unreadable { source: Source, flaw: Flaw, text: Text }

// With `bad_issued` it's still known which price the line is a version of.
pub type Flaw = bad_csv | no_symbol | bad_date | bad_issued(Frozen<Ticker>, Candidates?, Day)

pub fn Flaw.word(self) -> Text {
  match self {
    :bad_csv => "bad_csv"
    :no_symbol => "no_symbol"
    :bad_date => "bad_date"
    :bad_issued(_, _, _) => "bad_issued"
  }
}

pub type Row = quote(Quote) | unreadable(Unreadable)

pub fn Row.source(self) -> read Source {
  match self {
    :quote(quote) => quote.source
    :unreadable(line) => line.source
  }
}

const required_columns: List<Text> = ["date", "market", "symbol", "close"]
const optional_columns: List<Text> = ["issued"]
const bar_columns: List<Text> = Column.all.map(column => copy column.name)
const byte_order_mark = "\u{feff}"

pub spec fn are_as_written(rows: [Row]) -> Bool {
  every row in rows {
    if row is :quote(quote) { quote.ticker == quote.written and quote.candidates is none }
  }
}

// Adds a file's rows to `rows`. It only fails if the header is wrong, or a later one differs.
pub fn read_rows(name: Str, contents: [u8], edit rows: List<Row>, with_bars: Bool = false) {
  claim if are_as_written(old rows) { are_as_written(rows) }

  file = Frozen.of(copy name)
  optional = if with_bars { optional_columns + bar_columns } else { optional_columns }
  var reader = csv.line_reader(','), header: Header? = none, line_number = 0
  var names = List<Text>(), tickers = Map<Ticker, Frozen<Ticker>>()
  reader.max_row_bytes = system.no_limit

  for ending_in_cr in contents.split('\n') {
    line = ending_in_cr.strip_suffix("\r") else ending_in_cr
    line_number += 1
    source = Source { file, line: line_number }

    // A row ends with its line, so that a stray quote can't swallow the rows after it.
    var outcome = reader.add_line(line)
    if outcome is :need_input { outcome = reader.end() }

    match outcome {
      :need_input => {}
      :row if header is some(columns) => {
        refuse_second_header(reader.row, names, source)
        rows.push(read_row(columns, reader.row, source, with_bars, edit tickers) catch Flaw(flaw) {
          unreadable(source, flaw, line)
        })
      }
      :row => {
        header = Header.read(reader.row, required_columns, optional, source)
        names = names_in(reader.row)
      }
      :invalid(kind) if header is none => fail refused(source, "{kind.message()}")
      :invalid(_) => {
        refuse_second_header(salvage_cells(line), names, source)
        rows.push(unreadable(source, :bad_csv, line))
      }
    }
  }

  if header is none {
    fail refused(Source { file, line: 1 }, "the file has no header")
  }
}

// Where files were joined, the rows below a header that differs would be read by the wrong columns.
fn refuse_second_header(cells: [Text], first_names: [Text], source: Source) {
  // This runs on every row, and most have only two cells that don't start with a digit.
  if cells.count(cell => cell.get(0) is some(byte) and not byte.is_digit()) < 3 { return }

  found = required_columns.count(name => cells.any(cell => bare(cell).equals_no_case_ascii(name)))
  if found >= 3 and names_in(cells) != first_names {
    fail refused(source, "this is a second header, and it differs from the first")
  }
}

fn names_in(cells: [Text]) -> List<Text> { cells.map(cell => bare(cell).lower_ascii()) }

fn bare(cell: Str) -> Str { cell.trim_prefix(byte_order_mark).trim() }

// A line that's bad CSV may still be a header. It may have a byte-order mark before a quote, be in
// another encoding, be joined to a last line that had no line break, or leave a quote open.
fn salvage_cells(line: [u8]) -> List<Text> {
  text = line.utf8_lossy()
  leniency = csv.Leniency { quotes: :allow_stray, trim_around_quotes: true, allow_lone_cr: true }
  for closing in ["", "\""] {
    repaired = csv.repair("{text.trim_prefix(byte_order_mark)}{closing}", ',', leniency)
    var reader = csv.reader(repaired, ',')
    if (reader.next() catch _ { false }) { return reader.row }
  }

  []
}

fn unreadable(source: Source, flaw: Flaw, line: [u8]) -> Row {
  :unreadable(Unreadable { source, flaw, text: line.utf8_lossy() })
}

fn read_row(
  header: Header,
  cells: [Text],
  source: Source,
  with_bars: Bool,
  edit tickers: Map<Ticker, Frozen<Ticker>>,
) -> Row {
  if cells.size != header.width { fail Flaw.bad_csv }
  day = days.parse(header.cell(cells, "date").trim()) else fail Flaw.bad_date
  market = header.cell(cells, "market").trim()
  symbol = header.cell(cells, "symbol").trim()
  if market.is_empty() or symbol.is_empty() { fail Flaw.no_symbol }

  key = Ticker { market, symbol }
  ticker = tickers.get_or_insert_by(key, () => Frozen.of(key))

  issued_cell = header.cell(cells, "issued").trim()
  issued = days.parse(issued_cell)
  if issued is none and not issued_cell.is_empty() { fail Flaw.bad_issued(ticker, none, day) }

  bar: Frozen<Cells>? = if with_bars { Frozen.of(read_bar(header, cells)) } else { none }
  close = header.cell(cells, "close")
  :quote(Quote { source, ticker, written: ticker, day, close, issued, bar })
}

fn read_bar(header: Header, cells: [Text]) -> Cells {
  var bar: Cells = [none, none, none, none]
  for column in Column.all { bar[Int(column)] = header.optional_cell(cells, column.name) }
  bar
}
