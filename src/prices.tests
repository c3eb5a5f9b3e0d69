import ./samples { refusal }

const header_line = "date,market,symbol,close\n"

fn described(contents: [u8]) -> List<Text> {
  var rows = List<Row>()
  read_rows("p", contents, edit rows)
  rows.map(row => match row {
    :quote(quote) => "{quote.source} {quote.ticker()} {days.show(quote.day())} [{quote.close}]"
    :unreadable(bad) => "{bad.source} {bad.flaw.word()} [{bad.text}]"
  })
}

test "the close is kept as it was written" {
  text = "\u{feff}Close,volume,symbol,market,date\r\n\r\n 010.50,7, A ,X,2024-01-02\r\n"
    + "\"1,5\",7,B,X,2024-01-03"
  expect described(text) == ["p:3 X:A 2024-01-02 [ 010.50]", "p:4 X:B 2024-01-03 [1,5]"]
}

test "spaces around the other cells are ignored, and letters keep their case" {
  expect described("date,,market,symbol,close,issued,\n 2024-01-02 ,, xN , aB ,1, 2024-02-01 ,\n")
    == ["p:2 xN:aB 2024-01-02 [1]"]
  expect described("{header_line}2024-01-02, ,A,1") == ["p:2 no_symbol [2024-01-02, ,A,1]"]
}

test "a very long line is a row like any other" {
  close = "1.{"0".repeat(100_000)}"
  expect described("{header_line}2024-01-02,X,A,{close}") == ["p:2 X:A 2024-01-02 [{close}]"]
}

test "a damaged line costs only itself" {
  lines: List<Str> = ["2024-01-02,X,\"A,1", "2024-01-02,X,A", "2024-13-02,X,A,1", "2024-01-02,X,,1"]
  expect described("{header_line}{lines.join("\n")}\n2024-01-02,X,A,1\n") == [
    "p:2 bad_csv [2024-01-02,X,\"A,1]",
    "p:3 bad_csv [2024-01-02,X,A]",
    "p:4 bad_date [2024-13-02,X,A,1]",
    "p:5 no_symbol [2024-01-02,X,,1]",
    "p:6 X:A 2024-01-02 [1]",
  ]
  expect described(concat([header_line, "2024-01-02,X,", [0xff], ",1"]))
    == ["p:2 bad_csv [2024-01-02,X,\u{fffd},1]"]
}

test "a file with a wrong header is refused" {
  expect refusal(() => { _ = described("") }) == "p:1: the file has no header"
  expect refusal(() => { _ = described("date,symbol\n") }) == "p:1: the header lacks market, close"
  expect refusal(() => { _ = described("\"date\n") }) == "p:1: a quote isn't closed"
}

test "empty lines may come before the header, but a byte-order mark only begins the file" {
  expect described("\n\r\n{header_line}2024-01-02,X,A,1") == ["p:4 X:A 2024-01-02 [1]"]
  expect refusal(() => { _ = described("\n\n") }) == "p:1: the file has no header"
  expect refusal(() => { _ = described("\n\"date\n") }) == "p:2: a quote isn't closed"
  expect refusal(() => { _ = described("\n\u{feff}{header_line}") }) == "p:2: the header lacks date"
  expect refusal(() => { _ = described("date,market,symbol,\u{feff}close\n") })
    == "p:1: the header lacks close"
}

const pieces: List<Str> = ["2024-01-02,X,A,1", ",", "\"", "\n", "\n", "\r", " ", "\u{feff}", "\0"]

test "every line that isn't empty is one row" (choices: List<u8>) {
  body = choices.map(choice => pieces[Int(choice) % pieces.size]).join("")
  lines = body.split('\n').list().count(line => line != "" and line != "\r")
  expect described(header_line + body).size == lines
}

fn bar_cells(contents: Str, with_bars: Bool) -> List<Text?> {
  var rows = List<Row>()
  read_rows("p", contents, edit rows, with_bars)
  [:quote(quote)] = rows else panic("the test has one readable row")
  Column.all.map(column => quote.cell(column))
}

test "a bar's cells are kept as written, and a blank one isn't a missing column" {
  text = "Volume,date,market,symbol,close, LOW ,open\n\"1,000\",2024-01-02,X,A,5,, 04.0 "
  expect bar_cells(text, with_bars: true) == [" 04.0 ", none, "", "1,000"]
  expect bar_cells(text, with_bars: false) == [none, none, none, none]
}

const own_names: List<Str> = ["date", "market", "symbol", "close", "open"]
const own_cells: List<Str> = ["2024-01-02", "X", "A", "10", "9"]

// How a vendor writes a file of one price.
type Style { is_quoted: Bool, is_padded: Bool, is_upper: Bool, has_mark: Bool, has_cr: Bool }

fn Style.file(self, columns: [Int]) -> Text {
  (quote, pad) = (if @is_quoted { "\"" } else { "" }, if @is_padded { " " } else { "" })
  header = columns.map(at => "{quote}{pad}{own_names[at]}{pad}{quote}").join(",")
  lines: List<Text> = [
    if @is_upper { header.upper_ascii() } else { header },
    columns.map(at => own_cells[at]).join(","),
  ]
  (if @has_mark { "\u{feff}" } else { "" }) + lines.join(if @has_cr { "\r\n" } else { "\n" })
}

test "joined files are refused unless they have the same columns, and then give the same prices" (
  first: Style,
  second: Style,
  swaps: List<(u8, u8)>,
) {
  var columns: List<Int> = each([0, 1, 2, 3, 4], [0, 1, 2, 3], [0, 1, 2, 4], [0, 1, 2, 3, 4, 4])
  for (one, other) in swaps {
    columns.swap(Int(one) % columns.size, Int(other) % columns.size)
  }

  joined = "{first.file([0, 1, 2, 3, 4])}\n{second.file(columns)}"
  if columns == [0, 1, 2, 3, 4] {
    [before, header, after] = described(joined) else panic("each later line is a row")
    expect before == "p:2 X:A 2024-01-02 [10]" and after == "p:4 X:A 2024-01-02 [10]"
    expect header.starts_with(
      if second.has_mark and second.is_quoted { "p:3 bad_csv" } else { "p:3 bad_date" }
    )
  } else {
    expect refusal(() => { _ = described(joined) }).starts_with("p:3: this is a second header")
  }
}

test "a second header is refused even if its line is damaged or could be a price" {
  line: List<u8> = each(
    concat(["date,market,symbol,open,close,soci", [0xe9], "t", [0xe9]]),
    concat(["date,market,symbol,open,close\r\r"]),
    concat(["date,market,symbol,open,close,\"a name of"]),
    concat(["\u{feff}\"date\", \"symbol\", \"close\""]),
    concat(["2024-01-02,X,A,1date,market,symbol,close"]),
    concat(["2024-01-02,X,A,1\"date\",\"market\",\"symbol\",\"close\""]),
    concat(["2024-01-02,market,symbol,close"]),
    concat(["date,market,symbol,close,"]),
  )

  expect refusal(() => { _ = described(concat([header_line, "\n", line, "\n"])) })
    == "p:3: this is a second header, and it differs from the first"
}

test "a mark that begins a name is ignored in both headers when they're compared" {
  (marked, bare) = ("\u{feff} note", "Note ")
  (first, second) = each((marked, bare), (bare, marked))
  again = "date,market,symbol,close,{second}"
  expect described("date,market,symbol,close,{first}\n{again}") == ["p:2 bad_date [{again}]"]
  expect refusal(() => {
    _ = described("date,market,symbol,close, \u{feff}note\n{again}")
  }) == "p:2: this is a second header, and it differs from the first"
}

test "a line without three of the names as its cells isn't a header" {
  (line, flaw) = each(
    ("date,exchange,ticker,close", "bad_date"),
    ("date,date,close,close", "bad_date"),
    ("\"date,market,symbol,close\"", "bad_csv"),
    ("2024-01-02,X,A,\"see date, market, symbol, close", "bad_csv"),
  )

  expect described("{header_line}{line}") == ["p:2 {flaw} [{line}]"]
}
