import ./prices { Row }
import ./samples { csv_file }

// Each line is a version's close, issue date and cell. With no cell, its file lacks the column.
fn chosen_of(lines: [Str], column: Column = :volume) -> Text? {
  var rows = List<Row>()
  for line in lines {
    header =
      "date,market,symbol,close,issued{if line.count(",") > 1 { ",{column.name}" } else { "" }}"
    prices.read_rows("p", csv_file(header, ["2024-01-02,X,A,{line}"]), edit rows, with_bars: true)
  }

  versions = rows.map(row => if row is :quote(quote) { quote } else { panic("the row is bad") })
  choose(versions, column).cell()?.text
}

test "a value is a plain decimal, and only a volume may be zero" {
  expect chosen_of(["7,, 010.50 "], each(Column.all)) == " 010.50 "
  expect chosen_of(["7,,0.0"]) == "0.0"
}

test "a blank, a bad value and a price of zero leave the choice to the other rows" {
  (column, cell) =
    each((Column.volume, ""), (:volume, "-5"), (:open, "0"), (:low, " "), (:high, "."))
  expect chosen_of(["7,,{cell}"], column) is none
  expect chosen_of(["7,,{cell}", "7,,5", "7,,{cell}"], column) == "5"
}

test "the first of equal values is chosen, and none of values that differ" {
  expect chosen_of(["7,,100.0", "7,,100"]) == "100.0"
  expect chosen_of(["7,,100", "7,,100", "7,,{each("1000", "0")}"]) is none
}

test "the latest rows that have the column decide" {
  expect chosen_of(["7,2024-03-01,3", "7,,1", "7,2024-02-01,2"]) == "3"
  expect chosen_of(["8,2024-03-01", "7,,1", "n/a,2024-02-01,2"]) == "2"
  expect chosen_of(["7,2024-02-01,{each("", "junk")}", "7,,1"]) is none
  expect chosen_of(["7,2024-02-01", "7,"]) is none
}

test "a cancellation withdraws every value that wasn't issued after it" {
  latest = "7,2024-04-01"
  expect chosen_of([latest, "7,,1", " cancel ,{each("", "2024-02-01")}"]) is none
  expect chosen_of([latest, "7,2024-02-01,1", "cancel,2024-02-01"]) is none
  expect chosen_of([latest, "cancel,2024-02-01,1"]) is none
  expect chosen_of([latest, "cancel,2024-03-01", "7,2024-02-01,1", "cancel,"]) is none
  expect chosen_of([latest, "7,2024-02-02,1", "cancel,2024-02-01,2"]) == "1"
}
