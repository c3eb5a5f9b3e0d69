import ./prices { Row }
import ./samples { bar_header, csv_file, register_of }

// Each line is the open, high, low, close and volume of a row for one day. Returns that day's
// values and then its problems.
fn settled(lines: [Str]) -> List<Text> {
  known = register_of(["a,2024-01-02,X,list,,A"])
  dated = lines.map(line => "2024-01-02,X,A,{line}")
  var rows = List<Row>()
  prices.read_rows("p", csv_file(bar_header, dated.map(line => line[..])), edit rows, true)
  found = settle_all(placement.place(rows, known.symbols))

  values: List<Text> = [Column.all.map(column => found.by_price[0].cell(column) else "").join(",")]
  values + found.problems.map(each => "{each.column} {each.fault} {each.cell} {each.source}")
}

test "the range is checked exactly, and its ends are allowed" {
  expect settled(["10,10.0,10.00,10,5"]) == ["10,10.0,10.00,5"]
  expect settled(["10,10,10,10.00000000000000000000000001,5"])
    == [",,,5", "open out_of_range 10 p:2", "high out_of_range 10 p:2", "low out_of_range 10 p:2"]
}

test "every small bar keeps all of its prices or none, by whether they're in range" {
  (open, high, low, close) = (each(0..=3), each(0..=3), each(0..=3), each(1..=3))
  given = [open, high, low, close].filter(number => number > 0)
  is_sound = (high == 0 or given.max() == high) and (low == 0 or given.min() == low)
  kept = [open, high, low].map(number => if is_sound and number > 0 { "{number}" } else { "" })

  found = settled(["{open},{high},{low},{close},9"])
  expect found[0] == "{kept.join(",")},9"
  expect found.size - 1 == if is_sound { 0 } else { given.size - 1 }
}

test "a disputed or bad value takes no part in the range" {
  expect settled(["10,8,-20,10,1", "10,9,,10,1"])
    == ["10,,,1", "high disputed 8 p:2", "high disputed 9 p:3", "low bad_value -20 p:2"]
}

test "problems come by column and then in the order read, whatever their kind" {
  expect settled(["x,9,,10,1", "12,y,,10,z", "12.0,,,10,", "w,9,,10,2"]) == [
    ",,,",
    "open bad_value x p:2",
    "open out_of_range 12 p:3",
    "open bad_value w p:5",
    "high out_of_range 9 p:2",
    "high bad_value y p:3",
    "volume disputed 1 p:2",
    "volume bad_value z p:3",
    "volume disputed 2 p:5",
  ]
}
