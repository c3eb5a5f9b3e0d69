import ./samples { register_of, rows_of }

test "a price's versions are the readable rows for its own market, symbol and day" {
  known = register_of(["a,2024-01-02,X,list,,A"])
  rows = rows_of([
    "2024-01-02,X,A,6",
    "2024-01-02,X,A,7,2024-02-01",
    "2024-01-02,Y,A,7",
    "2024-01-02,X,B,7",
    "2024-01-03,X,A,7",
    "2024-01-04,X,A,n/a",
    "2024-01-02,X,A,7.0,2024-02-01",
    "2024-01-02,X,A,cancel,2024-01-15",
    "2024-01-02T16:00,X,A,7",
  ])
  placed = placement.place(rows, known.symbols)
  index = QuoteIndex.of(placed.set_aside)
  lines = placed.assigned.map(price => index.for_price(price).map(quote => quote.source.line))
  expect lines == [[2, 3, 8, 9], [6]]
}

test "versions come in the order read, across files and wherever the assigned one falls" {
  good_at = each(0..3)
  var rows = List<Row>()
  for at, name in ["z", "a", "m"] {
    line = "2024-01-02,X,A,{if at == good_at { "7" } else { "N/A" }}"
    prices.read_rows(name, "date,market,symbol,close{"\n".repeat(3 - at)}{line}", edit rows)
  }

  placed = placement.place(rows, register_of(["a,2024-01-02,X,list,,A"]).symbols)
  found = QuoteIndex.of(placed.set_aside).for_price(placed.assigned[0])
  expect found.map(quote => "{quote.source}") == ["z:4", "a:3", "m:2"]
}
