import ./samples { register_of, rows_of }

// Returns the instrument or the reason for each row, in the order of the input.
fn fates(price_rows: [Str]) -> List<Text> {
  known = register_of([
    "a,2024-01-02,X,list,,A",
    "1,2024-01-04,X,delist,A",
    "b,2024-01-05,X,list,,A",
  ])
  placed = place(rows_of(price_rows), known.symbols)

  var found = List.filled(price_rows.size, Text())
  for price in placed.assigned {
    found[price.quote.source.line - 2] += known.instrument(price.instrument).name
  }

  for entry in placed.set_aside { found[entry.row.source().line - 2] += entry.reason_word() }

  found
}

test "a price goes to whoever had the symbol that day" {
  expect fates(["2024-01-05,X,A,7", "2024-01-04,X,A,7", "2024-01-03,X,A,7", "2024-01-01,X,A,7"])
    == ["b", "unlisted", "a", "unlisted"]
  expect fates(["2024-01-02,Y,A,7", "2024-01-02,X,a,7", "9999-12-31,X,A,7"])
    == ["unlisted", "unlisted", "b"]
}

test "a row that can't be a price is set aside" {
  expect fates(["2024-01-02,X,A,0", "2024-01-03,X,A,n/a", "soon,X,A,7"])
    == ["bad_price", "bad_price", "bad_date"]
}

test "a repeated price counts once, and of prices that differ none is picked" {
  expect fates(["2024-01-02,X,A,7.5", "2024-01-03,X,A,8", "2024-01-02,X,A,7.50"])
    == ["a", "a", "duplicate"]
  expect fates(["2024-01-02,X,A,7", "2024-01-02,X,A,8"]) == ["conflict", "conflict"]
}

test "only the zeros that don't change a price are ignored" {
  expect fates(["2024-01-02,X,A,100", "2024-01-02,X,A,{each("100.", "100.00", "0100.0")}"])
    == ["a", "duplicate"]
  expect fates(["2024-01-02,X,A,100", "2024-01-02,X,A,{each("1", "10.0", "1.00", "100.01")}"])
    == ["conflict", "conflict"]
}

test "missing closes are only passed over beside a good one" {
  (blank, good) = ("2024-01-02,X,A,", "2024-01-02,X,A,7")
  expect fates([blank, blank, good, good]) == ["bad_price", "bad_price", "a", "duplicate"]
  expect fates([blank, blank]) == ["bad_price", "duplicate"]
  expect fates([blank, "2024-01-02,X,A,{each("0", "-7", "cancel")}"]) == ["conflict", "conflict"]
  expect fates(["2024-01-02,X,B,", "2024-01-02,X,B,7"]) == ["bad_price", "unlisted"]
}

test "the latest correction is assigned, and what it replaces is set aside" {
  expect fates(["2024-01-02,X,A,9,2024-03-01", "2024-01-02,X,A,7", "2024-01-02,X,A,8,2024-02-01"])
    == ["a", "superseded", "superseded"]
}

test "a correction can withdraw a price, or supply one that was missing" {
  expect fates([
    "2024-01-02,X,A,7", "2024-01-02,X,A,cancel,2024-02-01", "2024-01-03,X,A,7,2024-02-01",
  ]) == ["superseded", "cancellation", "a"]
}

test "a correction with a bad price doesn't bring the old one back" {
  expect fates(["2024-01-02,X,A,7", "2024-01-02,X,A,8..1,2024-02-01"])
    == ["superseded", "bad_price"]
}

test "a correction with no readable day of issue leaves the price in doubt" {
  expect fates(["2024-01-02,X,A,7", "2024-01-02,X,A,8,later"]) == ["in_doubt", "bad_issued"]
}
