import ./placement
import ./samples { register_of, rows_of }

// Returns the ratios of the jumps from A's close on January 2 to its close on January 9.
fn ratios(more_notices: [Str], before: Str, after: Str) -> List<Text> {
  listing: List<Str> = ["a,2024-01-01,X,list,,A"]
  known = register_of(listing + more_notices)
  placed =
    placement.place(rows_of(["2024-01-02,X,A,{before}", "2024-01-09,X,A,{after}"]), known.symbols)
  find(known, placed.assigned, 40).map(jump => jump.ratio.to_decimal(2))
}

test "a move has to pass the limit, in either direction" {
  expect ratios([], "100", "140") == [] and ratios([], "140", "100") == []
  expect ratios([], "100", "140.0001") == ["1.40"] and ratios([], "140.0001", "100") == ["0.71"]
}

test "a split explains a jump only if its day and its ratio fit" {
  expect ratios(["1,2024-01-09,X,split,A,,,2:1"], "100", "51") == []
  expect ratios(["1,2024-01-10,X,split,A,,,2:1"], "100", "51") == ["0.51"]
  expect ratios(["1,2024-01-09,X,split,A,,,1:2"], "100", "50") == ["0.25"]
  expect ratios(["1,2024-01-09,X,split,A,,,2:1"], "100", "100") == ["2.00"]
}

test "prices are compared across a relisting, but not across the reuse of a symbol" {
  delist = "1,2024-01-03,X,delist,A"
  expect ratios([delist, "2,2024-01-09,X,relist,,A,a"], "100", "5") == ["0.05"]
  expect ratios([delist, "2,2024-01-09,X,list,,A"], "100", "5") == []
}
