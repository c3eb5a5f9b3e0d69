import ./placement
import ./samples { register_of, rows_of }

// Takes the days of January 2024 on which A and B have a price. The 1st is a Monday.
fn gaps_of(notice_rows: [Str], a_days: [Int], b_days: [Int] = []) -> List<Text> {
  lines = a_days.map(day => "2024-01-{day.zero_pad(2)},X,A,1")
    + b_days.map(day => "2024-01-{day.zero_pad(2)},X,B,1")
  known = register_of(notice_rows)
  placed = placement.place(rows_of(lines.map(line => line[..])), known.symbols)
  find(known, placed.assigned).map(gap => match gap {
    :of_market(market, stretch) => "{market} {described(stretch)}"
    :of_instrument(id, _, stretch) => "{known.instrument(id).name} {described(stretch)}"
  })
}

fn described(stretch: Stretch) -> Text {
  "{days.show(stretch.first)[8..]}-{days.show(stretch.last)[8..]} {stretch.count}"
}

const list_a = "a,2023-01-01,X,list,,A"
const list_b = "b,2023-01-01,X,list,,B"

test "days that an instrument missed are found at the start, in the middle and at the end" {
  expect gaps_of([list_a, list_b], [2, 3, 9], [1, 2, 3, 4, 5, 8, 9, 10])
    == ["a 01-01 1", "a 04-08 3", "a 10-10 1"]
  expect gaps_of([list_a, list_b], [], [1, 2]) == ["a 01-02 2"]
  expect gaps_of([list_a], []) == []
}

test "a weekend is only expected if the market has a price then" {
  expect gaps_of([list_a, list_b], [5, 8], [5, 8]) == []
  expect gaps_of([list_a, list_b], [5, 8], [5, 6, 8]) == ["a 06-06 1"]
}

test "weekdays that the whole market missed are reported once, unless they're holidays" {
  expect gaps_of([list_a, list_b], [1, 4], [1, 4]) == ["X 02-03 2"]
  expect gaps_of([list_a, list_b, "h,2024-01-02,X,holiday"], [1, 4], [1, 4]) == ["X 03-03 1"]
  expect gaps_of([list_a, list_b, "h,2024-01-02,Y,holiday"], [1, 3], [1, 3]) == ["X 02-02 1"]
}

test "a stray price on a holiday doesn't make the others late" {
  expect gaps_of([list_a, list_b, "h,2024-01-02,X,holiday"], [1, 3], [1, 2, 3]) == []
}

test "a delisting explains the days until the relisting" {
  (delist, relist) = ("1,2024-01-02,X,delist,A", "2,2024-01-04,X,relist,,A,a")
  expect gaps_of([list_a, list_b, delist, relist], [1, 5], [1, 2, 3, 4, 5]) == ["a 04-04 1"]
  expect gaps_of([list_a, delist, relist], [1, 4]) == []
}
