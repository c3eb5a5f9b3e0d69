fn split(day: Day, new: u64, was: u64) -> Split { Split { day, ratio: Fraction.of(new, was) } }

test "a factor covers the splits after its day, and not one on that day" {
  adjustments = Adjustments.of([split(10, 2, 1), split(20, 3, 2), split(30, 1, 10)])
  expect [9, 10, 19, 20, 29, 30].map(day => adjustments.factor_on(Day(day)).to_ratio())
    == ["10:3", "20:3", "20:3", "10:1", "10:1", "1:1"]
  expect Adjustments.of([]).factor_on(0).to_ratio() == "1:1"
}

test "many stock dividends stay exact, beyond 128 bits" {
  adjustments = Adjustments.of(List.filled_by(30, at => split(Day(at + 1), 101, 100)))
  expect adjustments.factor_on(0).to_ratio()
    == "1{"00".repeat(30)}:1347848915332905650585522351309777516867383425202804564353001"
}
