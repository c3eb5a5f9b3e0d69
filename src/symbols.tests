fn on_x(symbol: Str) -> Ticker { Ticker { market: "X", symbol } }

test "a ticker has one holder until it's released, and can be reused the same day" {
  var symbols = SymbolTable.new()
  expect symbols.assign(on_x("A"), 10, InstrumentId(0))
  expect not symbols.assign(on_x("A"), 20, InstrumentId(1))
  expect symbols.release(on_x("A"), 20) == InstrumentId(0)
  expect not symbols.assign(on_x("A"), 19, InstrumentId(1))
  expect symbols.assign(on_x("A"), 20, InstrumentId(1))

  expect symbols.holder(on_x("A"), 9) is none
  expect symbols.holder(on_x("A"), 19) == InstrumentId(0)
  expect symbols.holder(on_x("A"), 20) == InstrumentId(1)
  expect symbols.holder(Ticker { market: "Y", symbol: "A" }, 20) is none
}

test "a ticker can't be released before it's held, on its first day or twice" {
  var symbols = SymbolTable.new()
  expect symbols.release(on_x("A"), 5) is none
  expect symbols.assign(on_x("A"), 10, InstrumentId(0))
  expect symbols.release(on_x("A"), 10) is none
  expect symbols.release(on_x("A"), 11) == InstrumentId(0)
  expect symbols.release(on_x("A"), 11) is none
}
