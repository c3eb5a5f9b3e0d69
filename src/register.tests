import ./samples { day, refusal, register_of }

fn contradictions(rows: [Str]) -> Text {
  refusal(() => { _ = register_of(rows) })
}

fn Register.who(self, symbol: Str, date: Str, market: Str = "X") -> Text {
  id = @symbols.holder(Ticker { market, symbol }, day(date)) else return "nobody"
  @instrument(id).name
}

const list_a = "a,2024-01-01,X,list,,A"
const list_b = "b,2024-01-01,X,list,,B"
const delist_a = "gone,2024-02-01,X,delist,A"

test "a rename keeps the instrument, whatever order the notices come in" {
  register = register_of(["1,2024-02-01,X,rename,A,B", list_a])
  expect register.who("A", "2024-01-31") == "a" and register.who("B", "2024-01-31") == "nobody"
  expect register.who("A", "2024-02-01") == "nobody" and register.who("B", "2024-02-01") == "a"
}

test "two renames on one day swap symbols" {
  register = register_of([list_a, list_b, "1,2024-02-01,X,rename,A,B", "2,2024-02-01,X,rename,B,A"])
  expect register.who("A", "2024-01-31") == "a" and register.who("B", "2024-01-31") == "b"
  expect register.who("A", "2024-02-01") == "b" and register.who("B", "2024-02-01") == "a"
}

test "half of a swap is refused" {
  expect contradictions([list_a, list_b, "1,2024-02-01,X,rename,A,B"])
    == "n:4: notice 1: X:B belongs to instrument b on 2024-02-01"
}

test "a reused symbol starts a new instrument, even on the day of the delisting" {
  register = register_of([list_a, delist_a, "c,2024-02-01,X,list,,A"])
  expect register.who("A", "2024-01-31") == "a" and register.who("A", "2024-02-01") == "c"
}

test "a relisting continues the old instrument" {
  register = register_of([list_a, delist_a, "1,2024-03-01,X,relist,,A,a"])
  expect register.who("A", "2024-02-15") == "nobody" and register.who("A", "2024-03-01") == "a"
  expect register.instruments.size == 1
}

test "an instrument can move to another market overnight" {
  register = register_of([list_a, delist_a, "1,2024-02-01,Y,relist,,Z,a"])
  expect register.who("Z", "2024-02-01", market: "Y") == "a"
}

test "only a delisted instrument can be relisted, and only once" {
  relist = "1,2024-03-01,X,relist,,B,a"
  expect contradictions([relist]) == "n:2: notice 1: no instrument has been listed as a"
  expect contradictions([list_a, relist]) == "n:3: notice 1: instrument a isn't delisted"
  expect contradictions([list_a, delist_a, relist, "2,2024-03-01,X,relist,,C,a"])
    == "n:5: notice 2: instrument a isn't delisted"
}

test "a symbol can only be given up once, by an instrument that has it" {
  expect contradictions([delist_a]) == "n:2: notice gone: no instrument has X:A on 2024-01-31"
  expect contradictions(["1,0000-01-01,X,delist,A"])
    == "n:2: notice 1: no instrument has X:A on the day before"
  expect contradictions([list_a, delist_a, "z,2024-02-01,X,rename,A,B"])
    == "n:4: notice z: another notice also ends X:A on 2024-02-01"
}

test "every contradiction is reported" {
  expect contradictions([list_a, "c,2024-01-05,X,list,,A", "d,2024-01-06,X,delist,B"]).lines() == [
    "n:3: notice c: X:A belongs to instrument a on 2024-01-05",
    "n:4: notice d: no instrument has X:B on 2024-01-05",
  ]
}

test "the survivor of a merger can take the absorbed company's symbol" {
  register = register_of([list_a, list_b, "1,2024-02-01,X,merge,A,A", "2,2024-02-01,X,rename,B,A"])
  expect register.who("A", "2024-01-31") == "a" and register.who("A", "2024-02-01") == "b"
  expect register.instruments[0].successor?.instrument == InstrumentId(1)
}

test "a merger needs a successor, and is final" {
  merge = "1,2024-02-01,X,merge,A,B"
  expect contradictions([list_a, merge]) == "n:3: notice 1: no instrument has X:B on 2024-02-01"
  expect contradictions([list_a, list_b, merge, "2,2024-02-01,X,relist,,A,a"])
    == "n:5: notice 2: instrument a ended in a merger"
}

test "a split on the day of a swap goes to the instrument that its column means" {
  swap: List<Str> = [list_a, list_b, "1,2024-02-01,X,rename,A,B", "2,2024-02-01,X,rename,B,A"]
  (symbols, who) = each(("A,", 0), (",A", 1), ("A,B", 0))
  register = register_of(swap + ["0,2024-02-01,X,split,{symbols},,2:1"])
  expect register.instruments[who].splits.size == 1 and register.instruments[1 - who].splits == []
  expect contradictions(swap + ["0,2024-02-01,X,split,A,A,,2:1"])
    == "n:6: notice 0: its two symbols belong to different instruments"
}

test "a split isn't applied twice" {
  expect contradictions([list_a, "1,2024-02-01,X,split,A,,,2:1", "2,2024-02-01,X,split,,A,,2:1"])
    == "n:4: notice 2: instrument a has another split on that day"
}

const any_terms: List<Str> = [
  "list,,A", "list,,B", "delist,A", "delist,B", "rename,A,B", "rename,B,A", "rename,A,C",
  "relist,,A,0", "relist,,C,0", "relist,,C,1", "merge,A,B", "merge,B,B", "split,A,,,2:1",
]

test "any notices are refused, or give no instrument two symbols at once" {
  var rows: List<Text> = ["0,2024-01-01,X,list,,A", "1,2024-01-01,X,list,,B"]
  for first in any_terms {
    for second in any_terms {
      for third in any_terms {
        for last_day in [2, 3] {
          rows.truncate(2)
          rows.push("2,2024-01-02,X,{first}")
          rows.push("3,2024-01-02,X,{second}")
          rows.push("4,2024-01-0{last_day},X,{third}")
          expect_one_symbol_each(rows)
        }
      }
    }
  }
}

fn expect_one_symbol_each(rows: [Text]) {
  register = register_of(rows.map(row => row[..])) catch _ { return }
  for date in ["2024-01-01", "2024-01-02", "2024-01-03"] {
    holders =
      ["A", "B", "C"].map(symbol => register.who(symbol, date)).filter(who => who != "nobody")
    expect Set.of(holders).size == holders.size
  }

  for instrument in register.instruments {
    has_symbol = register.who(instrument.ticker.symbol, "2024-01-03") == instrument.name
    expect has_symbol == (instrument.status is :trading)
  }
}
