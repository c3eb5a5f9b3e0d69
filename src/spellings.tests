import ./samples { day, register_of }

// Returns the symbol that a row counts for.
fn resolved(notice_rows: [Str], symbol: Str, date: Str = "2024-01-02", market: Str = "X") -> Text {
  known = register_of(notice_rows)
  written = Frozen.of(Ticker { market, symbol })
  matched = Spellings.of(known.symbols).resolve(written, day(date))
  Subject { day: day(date), written, matched }.ticker().symbol
}

const berk: List<Str> = ["BERK,2024-01-02,X,list,,BRK.B"]

test "case and the kind of separator are ignored, on both sides" {
  listed = each("BRK.B", "brk-b", "Brk B", "BRK/b")
  written = each("BRK.B", "BRK-B", "BRK/B", "BRK B", "brk.b")
  expect resolved(["BERK,2024-01-02,X,list,,{listed}"], written) == listed
}

test "nothing else is ignored" {
  written = each("BRKB", "BRK_B", "BRK--B", "BRK  B", "BRK\tB", "BRK\u{a0}B", "BRK.B.", "BR.KB")
  expect resolved(berk, written) == written
  expect resolved(berk, "brk-b", market: each("x", "Y")) == "brk-b"
}

test "only the letters a to z are made capitals" {
  listed: List<Str> = ["ORST,2024-01-02,X,list,,ØR.B", "ODD,2024-01-02,X,list,,@AZ["]
  expect resolved(listed, "Ør/b") == "ØR.B" and resolved(listed, "øR.B") == "øR.B"
  expect resolved(listed, "@az[") == "@AZ["
  written = each("`AZ[", "@AZ\{")
  expect resolved(listed, written) == written
}

test "a spelling stands for the symbol as it's listed on that day" {
  respelled = berk + ["1,2024-01-03,X,rename,BRK.B,BRK-B", "2,2024-01-04,X,delist,BRK-B"]
  dates: List<Str> = ["2024-01-01", "2024-01-02", "2024-01-03", "2024-01-04", "9999-12-31"]
  expect dates.map(date => resolved(respelled, "brk b", date))
    == ["brk b", "BRK.B", "BRK-B", "brk b", "brk b"]
  expect resolved(respelled, "BRK.B", "2024-01-03") == "BRK-B"
}

test "while two listed symbols are alike, only an exact spelling stands for either" {
  twins = berk + ["TWIN,2024-01-03,X,list,,BRK-B", "1,2024-01-04,X,delist,BRK.B"]
  written = each("BRK.B", "BRK-B", "brk.b", "BRK/B")
  expect resolved(twins, written, "2024-01-03") == written
}

test "a company's own spelling stands for no other's symbol, before its listing or after it" {
  twins = berk + ["TWIN,2024-01-03,X,list,,BRK-B", "1,2024-01-04,X,delist,BRK.B"]
  spelled: List<Str> = ["BRK.B", "BRK-B", "brk.b", "BRK/B"]
  expect spelled.map(written => resolved(twins, written, "2024-01-02"))
    == ["BRK.B", "BRK-B", "BRK.B", "BRK.B"]
  expect spelled.map(written => resolved(twins, written, "2024-01-04"))
    == ["BRK.B", "BRK-B", "BRK-B", "BRK-B"]
}

test "a spelling is reserved by any one of its owners, but only on its own market" {
  respelled = berk + ["1,2024-01-03,X,rename,BRK.B,BRK-B"]
  (market, expected) = each(("X", "BRK.B"), ("Y", "BRK-B"))
  next_owner = "NEXT,2024-06-03,{market},list,,BRK.B"
  expect resolved(respelled + [next_owner], "BRK.B", "2024-01-03") == expected
}
