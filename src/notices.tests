import ./samples { day, notices_of, refusal }

fn mistakes(rows: [Str]) -> Text {
  refusal(() => { _ = notices_of(rows) })
}

fn file_mistakes(contents: [u8]) -> Text {
  refusal(() => { _ = read_drafts("n", contents) })
}

test "columns are found by name, and others are ignored" {
  text = "Kind, ID ,note,new_symbol,market,date\r\nlist,N1,\"a,\nb\", AAA ,X,2024-01-02\r\n"
  [notice] = check_all(read_drafts("n", text)) else panic("there's one notice")
  expect notice.id == "N1" and notice.day == day("2024-01-02") and notice.source.line == 2
  expect notice.event == :list(Ticker { market: "X", symbol: "AAA" })
}

test "a file that isn't a table of notices is refused" {
  expect file_mistakes("") == "n:1: the header lacks id, date, market, kind"
  expect file_mistakes("id,date,kind\n") == "n:1: the header lacks market"
  expect file_mistakes("id,ID\n") == "n:1: the header has two columns named id"
  expect file_mistakes("id,date,market,kind\n\"a") == "n:2: a quote isn't closed"
  expect file_mistakes([0xff]) == "n:1: the file isn't UTF-8"
}

test "each mistake in a notice is named" {
  expect mistakes([",2024-01-02,X,list,,A"]) == "n:2: id is empty"
  expect mistakes(["1,2024-02-30,X,list,,A"]) == "n:2: date must be a real YYYY-MM-DD"
  expect mistakes(["1,2024-01-02,,list,,A"]) == "n:2: market is empty"
  expect mistakes(["1,2024-01-02,X,float,,A"]).starts_with("n:2: kind must be one of list, delist")
  expect mistakes(["1,2024-01-02,X,rename,A"]) == "n:2: new_symbol is empty"
  expect mistakes(["1,2024-01-02,X,rename,A,A"]) == "n:2: a rename needs two different symbols"
  expect mistakes(["1,2024-01-02,X,relist,,A"]) == "n:2: instrument is empty"
  expect mistakes(["1,2024-01-02,X,delist,A,B"]) == "n:2: a delist notice takes no new_symbol"
}

test "all the mistakes are reported together" {
  expect mistakes(["1,2024-01-02,X,list", "2,2024-01-02,X,list,,A", "2,2024-01-02,X,list,,B"])
    == "n:2: new_symbol is empty\nn:4: n:3 has the same id"
}
