import ./samples { day, notice_header, notices_of, refusal }

fn mistakes(rows: [Str]) -> Text {
  refusal(() => { _ = notices_of(rows) })
}

fn file_mistakes(contents: [u8]) -> Text {
  refusal(() => { _ = read_drafts("n", contents) })
}

test "columns are found by name, and others are ignored" {
  text = "Kind, ID ,note,new_symbol,market,date\r\nlist,N1,\"a,\nb\", AAA ,X,2024-01-02\r\n"
  [notice] = check_all(read_drafts("n", text)) else panic("there's one notice")
  expect notice.id == "N1" and notice.day == day("2024-01-02") and notice.source.line == 2
  expect notice.event == :list(Ticker { market: "X", symbol: "AAA" })
}

test "spaces around any cell are ignored, and letters keep their case" {
  rows: List<Str> = [
    "n1,2024-01-02,xN,merge,aB,cD,,2:1,2024-02-01",
    "n2,2024-01-02,xN,relist,,eF,gH,,",
  ]
  spaced = rows.map(row => " {row.replace(",", " , ")} ")
  expect notices_of(spaced.map(row => row[..])) == notices_of(rows)
  expect notices_of(rows).map(notice => notice.event) == [
    :merge(
      Ticker { market: "xN", symbol: "aB" },
      Ticker { market: "xN", symbol: "cD" },
      Fraction.of(2),
    ),
    :relist(Ticker { market: "xN", symbol: "eF" }, "gH"),
  ]
}

test "a notice is refused for each cell that its kind doesn't use" {
  (kind, cells, unused) = each(
    ("list", ",A,,", "old_symbol instrument ratio"),
    ("delist", "A,,,", "new_symbol instrument ratio"),
    ("rename", "A,B,,", "instrument ratio"),
    ("relist", ",A,a,", "old_symbol ratio"),
    ("merge", "A,B,,", "instrument"),
    ("split", "A,,,2:1", "instrument"),
    ("holiday", ",,,", "old_symbol new_symbol instrument ratio"),
  )

  expect mistakes(["1,2024-01-02,X,{kind},{cells}"]) == "not refused"
  for at, column in notice_header.split(',').list()[4..8] {
    if not unused.contains(column) { continue }
    var filled = cells.split(',').list()
    filled[at] = "2:1"
    expect mistakes(["1,2024-01-02,X,{kind},{filled.join(",")}"])
      == "n:2: a {kind} notice takes no {column}"
  }
}

test "a file that isn't a table of notices is refused" {
  expect file_mistakes("") == "n:1: the header lacks id, date, market, kind"
  expect file_mistakes("id,date,kind\n") == "n:1: the header lacks market"
  expect file_mistakes("id,ID\n") == "n:1: the header has two columns named id"
  expect file_mistakes("id,date,market,kind\n\"a") == "n:2: a quote isn't closed"
  expect file_mistakes("id,date,market,kind\n{each("1,2,3", "1,2,3,4,5")}")
    == "n:2: a row has a different number of cells than the header"
  expect file_mistakes([0xff]) == "n:1: the file isn't UTF-8"
}

test "each mistake in a notice is named" {
  expect mistakes([",2024-01-02,X,list,,A"]) == "n:2: id is empty"
  expect mistakes(["1,2024-02-30,X,list,,A"]) == "n:2: date must be a real YYYY-MM-DD"
  expect mistakes(["1,2024-01-02,,list,,A"]) == "n:2: market is empty"
  expect mistakes(["1,2024-01-02,X,float,,A"]).starts_with("n:2: kind must be one of list, delist")
  expect mistakes(["1,2024-01-02,X,rename,A"]) == "n:2: new_symbol is empty"
  expect mistakes(["1,2024-01-02,X,rename,A,A"]) == "n:2: a rename needs two different symbols"
  expect mistakes(["1,2024-01-02,X,relist,,A"]) == "n:2: instrument is empty"
  expect mistakes(["1,2024-01-02,X,delist,A,B"]) == "n:2: a delist notice takes no new_symbol"
  expect mistakes(["1,2024-01-02,X,merge,A,B,,2"]) == "n:2: ratio must be NEW:OLD, as in 3:2"
  expect mistakes(["1,2024-01-02,X,split,,,,2:1"]) == "n:2: a split needs a symbol"
}

test "all the mistakes are reported together" {
  expect mistakes(["1,2024-01-02,X,list", "2,2024-01-02,X,list,,A", "2,2024-01-02,X,list,,B"])
    == "n:2: new_symbol is empty\n"
      + "n:3: notice 2 has differing versions with no issue date: here, and at n:4"
}

test "corrections that were issued last together are refused if they differ" {
  expect mistakes([
    "1,2024-01-02,X,list,,A",
    "1,2024-01-02,X,list,,B,,,2024-06-01",
    "1,2024-01-02,X,list,,C,,,2024-06-01",
  ]) == "n:3: notice 1 has differing versions, and none was issued last"
}

test "the latest correction replaces a notice, even one that couldn't be read" {
  [notice] = notices_of([
    "1,2024-01-04,X,list,,C,,,2024-06-02",
    "1,someday,X,list,,A",
    "1,2024-01-03,X,list,,B,,,2024-06-01",
  ]) else panic("there's one notice")
  expect notice.day == day("2024-01-04") and notice.source.line == 2
}

test "a notice that's sent twice counts once" {
  expect notices_of(["1,2024-01-02,X,list,,A", "1,2024-01-02,X,list,,A"]).size == 1
}

test "a notice can be canceled, and then issued again" {
  (original, cancel) = ("1,2024-01-02,X,list,,A", "1,,,cancel,,,,,2024-06-01")
  expect notices_of([original, cancel]).is_empty()
  expect notices_of([original, cancel, "1,2024-01-02,X,list,,A,,,2024-06-02"]).size == 1
  expect mistakes([cancel]) == "n:2: there's no notice 1 to cancel"
  expect mistakes([original, "1,,,cancel,,,,,June"]) == "n:3: issued must be a real YYYY-MM-DD"
}

type Market = x | y | z | unnamed
type Issue = original | early | late | unreadable
type Id = a | b
type Filed { id: Id, market: Market, is_cancel: Bool, issue: Issue }

fn Filed.row(self) -> Text {
  market = if @market is :unnamed { "" } else { @market.name }
  kind = if @is_cancel { "cancel" } else { "holiday" }
  issued = ["", "2024-02-01", "2024-03-01", "soon"][Int(@issue)]
  "{@id.name},2024-01-02,{market},{kind},,,,,{issued}"
}

test "an id is refused for its markets if, and only if, its rows name two" (filed: List<Filed>) {
  rows = filed.map(one => one.row())
  messages = mistakes(rows.map(row => row[..]))
  for id in Id.all {
    named = Set.of(
      filed.filter(one => one.id == id and one.market is not :unnamed).map(one => one.market)
    )
    expect messages.contains("notice {id.name} names more than one market") == (named.size > 1)
  }
}

test "an id on one market is refused for its originals if, and only if, they differ" (
  filed: List<Filed>,
) {
  rows = filed.map(one => one.row())
  messages = mistakes(rows.map(row => row[..]))
  for id in Id.all {
    originals =
      Set.of(filed.filter(one => one.id == id and one.issue is :original).map(one => one.row()))
    has_two_markets = messages.contains("notice {id.name} names more than one market")
    expect messages.contains("notice {id.name} has differing versions with no issue date")
      == (originals.size > 1 and not has_two_markets)
  }
}

test "rows with no id aren't taken for one notice on two markets" {
  expect mistakes([",2024-01-02,X,holiday", ",2024-01-02,Y,holiday"]) == "n:2: id is empty"
}

test "stray quotes can't hide the notices between them" {
  text = "id,date,market,kind,old_symbol,new_symbol,note\n"
    + "a,2024-01-01,X,list,,A,\"Acme\n"
    + "1,2024-01-03,X,delist,A,,\n"
    + "b,2024-01-03,X,list,,A,Bolts 5\"\n"
  expect file_mistakes(text) == "n:2: a quote on this row runs on over another notice"
}

test "stray quotes can't hide a notice that has spaces around its kind" {
  text = "id,date,market,kind,old_symbol,new_symbol,note\n"
    + "ACME,2024-01-02,X, list ,,AAA,\"Acme\n"
    + "1,2024-01-04,X, delist ,AAA,,\n"
    + "BOLT,2024-01-04,X, list ,,AAA,Bolts 5\"\n"
  expect file_mistakes(text) == "n:2: a quote on this row runs on over another notice"
}

// A header and notices that are sound, with a column of remarks at that position.
fn table_with_remarks(position: Int) -> List<List<Text>> {
  lines: List<Str> = [
    "kind,id,date,market,old_symbol,new_symbol,issued",
    "list,a,2024-01-01,X,,A,",
    "delist,1,2024-01-03,X,A,,",
    "cancel,1,,,,,2024-02-01",
  ]

  lines.map(line => {
    var cells: List<Text> = line.split(',').map(cell => copy cell)
    cells.insert(position, "remark")
    cells
  })
}

fn text_of(rows: [List<Text>], line_ending: Str = "\n") -> Text {
  rows.map(row => row.join(",")).join(line_ending)
}

test "wherever two quotes fall, the file is refused or each line is still a notice" {
  (before, after) = each(("", ""), (" ", ""), ("", " "), ("\t", "\t"))
  sound = table_with_remarks(each(0, 3, 7)).map(row => row.map(cell => "{before}{cell}{after}"))
  line_ending = each("\n", "\r\n")
  width = sound[0].size
  for opening in 0..sound.size * width {
    for closing in opening..sound.size * width {
      var rows = copy sound
      rows[opening / width][opening % width].insert(0, "\"")
      rows[closing / width][closing % width].add("\"")
      drafts = read_drafts("n", text_of(rows, line_ending)) catch _ { continue }
      expect drafts.map(draft => draft.source.line) == [2, 3, 4]
    }
  }
}

test "a remark may have several lines" {
  var rows = table_with_remarks(each(0, 3, 7))
  at = rows[1].find("remark") else panic("each row has one")
  remark = each(
    "Kind:\nsplit",
    "Bolts, nuts, nails, pins, clips,\nhooks, rods, bars, wire, and a list of others",
    "list,b,2024-01-01,X,,B,,as announced,again",
  )
  rows[1][at] = "\"{remark}\""
  expect read_drafts("n", text_of(rows)).map(draft => draft.id) == ["a", "1", "1"]
}

test "a byte that isn't UTF-8 is reported on its own line, and so is a late header" {
  sound = "id,date,market,kind,new_symbol,note\na,2024-01-01,X,list,A,\n"
  expect file_mistakes(concat([sound, "b,2024-01-01,X,list,B,Nestl", [0xe9], "\n"]))
    == "n:3: the file isn't UTF-8"
  expect file_mistakes("\n\nid,date,kind\n") == "n:3: the header lacks market"
}

test "a refusal names the line that was damaged" {
  damaged = each(0..4)
  damage: List<u8> = each([0xe9], [0xe2, 0x82], [',', 'i', 'd'], ['"'], [',', '"'], ['\r', 'x'])
  ending = each("\n", "\r\n")
  empty_lines = each(0, 2)

  var contents = List<u8>()
  for at, row in table_with_remarks(7) {
    contents.extend(ending.repeat(empty_lines) + row.join(",") + "é")
    if at == damaged { contents.extend(damage) }
    contents.extend(ending)
  }

  expect file_mistakes(contents).starts_with("n:{(damaged + 1) * (empty_lines + 1)}: ")
}
