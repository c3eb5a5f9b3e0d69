// Which listed symbol a row counts for with --loose-symbols.
import server/scenarios { run_command, write_file }
import ../main {
  Expected, command, expect_results, output, raw_bars, refused, saved, with_bar_counts, with_input,
}
import ../samples { csv_file }

const berk: List<Str> = ["BERK,2024-01-02,X,list,,BRK.B"]

const agm_twins: List<Str> = ["A1,2024-01-02,X,list,,AGM.A", "A2,2024-01-02,X,list,,AGM-A"]

const vendor_prices: List<Str> = [
  "2024-01-02,X,brk-b,10",
  "2024-01-03,X,BRK/B,11",
  "2024-01-04,X, BRK B ,12",
  "2024-01-05,X,BRK.B,13",
  "2024-01-08,X,BRKB,14",
]

// Runs with --loose-symbols, and expects the summary's counts.
fn run_loosely(instruments: Int, assigned: Int, set_aside: Int, gaps: Int = 0) {
  expect run_command("{command} --loose-symbols") == saved(instruments, assigned, set_aside, gaps)
}

test "a vendor's spelling is only matched with --loose-symbols" with scenarios {
  with_input(berk, vendor_prices, () => {
    run_loosely(instruments: 1, assigned: 4, set_aside: 1)
    expect output("history.csv")[1] == "BERK,2024-01-02,X,BRK.B,10,1,1,10.000000,p,2"
    expect output("set_aside.csv")[1..] == ["p,6,unlisted,2024-01-08,X,BRKB,14,"]

    expect run_command("{command}2") == saved(instruments: 1, assigned: 1, set_aside: 4)
    expect run_command("--help").stdout.contains("--loose-symbols")
  })
}

test "loose spellings follow a rename and a reused symbol" with scenarios {
  rename_and_reuse: List<Str> = [
    "ACME,2024-01-02,X,list,,AC.A",
    "r,2024-01-04,X,rename,AC.A,AM.A",
    "s,2024-01-04,X,split,AC.A,,,2:1",
    "CORK,2024-01-05,X,list,,AC.A",
  ]
  price_rows: List<Str> = [
    "2024-01-02,X,ac-a,100",
    "2024-01-03,X,ac-a,100",
    "2024-01-03,X,am-a,100",
    "2024-01-04,X,ac-a,50",
    "2024-01-04,X,am-a,50",
    "2024-01-05,X,am-a,50",
    "2024-01-05,X,ac-a,7",
  ]
  with_input(rename_and_reuse, price_rows, () => {
    run_loosely(instruments: 2, assigned: 5, set_aside: 2)
    expect output("history.csv")[1..] == [
      "ACME,2024-01-02,X,AC.A,100,1,2,50.000000,p,2",
      "ACME,2024-01-03,X,AC.A,100,1,2,50.000000,p,3",
      "ACME,2024-01-04,X,AM.A,50,1,1,50.000000,p,6",
      "ACME,2024-01-05,X,AM.A,50,1,1,50.000000,p,7",
      "CORK,2024-01-05,X,AC.A,7,1,1,7.000000,p,8",
    ]
  })
}

test "markets, other letters and other marks are still compared exactly" with scenarios {
  price_rows: List<Str> = [
    "2024-01-02,X,NDA SE,10",
    "2024-01-02,X,Ør/b,20",
    "2024-01-03,x,NDA SE,10",
    "2024-01-03,X,øR.B,20",
    "2024-01-03,X,NDA_SE,10",
    "2024-01-03,X,NDA--SE,10",
  ]
  with_input(["NORD,2024-01-02,X,list,,nda-se", "ORST,2024-01-02,X,list,,ØR.B"], price_rows, () => {
    run_loosely(instruments: 2, assigned: 2, set_aside: 4)
    expect output("history.csv")[1..] == [
      "NORD,2024-01-02,X,nda-se,10,1,1,10.000000,p,2",
      "ORST,2024-01-02,X,ØR.B,20,1,1,20.000000,p,3",
    ]
  })
}

test "a notice's symbol is still compared exactly" with scenarios {
  with_input(berk + ["d,2024-01-04,X,delist,brk-b"], vendor_prices, () => {
    expect run_command("{command} --loose-symbols")
      == refused("n:3: notice d: no instrument has X:brk-b on 2024-01-03")
  })
}

test "a row can repeat, correct, dispute or cancel one with another spelling" with scenarios {
  price_rows: List<Str> = [
    "2024-01-02,X,BRK.B,10",
    "2024-01-02,X,brk-b,10.0",
    "2024-01-03,X,BRK.B,110",
    "2024-01-03,X,BRK-B,11,2024-02-01",
    "2024-01-04,X,BRK.B,11",
    "2024-01-04,X,BRK/B,12",
    "2024-01-05,X,BRK.B,11",
    "2024-01-05,X,BRK B,cancel,2024-02-01",
    "2024-01-08,X,BRK.B,12",
  ]
  with_input(berk, price_rows, () => {
    run_loosely(instruments: 1, assigned: 3, set_aside: 6, gaps: 1)
    expect output("set_aside.csv")[1..] == [
      "p,3,duplicate,2024-01-02,X,brk-b,10.0,",
      "p,4,superseded,2024-01-03,X,BRK.B,110,",
      "p,6,conflict,2024-01-04,X,BRK.B,11,",
      "p,7,conflict,2024-01-04,X,BRK/B,12,",
      "p,8,superseded,2024-01-05,X,BRK.B,11,",
      "p,9,cancellation,2024-01-05,X,BRK B,cancel,",
    ]
  })
}

test "an unreadable issue date casts doubt on every spelling of a listed symbol" with scenarios {
  price_rows: List<Str> = [
    "2024-01-02,X,BRK.B,10", "2024-01-02,X,BRK/B,10", "2024-01-02,X,brk-b,11,soon",
  ]
  with_input(berk, price_rows, () => {
    run_loosely(instruments: 1, assigned: 0, set_aside: 3)
    expect output("set_aside.csv")[1..] == [
      "p,2,in_doubt,2024-01-02,X,BRK.B,10,",
      "p,3,in_doubt,2024-01-02,X,BRK/B,10,",
      "p,4,bad_issued,,,,,\"2024-01-02,X,brk-b,11,soon\"",
    ]
  })
}

test "a row with another spelling can supply or dispute a bar's values" with scenarios {
  with_input(berk, [], () => {
    write_file("p", csv_file("date,market,symbol,close,open,high,low", [
      "2024-01-02,X,BRK.B,10,10,11,9", "2024-01-03,X,BRK.B,10,10,11,9",
    ]))

    write_file("p2", csv_file("date,market,symbol,close,volume,high", [
      "2024-01-02,X,brk-b,10,100,11", "2024-01-03,X,brk-b,10,200,12",
    ]))

    expect run_command("{command} --prices p2 --loose-symbols --bars")
      == with_bar_counts(saved(instruments: 1, assigned: 2, set_aside: 2), whole: 1, problems: 2)
    expect raw_bars() == ["10,11,9,100", "10,,9,200"]
  })
}

test "rows that are alike to no listed symbol don't affect each other" with scenarios {
  price_rows: List<Str> = [
    "2024-01-01,X,BRK.B,10",
    "2024-01-01,X,brk-b,11,2024-02-01",
    "2024-01-01,X,BRK/B,12,soon",
  ]
  with_input(berk, price_rows, () => {
    run_loosely(instruments: 1, assigned: 0, set_aside: 3)
    expect output("set_aside.csv")[1..3]
      == ["p,2,unlisted,2024-01-01,X,BRK.B,10,", "p,3,unlisted,2024-01-01,X,brk-b,11,"]
  })
}

test "a delisted company's rows stay out of the history of one that's spelled alike"
    with scenarios {
  price_rows: List<Str> = [
    "2024-01-04,X,AGM.A,10",
    "2024-01-04,X,AGM-A,200",
    "2024-01-05,X,AGM.A,10",
    "2024-01-05,X,AGM-A,200",
    "2024-01-08,X,AGM.A,10",
    "2024-01-08,X,AGM-A,202,2024-02-01",
    "2024-01-09,X,AGM.A,10",
    "2024-01-09,X,AGM-A,cancel,2024-02-01",
    "2024-01-10,X,agm/a,11",
    "2024-01-11,X,AGM-A,201",
  ]
  with_input(agm_twins + ["d,2024-01-05,X,delist,AGM-A"], price_rows, () => {
    run_loosely(instruments: 2, assigned: 6, set_aside: 4)
    expect output("set_aside.csv")[1..] == [
      "p,5,unlisted,2024-01-05,X,AGM-A,200,",
      "p,7,unlisted,2024-01-08,X,AGM-A,202,",
      "p,9,cancellation,2024-01-09,X,AGM-A,cancel,",
      "p,11,unlisted,2024-01-11,X,AGM-A,201,",
    ]
  })
}

test "a company's own spellings match across a rename, but its predecessor's doesn't"
    with scenarios {
  notice_rows = berk + [
    "r,2024-01-04,X,rename,BRK.B,BRK-B",
    "OLD,2024-01-02,X,list,,AC-A",
    "d,2024-01-03,X,delist,AC-A",
    "NEW,2024-01-04,X,list,,AC.A",
  ]
  price_rows: List<Str> = [
    "2024-01-02,X,BRK-B,10",
    "2024-01-03,X,BRK-B,10",
    "2024-01-04,X,BRK.B,10",
    "2024-01-05,X,BRK.B,10",
    "2024-01-02,X,AC-A,50",
    "2024-01-04,X,AC-A,51",
    "2024-01-05,X,ac/a,7",
  ]
  with_input(notice_rows, price_rows, () => {
    run_loosely(instruments: 3, assigned: 6, set_aside: 1, gaps: 1)
    expect output("set_aside.csv")[1..] == ["p,7,unlisted,2024-01-04,X,AC-A,51,"]
  })
}

test "two companies whose symbols are alike never get each other's prices" with scenarios {
  price_rows: List<Str> = [
    "2024-01-02,X,BRK.B,10",
    "2024-01-02,X,BRK-B,500",
    "2024-01-02,X,BRK/B,11",
    "2024-01-03,X,BRK.B,10",
    "2024-01-03,X,BRK/B,11,2024-02-01",
    "2024-01-03,X,brk.b,12,soon",
  ]
  with_input(berk + ["TWIN,2024-01-02,X,list,,BRK-B"], price_rows, () => {
    run_loosely(instruments: 2, assigned: 2, set_aside: 4)
    expect output("history.csv")[1..] == [
      "BERK,2024-01-02,X,BRK.B,10,1,1,10.000000,p,2",
      "TWIN,2024-01-02,X,BRK-B,500,1,1,500.000000,p,3",
    ]
    expect output("set_aside.csv")[1..4] == [
      "p,4,ambiguous,2024-01-02,X,BRK/B,11,",
      "p,5,in_doubt,2024-01-03,X,BRK.B,10,",
      "p,6,ambiguous,2024-01-03,X,BRK/B,11,",
    ]
  })
}

test "a correction that could be either of two companies' puts both prices in doubt"
    with scenarios {
  price_rows: List<Str> = [
    "2024-01-02,X,AGM.A,10",
    "2024-01-02,X,AGM-A,20",
    "2024-01-02,X,agm/a,11",
    "2024-01-03,X,AGM.A,10",
    "2024-01-03,X,AGM-A,20",
    "2024-01-03,X,AGM/A,11,2024-02-01",
    "2024-01-04,X,AGM.A,10",
    "2024-01-04,X,AGM-A,20",
    "2024-01-04,X,AGM A,cancel,2024-02-01",
    "2024-01-04,X,AGM.A,12,2024-03-01",
    "2024-01-05,X,AGM.A,10",
    "2024-01-05,X,AGM-A,20",
    "2024-01-05,X,agm.a,11,soon",
    "2024-01-08,X,AGM.A,10",
    "2024-01-08,X,AGM-A,20",
  ]
  with_input(agm_twins, price_rows, () => {
    run_loosely(instruments: 2, assigned: 4, set_aside: 11, gaps: 1)
    expect output("set_aside.csv")[1..] == [
      "p,4,ambiguous,2024-01-02,X,agm/a,11,",
      "p,5,in_doubt,2024-01-03,X,AGM.A,10,",
      "p,6,in_doubt,2024-01-03,X,AGM-A,20,",
      "p,7,ambiguous,2024-01-03,X,AGM/A,11,",
      "p,8,in_doubt,2024-01-04,X,AGM.A,10,",
      "p,9,in_doubt,2024-01-04,X,AGM-A,20,",
      "p,10,ambiguous,2024-01-04,X,AGM A,cancel,",
      "p,11,in_doubt,2024-01-04,X,AGM.A,12,",
      "p,12,in_doubt,2024-01-05,X,AGM.A,10,",
      "p,13,in_doubt,2024-01-05,X,AGM-A,20,",
      "p,14,bad_issued,,,,,\"2024-01-05,X,agm.a,11,soon\"",
    ]
  })
}

test "a company's former spelling is ambiguous once another's symbol is alike too" with scenarios {
  notice_rows: List<Str> = [
    "BERK,2024-01-02,X,list,,BRK.B",
    "r,2024-01-03,X,rename,BRK.B,BRK-B",
    "TWIN,2024-01-03,X,list,,BRK/B",
  ]
  price_rows: List<Str> = [
    "2024-01-02,X,BRK.B,10",
    "2024-01-02,X,BRK/B,500",
    "2024-01-03,X,BRK-B,10",
    "2024-01-03,X,BRK/B,500",
    "2024-01-03,X,BRK.B,11,2024-02-01",
    "2024-01-04,X,BRK-B,10",
    "2024-01-04,X,BRK/B,500",
    "2024-01-04,X,BRK.B,11",
  ]
  with_input(notice_rows, price_rows, () => {
    expect run_command("{command} --loose-symbols")
      == saved(instruments: 2, assigned: 3, set_aside: 5, gaps: 1)
    expect_results(Expected {
      symbols: [
        "X,BRK-B,2024-01-03,,BERK",
        "X,BRK.B,2024-01-02,2024-01-02,BERK",
        "X,BRK/B,2024-01-03,,TWIN",
      ],
      instruments: [
        "BERK,X,BRK-B,2024-01-02,,trading,,",
        "TWIN,X,BRK/B,2024-01-03,,trading,,",
      ],
      history: [
        "BERK,2024-01-02,X,BRK.B,10,1,1,10.000000,p,2",
        "BERK,2024-01-04,X,BRK-B,10,1,1,10.000000,p,7",
        "TWIN,2024-01-04,X,BRK/B,500,1,1,500.000000,p,8",
      ],
      set_aside: [
        "p,3,unlisted,2024-01-02,X,BRK/B,500,",
        "p,4,in_doubt,2024-01-03,X,BRK-B,10,",
        "p,5,in_doubt,2024-01-03,X,BRK/B,500,",
        "p,6,ambiguous,2024-01-03,X,BRK.B,11,",
        "p,9,ambiguous,2024-01-04,X,BRK.B,11,",
      ],
      gaps: ["X,,,2024-01-03,2024-01-03,1"],
    })
  })
}

test "a reserved spelling is never ambiguous, and is out of reach of one that is" with scenarios {
  price_rows: List<Str> = [
    "2024-01-02,X,AGM.A,10",
    "2024-01-02,X,AGM/A,30,2024-02-01",
    "2024-01-02,X,AGM/A,30,soon",
    "2024-01-03,X,AGM/A,30",
    "2024-01-03,X,agm a,11,2024-02-01",
  ]
  with_input(agm_twins + ["A3,2024-06-03,X,list,,AGM/A"], price_rows, () => {
    run_loosely(instruments: 3, assigned: 1, set_aside: 4, gaps: 1)
    expect output("set_aside.csv")[1..].map(line => line.split(',').list()[2])
      == ["in_doubt", "bad_issued", "unlisted", "ambiguous"]
  })
}
