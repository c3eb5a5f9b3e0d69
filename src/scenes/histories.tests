// How listings, swaps, mergers and splits shape the lookup table and the histories.
import server/scenarios { run_command }
import ../main { Expected, command, expect_results, output, saved, with_input }
import ../samples { some_prices, swap_and_reuse }

test "writes the lookup table and the instruments" with scenarios {
  with_input(swap_and_reuse, some_prices, () => {
    expect run_command(command).exit_code == 0
    expect output("symbols.csv") == [
      "market,symbol,first_day,last_day,instrument",
      "X,A,2024-01-01,2024-01-02,a",
      "X,A,2024-01-03,2024-01-03,b",
      "X,A,2024-01-05,,c",
      "X,B,2024-01-01,2024-01-02,b",
      "X,B,2024-01-03,,a",
    ]
    expect output("instruments.csv") == [
      "instrument,market,symbol,first_day,last_day,status,successor,ratio",
      "a,X,B,2024-01-01,,trading,,",
      "b,X,A,2024-01-01,2024-01-03,delisted,,",
      "c,X,A,2024-01-05,,trading,,",
    ]
  })
}

test "histories follow a swap, and the other rows are set aside" with scenarios {
  with_input(swap_and_reuse, some_prices, () => {
    expect run_command(command) == saved(instruments: 3, assigned: 5, set_aside: 2, gaps: 2)
    expect output("history.csv") == [
      "instrument,date,market,symbol,close,factor_num,factor_den,adjusted_close,file,line",
      "a,2024-01-02,X,A,010.25,1,1,10.250000,p,4",
      "a,2024-01-03,X,B,10.50,1,1,10.500000,p,3",
      "b,2024-01-02,X,B,21,1,1,21.000000,p,5",
      "b,2024-01-03,X,A,20.0,1,1,20.000000,p,2",
      "c,2024-01-05,X,A,5,1,1,5.000000,p,8",
    ]
    expect output("set_aside.csv") == [
      "file,line,reason,date,market,symbol,close,text",
      "p,6,unlisted,2024-01-04,X,A,19,",
      "p,7,bad_date,,,,,\"Friday,X,A,5,\"",
    ]
    expect output("gaps.csv") == [
      "market,symbol,instrument,first_day,last_day,days_missing",
      "X,,,2024-01-04,2024-01-04,1",
      "X,B,a,2024-01-05,2024-01-05,1",
    ]
  })
}

test "a merger ends one history, and names its successor" with scenarios {
  merger: List<Str> = [
    "a,2024-01-01,X,list,,A", "b,2024-01-01,X,list,,B", "1,2024-01-03,X,merge,A,B,,0.5:1",
  ]
  with_input(merger, some_prices, () => {
    expect run_command(command).exit_code == 0
    expect output("instruments.csv")[1] == "a,X,A,2024-01-01,2024-01-02,merged,b,1:2"
    expect output("history.csv")[1..].map(line => line[..12])
      == ["a,2024-01-02", "b,2024-01-02", "b,2024-01-03"]
  })
}

test "a merger ends a history, and a move to another market continues one" with scenarios {
  notice_rows: List<Str> = [
    "ACME,2024-01-02,X,list,,AAA",
    "BOLT,2024-01-02,X,list,,BBB",
    "CORK,2024-01-02,X,list,,CCC",
    "m,2024-01-04,X,merge,AAA,BBB,,1:2",
    "d,2024-01-03,X,delist,CCC",
    "r,2024-01-04,Y,relist,,ZZZ,CORK",
  ]
  price_rows: List<Str> = [
    "2024-01-02,X,AAA,10",
    "2024-01-03,X,AAA,10",
    "2024-01-04,X,AAA,10",
    "2024-01-02,X,BBB,20",
    "2024-01-03,X,BBB,20",
    "2024-01-04,X,BBB,20",
    "2024-01-02,X,CCC,5",
    "2024-01-03,X,CCC,5",
    "2024-01-04,Y,ZZZ,50",
  ]
  with_input(notice_rows, price_rows, () => {
    expect run_command(command) == saved(instruments: 3, assigned: 7, set_aside: 2, jumps: 1)
    expect_results(Expected {
      symbols: [
        "X,AAA,2024-01-02,2024-01-03,ACME",
        "X,BBB,2024-01-02,,BOLT",
        "X,CCC,2024-01-02,2024-01-02,CORK",
        "Y,ZZZ,2024-01-04,,CORK",
      ],
      instruments: [
        "ACME,X,AAA,2024-01-02,2024-01-03,merged,BOLT,1:2",
        "BOLT,X,BBB,2024-01-02,,trading,,",
        "CORK,Y,ZZZ,2024-01-02,,trading,,",
      ],
      history: [
        "ACME,2024-01-02,X,AAA,10,1,1,10.000000,p,2",
        "ACME,2024-01-03,X,AAA,10,1,1,10.000000,p,3",
        "BOLT,2024-01-02,X,BBB,20,1,1,20.000000,p,5",
        "BOLT,2024-01-03,X,BBB,20,1,1,20.000000,p,6",
        "BOLT,2024-01-04,X,BBB,20,1,1,20.000000,p,7",
        "CORK,2024-01-02,X,CCC,5,1,1,5.000000,p,8",
        "CORK,2024-01-04,Y,ZZZ,50,1,1,50.000000,p,10",
      ],
      set_aside: [
        "p,4,unlisted,2024-01-04,X,AAA,10,",
        "p,9,unlisted,2024-01-03,X,CCC,5,",
      ],
      jumps: ["CORK,2024-01-02,CCC,5,2024-01-04,ZZZ,50,10.000000"],
    })
  })
}

test "a split adjusts its instrument's earlier prices, under any symbol" with scenarios {
  with_input(swap_and_reuse + ["4,2024-01-03,X,split,,B,,3:1"], some_prices, () => {
    expect run_command("{command} --places 2").exit_code == 0
    expect output("history.csv")[1..4] == [
      "a,2024-01-02,X,A,010.25,1,3,3.42,p,4",
      "a,2024-01-03,X,B,10.50,1,1,10.50,p,3",
      "b,2024-01-02,X,B,21,1,1,21.00,p,5",
    ]
  })
}

test "every result has the close just as it was written" with scenarios {
  odd_closes: List<Str> = [
    "2024-01-01,X,A, 010.50\t",
    "2024-01-02,X,A,\" 30. \"",
    "2024-01-02,X,A,  30.00 ",
    "2024-01-02,X,B,\" N/A \"\"x\"\"\"",
    " Friday,X,A, 5, ",
  ]
  with_input(swap_and_reuse, odd_closes, () => {
    expect run_command(command).exit_code == 0
    expect output("history.csv")[1..] == [
      "a,2024-01-01,X,A, 010.50\t,1,1,10.500000,p,2",
      "a,2024-01-02,X,A, 30. ,1,1,30.000000,p,3",
    ]
    expect output("set_aside.csv")[1..] == [
      "p,4,duplicate,2024-01-02,X,A,  30.00 ,",
      "p,5,bad_price,2024-01-02,X,B,\" N/A \"\"x\"\"\",",
      "p,6,bad_date,,,,,\" Friday,X,A, 5, \"",
    ]
    expect output("jumps.csv")[1..] == ["a,2024-01-01,A, 010.50\t,2024-01-02,A, 30. ,2.857143"]
  })
}
