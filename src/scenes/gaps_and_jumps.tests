// What is reported when no notice explains it.
import server/scenarios { run_command }
import ../main { Expected, command, expect_results, output, saved, with_input }
import ../samples { some_prices, swap_and_reuse }

const two_markets: List<Str> = ["ACME,2024-01-02,X,list,,AAA", "BOLT,2024-01-02,Y,list,,BBB"]

const week_on_x: List<Str> = [
  "2024-01-02,X,AAA,10",
  "2024-01-03,X,AAA,10",
  "2024-01-04,X,AAA,10",
  "2024-01-05,X,AAA,10",
  "2024-01-08,X,AAA,10",
]

test "a gap is cut at a rename, and counts a weekend's trading but not a holiday" with scenarios {
  notice_rows: List<Str> = [
    "ACME,2024-01-02,X,list,,AAA",
    "BOLT,2024-01-02,X,list,,BBB",
    "r,2024-01-04,X,rename,AAA,CCC",
    "h,2024-01-08,X,holiday",
  ]
  price_rows: List<Str> = [
    "2024-01-02,X,BBB,20",
    "2024-01-03,X,BBB,20",
    "2024-01-04,X,BBB,20",
    "2024-01-05,X,BBB,20",
    "2024-01-06,X,BBB,20",
    "2024-01-08,X,BBB,20",
    "2024-01-09,X,BBB,20",
    "2024-01-02,X,AAA,10",
    "2024-01-05,X,CCC,10",
    "2024-01-09,X,CCC,10",
  ]
  with_input(notice_rows, price_rows, () => {
    expect run_command(command) == saved(instruments: 2, assigned: 10, set_aside: 0, gaps: 3)
    expect_results(Expected {
      symbols: [
        "X,AAA,2024-01-02,2024-01-03,ACME",
        "X,BBB,2024-01-02,,BOLT",
        "X,CCC,2024-01-04,,ACME",
      ],
      instruments: [
        "ACME,X,CCC,2024-01-02,,trading,,",
        "BOLT,X,BBB,2024-01-02,,trading,,",
      ],
      history: [
        "ACME,2024-01-02,X,AAA,10,1,1,10.000000,p,9",
        "ACME,2024-01-05,X,CCC,10,1,1,10.000000,p,10",
        "ACME,2024-01-09,X,CCC,10,1,1,10.000000,p,11",
        "BOLT,2024-01-02,X,BBB,20,1,1,20.000000,p,2",
        "BOLT,2024-01-03,X,BBB,20,1,1,20.000000,p,3",
        "BOLT,2024-01-04,X,BBB,20,1,1,20.000000,p,4",
        "BOLT,2024-01-05,X,BBB,20,1,1,20.000000,p,5",
        "BOLT,2024-01-06,X,BBB,20,1,1,20.000000,p,6",
        "BOLT,2024-01-08,X,BBB,20,1,1,20.000000,p,7",
        "BOLT,2024-01-09,X,BBB,20,1,1,20.000000,p,8",
      ],
      gaps: [
        "X,AAA,ACME,2024-01-03,2024-01-03,1",
        "X,CCC,ACME,2024-01-04,2024-01-04,1",
        "X,CCC,ACME,2024-01-06,2024-01-06,1",
      ],
    })
  })
}

test "a market whose prices were left out has a gap" with scenarios {
  with_input(two_markets + ["h,2024-01-04,Y,holiday"], week_on_x, () => {
    expect run_command(command) == saved(instruments: 2, assigned: 5, set_aside: 0, gaps: 1)
    expect output("gaps.csv")[1..] == ["Y,,,2024-01-02,2024-01-08,4"]
  })
}

test "a market whose prices start late and stop early has two gaps" with scenarios {
  with_input(
    two_markets + ["9,2024-01-08,Y,delist,BBB"],
    week_on_x + ["2024-01-03,Y,BBB,20"],
    () => {
      expect run_command(command) == saved(instruments: 2, assigned: 6, set_aside: 0, gaps: 2)
      expect output("gaps.csv")[1..]
        == ["Y,,,2024-01-02,2024-01-02,1", "Y,,,2024-01-04,2024-01-05,2"]
    },
  )
}

test "a run with no assigned price has no gaps" with scenarios {
  with_input(two_markets, ["2024-01-02,X,AAA,n/a", "2024-01-08,Y,ZZZ,10"], () => {
    expect run_command(command) == saved(instruments: 2, assigned: 0, set_aside: 2)
  })
}

test "a swap that no notice announced shows up as two jumps" with scenarios {
  with_input(swap_and_reuse[..2], some_prices[..4], () => {
    expect run_command(command).exit_code == 0
    expect output("jumps.csv") == [
      "instrument,from_date,from_symbol,from_close,to_date,to_symbol,to_close,adjusted_ratio",
      "a,2024-01-02,A,010.25,2024-01-03,A,20.0,1.951220",
      "b,2024-01-02,B,21,2024-01-03,B,10.50,0.500000",
    ]
    expect run_command("{command}2 --jump-percent 99").stdout.contains("jumps: 1\n")
  })
}

test "a jump has to pass --jump-percent once splits are allowed for" with scenarios {
  notice_rows: List<Str> = [
    "ACME,2024-01-02,X,list,,AAA",
    "s,2024-01-05,X,split,AAA,,,2:1",
  ]
  price_rows: List<Str> = [
    "2024-01-02,X,AAA,100",
    "2024-01-03,X,AAA,125",
    "2024-01-04,X,AAA,100",
    "2024-01-05,X,AAA,50",
    "2024-01-08,X,AAA,62.51",
    "2024-01-09,X,AAA,50",
  ]
  with_input(notice_rows, price_rows, () => {
    expect run_command("{command} --jump-percent 25 --places 2")
      == saved(instruments: 1, assigned: 6, set_aside: 0, jumps: 2)
    expect_results(Expected {
      symbols: ["X,AAA,2024-01-02,,ACME"],
      instruments: ["ACME,X,AAA,2024-01-02,,trading,,"],
      history: [
        "ACME,2024-01-02,X,AAA,100,1,2,50.00,p,2",
        "ACME,2024-01-03,X,AAA,125,1,2,62.50,p,3",
        "ACME,2024-01-04,X,AAA,100,1,2,50.00,p,4",
        "ACME,2024-01-05,X,AAA,50,1,1,50.00,p,5",
        "ACME,2024-01-08,X,AAA,62.51,1,1,62.51,p,6",
        "ACME,2024-01-09,X,AAA,50,1,1,50.00,p,7",
      ],
      jumps: [
        "ACME,2024-01-05,AAA,50,2024-01-08,AAA,62.51,1.250200",
        "ACME,2024-01-08,AAA,62.51,2024-01-09,AAA,50,0.799872",
      ],
    })
  })
}
