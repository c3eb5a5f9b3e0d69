// What --bars adds to the results.
import server/scenarios { run_command, write_file }
import ../main {
  Expected, command, expect_results, output, raw_bars, saved, with_bar_counts, with_input,
}
import ../samples { acme, bar_header, csv_file, price_header }

// Writes the price files p and p2, runs with --bars, and expects the summary's counts.
fn run_with_bars(p: [Str], p2: Str, assigned: Int, set_aside: Int, whole: Int, problems: Int) {
  write_file("p", "{bar_header}\n{p.join("\n")}\n")
  write_file("p2", p2)
  expect run_command("{command} --prices p2 --bars")
    == with_bar_counts(saved(1, assigned, set_aside), whole, problems)
}

test "bars follow a swap, and a split divides prices and multiplies volumes" with scenarios {
  swap_and_split: List<Str> = [
    "ACME,2024-01-02,X,list,,AAA",
    "BOLT,2024-01-02,X,list,,BBB",
    "r1,2024-01-03,X,rename,AAA,BBB",
    "r2,2024-01-03,X,rename,BBB,AAA",
    "s,2024-01-04,X,split,BBB,,,3:1",
  ]
  with_input(swap_and_split, [], () => {
    write_file("p", csv_file(bar_header, [
      "2024-01-02,X,AAA,89,92,88,90,100",
      "2024-01-02,X,BBB,5,5,5,5,10",
      "2024-01-03,X,BBB,0,0.00,0,90,0",
      "2024-01-03,X,AAA,5,6,5,5.5,20",
      "2024-01-04,X,BBB,30,31,29,30,300",
      "2024-01-04,X,AAA,5.5,6,5,6,2.5",
    ]))

    expect run_command("{command} --bars")
      == with_bar_counts(saved(instruments: 2, assigned: 6, set_aside: 0), whole: 5, problems: 0)
    expect output("history.csv")[..3] == [
      "instrument,date,market,symbol,close,factor_num,factor_den,adjusted_close,file,line,"
        + "open,high,low,volume,adjusted_open,adjusted_high,adjusted_low,adjusted_volume",
      "ACME,2024-01-02,X,AAA,90,1,3,30.000000,p,2,89,92,88,100,"
        + "29.666667,30.666667,29.333333,300.000000",
      "ACME,2024-01-03,X,BBB,90,1,3,30.000000,p,4,,,,0,,,,0.000000",
    ]
    expect output("bar_problems.csv") == ["instrument,date,column,problem,cell,file,line"]
  })
}

test "a row that's set aside keeps its own bar, unless it couldn't be read" with scenarios {
  with_input(acme, ["2024-01-02,X,ZZZ,7"], () => {
    (bad_price, bad_date) =
      ("2024-01-02,X,AAA, 1 ,junk,0,n/a,\"1,000\",", "Friday,X,AAA,1,2,3,4,5,")
    write_file("p2", "{bar_header}\n{bad_price}\n{bad_date}\n")
    expect run_command("{command} --prices p2 --bars").exit_code == 0
    expect output("set_aside.csv") == [
      "file,line,reason,date,market,symbol,close,text,open,high,low,volume",
      "p,2,unlisted,2024-01-02,X,ZZZ,7,,,,,",
      "p2,2,bad_price,2024-01-02,X,AAA,n/a,, 1 ,junk,0,\"1,000\"",
      "p2,3,bad_date,,,,,\"Friday,X,AAA,1,2,3,4,5,\",,,,",
    ]
  })
}

test "bad values and prices out of range are left out and listed" with scenarios {
  p: List<Str> = [
    "2024-01-02,X,AAA,10,11,9,10,\"1,000\",",
    "2024-01-03,X,AAA,10,10.5,9,10.51,100,",
    "2024-01-04,X,AAA,N/A,11,9,10,-5,",
    "2024-01-05,X,AAA,9,,9.5,10,100,",
    "2024-01-08,X,AAA, 10 ,10.0,10.00,10,100,",
    "2024-01-08,X,ZZZ,junk,1,2,3,junk,",
  ]
  with_input(acme, [], () => {
    run_with_bars(p, price_header, assigned: 5, set_aside: 1, whole: 1, problems: 8)
    expect raw_bars() == ["10,11,9,", ",,,100", ",11,9,", ",,,100", " 10 ,10.0,10.00,100"]
    expect output("bar_problems.csv")[1..] == [
      "ACME,2024-01-02,volume,bad_value,\"1,000\",p,2",
      "ACME,2024-01-03,open,out_of_range,10,p,3",
      "ACME,2024-01-03,high,out_of_range,10.5,p,3",
      "ACME,2024-01-03,low,out_of_range,9,p,3",
      "ACME,2024-01-04,open,bad_value,N/A,p,4",
      "ACME,2024-01-04,volume,bad_value,-5,p,4",
      "ACME,2024-01-05,open,out_of_range,9,p,5",
      "ACME,2024-01-05,low,out_of_range,9.5,p,5",
    ]
  })
}

test "duplicates fill in each other's blanks, and may dispute a value" with scenarios {
  p: List<Str> = ["2024-01-02,X,AAA,,11,9,10,100,", "2024-01-03,X,AAA,10,11,9,10,100,"]
  p2 = csv_file("date,market,symbol,close,Open,Volume", [
    "2024-01-03,X,AAA,10.0,10.00,1000",
    "2024-01-02,X,AAA,10,9.5,100.0",
  ])
  with_input(acme, [], () => {
    run_with_bars(p, p2, assigned: 2, set_aside: 2, whole: 1, problems: 2)
    expect raw_bars() == ["9.5,11,9,100", "10,11,9,"]
    expect output("bar_problems.csv")[1..] == [
      "ACME,2024-01-03,volume,disputed,100,p,3",
      "ACME,2024-01-03,volume,disputed,1000,p2,2",
    ]
  })
}

test "of a bar's equal values the first that was read is used, even if its close is missing"
    with scenarios {
  p: List<Str> = ["2024-01-02,X,AAA,10.0,,,N/A,100,"]
  p2 = csv_file(bar_header, ["2024-01-02,X,AAA,10,11,9,10,200", "2024-01-02,X,AAA,,11.0,,,300"])
  with_input(acme, [], () => {
    run_with_bars(p, p2, assigned: 1, set_aside: 2, whole: 0, problems: 3)
    expect raw_bars() == ["10.0,11,9,"]
    expect output("bar_problems.csv")[1..].map(line => line.split(',').list()[4])
      == ["100", "200", "300"]
  })
}

test "a row with a missing close can still supply or dispute a bar's values" with scenarios {
  p: List<Str> = ["2024-01-02,X,AAA,10,11,9,10,100,", "2024-01-03,X,AAA,10,11,9,10,,"]
  p2 = csv_file(bar_header, ["2024-01-02,X,AAA,0,0,0,0,0", "2024-01-03,X,AAA,,,,,150"])
  with_input(acme, [], () => {
    run_with_bars(p, p2, assigned: 2, set_aside: 2, whole: 1, problems: 2)
    expect raw_bars() == ["10,11,9,", "10,11,9,150"]
  })
}

test "a correction replaces just the columns that its file has" with scenarios {
  p: List<Str> = [
    "2024-01-02,X,AAA,10,11,9,10,100,",
    "2024-01-03,X,AAA,10,11,9,10,100,",
    "2024-01-04,X,AAA,10,11,9,10,100,",
    "2024-01-04,X,AAA,10,11,9,10,,2024-02-01",
    "2024-01-05,X,AAA,10,11,9,10,200,2024-02-01",
    "2024-01-05,X,AAA,10,1,9,10,junk,",
  ]
  p2 = csv_file(price_header, [
    "2024-01-02,X,AAA,10.20,2024-02-01", "2024-01-03,X,AAA,12,2024-02-01",
  ])
  with_input(acme, [], () => {
    run_with_bars(p, p2, assigned: 4, set_aside: 4, whole: 2, problems: 3)
    expect raw_bars() == ["10,11,9,100", ",,,100", "10,11,9,", "10,11,9,200"]
  })
}

test "a correction that ends a conflict of closes doesn't settle the other columns" with scenarios {
  p: List<Str> = [
    "2024-01-02,X,AAA,10,11,9,10,100,",
    "2024-01-02,X,AAA,10,9.5,9,9.5,100,",
    "2024-01-03,X,AAA,10,11,9,10,N/A,",
    "2024-01-03,X,AAA,10,11,9,10,70,",
  ]
  p2 = csv_file(price_header, ["2024-01-02,X,AAA,10,2024-02-01"])
  with_input(acme, [], () => {
    run_with_bars(p, p2, assigned: 2, set_aside: 3, whole: 1, problems: 3)
    expect raw_bars() == ["10,,9,100", "10,11,9,70"]
  })
}

test "a cancellation withdraws the whole bar, and only assigned prices have problems"
    with scenarios {
  p: List<Str> = [
    "2024-01-02,X,AAA,10,11,9,10,100,",
    "2024-01-03,X,AAA,10,11,9,10,100,",
    "2024-01-03,X,AAA,10,12,9,11,150,2024-03-01",
    "2024-01-04,X,AAA,10,1,9,10,junk,",
    "2024-01-05,X,AAA,10,11,9,10,100,",
    "2024-01-05,X,AAA,10,11,9,10.5,200,",
  ]
  p2 = csv_file(price_header, [
    "2024-01-02,X,AAA,cancel,2024-02-01",
    "2024-01-02,X,AAA,10,2024-03-01",
    "2024-01-03,X,AAA,cancel,2024-02-01",
    "2024-01-04,X,AAA,10,soon",
  ])
  with_input(acme, [], () => {
    run_with_bars(p, p2, assigned: 2, set_aside: 8, whole: 1, problems: 0)
    expect raw_bars() == [",,,", "10,12,9,150"]
  })
}

test "neither a missing close nor CANCEL in capitals withdraws a bar" with scenarios {
  with_input(acme, [], () => {
    write_file("p", csv_file("date,market,symbol,open,high,low,close,volume", [
      "2024-01-02,X,AAA,10.0,,,N/A,100",
      "2024-01-02,X,AAA,10,11,9,10",
      "2024-01-03,X,AAA,10,11,9,,100",
      "2024-01-03,X,AAA,10,11,9,N/A,100",
      "2024-01-04,X,AAA,10,11,9,10,100",
      "2024-01-05,X,AAA,10,11,9,10,100",
    ]))

    write_file("p2", csv_file(price_header, [
      "2024-01-04,X,AAA,0,2024-02-01",
      "2024-01-05,X,AAA,CANCEL,2024-02-01",
      "2024-01-05,X,AAA,10.5,2024-03-01",
    ]))

    plain = saved(instruments: 1, assigned: 2, set_aside: 7, gaps: 1)
    expect run_command("{command} --prices p2 --bars")
      == with_bar_counts(plain, whole: 2, problems: 0)
    expect_results(Expected {
      symbols: ["X,AAA,2024-01-02,,ACME"],
      instruments: ["ACME,X,AAA,2024-01-02,,trading,,"],
      history: [
        "ACME,2024-01-02,X,AAA,10,1,1,10.000000,p,3,10.0,11,9,100,"
          + "10.000000,11.000000,9.000000,100.000000",
        "ACME,2024-01-05,X,AAA,10.5,1,1,10.500000,p2,4,10,11,9,100,"
          + "10.000000,11.000000,9.000000,100.000000",
      ],
      set_aside: [
        "p,2,bad_price,2024-01-02,X,AAA,N/A,,10.0,,,100",
        "p,4,conflict,2024-01-03,X,AAA,,,10,11,9,100",
        "p,5,conflict,2024-01-03,X,AAA,N/A,,10,11,9,100",
        "p,6,superseded,2024-01-04,X,AAA,10,,10,11,9,100",
        "p,7,superseded,2024-01-05,X,AAA,10,,10,11,9,100",
        "p2,2,bad_price,2024-01-04,X,AAA,0,,,,,",
        "p2,3,superseded,2024-01-05,X,AAA,CANCEL,,,,,",
      ],
      gaps: ["X,,,2024-01-03,2024-01-04,2"],
      bar_problems: [],
    })
  })
}
