// Which of the rows for one symbol and day gives its price.
import server/scenarios { run_command, write_file }
import ../main { command, output, saved, with_input }
import ../samples { acme, csv_file, notice_header, price_header, some_prices, swap_and_reuse }

test "every file is read, and corrections win in either order of the files" with scenarios {
  with_input(swap_and_reuse[..2], some_prices[2..4], () => {
    write_file("late_n", csv_file(notice_header, ["b,2024-01-01,X,list,,C,,,2024-02-01"]))
    write_file("late_p", csv_file(price_header, ["2024-01-02,X,A,11,2024-02-01"]))
    write_file("more_p", csv_file(price_header, ["2024-01-02,X,C,7"]))
    files = each(
      "--notices n --notices late_n --prices p --prices late_p --prices more_p",
      "--notices late_n --notices n --prices more_p --prices late_p --prices p",
    )

    expect run_command("{files} --out out").exit_code == 0
    expect output("history.csv")[1..] == [
      "a,2024-01-02,X,A,11,1,1,11.000000,late_p,2",
      "b,2024-01-02,X,C,7,1,1,7.000000,more_p,2",
    ]
    expect output("set_aside.csv")[1..] == [
      "p,2,superseded,2024-01-02,X,A,010.25,",
      "p,3,unlisted,2024-01-02,X,B,21,",
    ]
  })
}

test "a file that's given twice has each of its prices assigned once" with scenarios {
  with_input(swap_and_reuse, some_prices[..1], () => {
    expect run_command("{command} --prices p --notices n").exit_code == 0
    expect output("history.csv")[1..] == ["b,2024-01-03,X,A,20.0,1,1,20.000000,p,2"]
    expect output("set_aside.csv")[1..] == ["p,2,duplicate,2024-01-03,X,A,20.0,"]
  })
}

test "one vendor's missing close doesn't knock out another's good one" with scenarios {
  price_rows: List<Str> = [
    "2024-01-02,X,AAA,",
    "2024-01-03,X,AAA,N/A",
    "2024-01-04,X,AAA,0.00",
    "2024-01-05,X,AAA,\"1,000\",",
    "2024-01-08,X,AAA,CANCEL",
    "2024-01-09,X,AAA,,2024-02-01",
  ]
  with_input(acme, price_rows, () => {
    good = [2, 3, 4, 5, 8, 9, 10].map(day => "2024-01-{day.zero_pad(2)},X,AAA,10")
    write_file("p2", csv_file(price_header, good.map(row => row[..])))
    expect run_command("{command} --prices p2")
      == saved(instruments: 1, assigned: 4, set_aside: 9, gaps: 1)
    expect output("set_aside.csv")[1..].map(line => line.split(',').list()[..3].join(",")) == [
      "p,2,bad_price", "p,3,bad_price", "p,4,bad_price", "p,5,conflict", "p,6,conflict",
      "p,7,bad_price", "p2,5,conflict", "p2,6,conflict", "p2,7,superseded",
    ]
  })
}

test "a correction with an unreadable issue date keeps the old price out" with scenarios {
  price_rows: List<Str> = [
    "2024-01-02,X,AAA,10",
    "2024-01-03,X,AAA,12",
    "2024-01-03,X,AAA,10.20,2024-02-01T10:00",
    "2024-01-04,X,AAA,10",
  ]
  with_input(["ACME,2024-01-02,X,list,,AAA"], price_rows, () => {
    expect run_command(command) == saved(instruments: 1, assigned: 2, set_aside: 2, gaps: 1)
    expect output("set_aside.csv")[1..] == [
      "p,3,in_doubt,2024-01-03,X,AAA,12,",
      "p,4,bad_issued,,,,,\"2024-01-03,X,AAA,10.20,2024-02-01T10:00\"",
    ]
    expect output("gaps.csv")[1..] == ["X,,,2024-01-03,2024-01-03,1"]
  })
}

test "doubt reaches other files, and a row that's bad CSV casts none" with scenarios {
  with_input(["ACME,2024-01-02,X,list,,AAA", "CORK,2024-01-02,X,list,,CCC"], [], () => {
    (doubtful, too_wide) =
      ("2024-01-03, X , AAA ,cancel,soon", "2024-01-02,X,CCC,6,2024-02-01,extra")
    write_file("p", "{price_header}\n{doubtful}\n{too_wide}\n")
    write_file("p2", csv_file(price_header, [
      "2024-01-02,X,AAA,10",
      "2024-01-03,X,AAA,12",
      "2024-01-03,X,AAA,11,2024-03-01",
      "2024-01-02,X,CCC,5",
      "2024-01-03,X,CCC,5",
    ]))

    expect run_command("{command} --prices p2")
      == saved(instruments: 2, assigned: 3, set_aside: 4, gaps: 1)
    expect output("set_aside.csv")[1..] == [
      "p,2,bad_issued,,,,,\"{doubtful}\"",
      "p,3,bad_csv,,,,,\"{too_wide}\"",
      "p2,3,in_doubt,2024-01-03,X,AAA,12,",
      "p2,4,in_doubt,2024-01-03,X,AAA,11,",
    ]
    expect output("gaps.csv")[1..] == ["X,AAA,ACME,2024-01-03,2024-01-03,1"]
  })
}
