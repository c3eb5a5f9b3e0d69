// Runs the real main on a simulated machine. This has the helpers for that, and the tests of exit
// codes and saving. The tests in scenes/ use those helpers, with a file for each subject.
import server/scenarios {
  CommandResult, check_all_or_nothing, check_concurrent, read_file, run_command, write_file,
}
import ./samples {
  acme, csv_file, delisting_on_x, notice_header, price_header, some_prices, swap_and_reuse,
}

pub const command = "--notices n --prices p --out out"

// Runs the scene on an empty machine, which has the command.
pub fn with_command(scene: fn()) { scenarios.run(main, autostart: false, scene) }

// Writes the files that `command` names first.
pub fn with_input(notice_rows: [Str], price_rows: [Str], scene: fn()) {
  with_command(() => {
    write_file("n", csv_file(notice_header, notice_rows))
    write_file("p", csv_file(price_header, price_rows))
    scene()
  })
}

pub fn output(name: Str, folder: Str = "out") -> List<Text> {
  text = read_file("{folder}/{name}") else panic("the file wasn't written")
  text.lines().map(line => copy line)
}

// The open, high, low and volume of each history row, as written.
pub fn raw_bars() -> List<Text> {
  output("history.csv")[1..].map(line => line.split(',').list()[10..14].join(","))
}

// The result of a run that saves its results, with the counts in its summary.
pub fn saved(
  instruments: Int,
  assigned: Int,
  set_aside: Int,
  gaps: Int = 0,
  jumps: Int = 0,
) -> CommandResult {
  stdout = "instruments: {instruments}\nrows assigned: {assigned}\nrows set aside: {set_aside}\n"
    + "gaps: {gaps}\njumps: {jumps}\n"
  CommandResult { stdout }
}

// The result of a run with --bars, given that of the same run without it.
pub fn with_bar_counts(plain: CommandResult, whole: Int, problems: Int) -> CommandResult {
  CommandResult { stdout: "{plain.stdout}whole bars: {whole}\nbar problems: {problems}\n" }
}

// The result of a run whose input has one mistake.
pub fn refused(message: Str) -> CommandResult {
  CommandResult { exit_code: 1, stderr: "rekey: {message}\nrekey: nothing was written\n" }
}

test "writes the lookup table and the instruments" with scenarios {
  with_input(swap_and_reuse, some_prices, () => {
    expect run_command(command).exit_code == 0
    expect output("symbols.csv") == [
      "market,symbol,first_day,last_day,instrument",
      "X,A,2024-01-01,2024-01-02,a",
      "X,A,2024-01-03,2024-01-03,b",
      "X,A,2024-01-05,,c",
      "X,B,2024-01-01,2024-01-02,b",
      "X,B,2024-01-03,,a",
    ]
    expect output("instruments.csv") == [
      "instrument,market,symbol,first_day,last_day,status,successor,ratio",
      "a,X,B,2024-01-01,,trading,,",
      "b,X,A,2024-01-01,2024-01-03,delisted,,",
      "c,X,A,2024-01-05,,trading,,",
    ]
  })
}

test "histories follow a swap, and the other rows are set aside" with scenarios {
  with_input(swap_and_reuse, some_prices, () => {
    expect run_command(command) == saved(instruments: 3, assigned: 5, set_aside: 2, gaps: 2)
    expect output("history.csv") == [
      "instrument,date,market,symbol,close,factor_num,factor_den,adjusted_close,file,line",
      "a,2024-01-02,X,A,010.25,1,1,10.250000,p,4",
      "a,2024-01-03,X,B,10.50,1,1,10.500000,p,3",
      "b,2024-01-02,X,B,21,1,1,21.000000,p,5",
      "b,2024-01-03,X,A,20.0,1,1,20.000000,p,2",
      "c,2024-01-05,X,A,5,1,1,5.000000,p,8",
    ]
    expect output("set_aside.csv") == [
      "file,line,reason,date,market,symbol,close,text",
      "p,6,unlisted,2024-01-04,X,A,19,",
      "p,7,bad_date,,,,,\"Friday,X,A,5,\"",
    ]
    expect output("gaps.csv") == [
      "market,symbol,instrument,first_day,last_day,days_missing",
      "X,,,2024-01-04,2024-01-04,1",
      "X,B,a,2024-01-05,2024-01-05,1",
    ]
  })
}

test "every file is read, and corrections win in either order of the files" with scenarios {
  with_input(swap_and_reuse[..2], some_prices[2..4], () => {
    write_file("late_n", csv_file(notice_header, ["b,2024-01-01,X,list,,C,,,2024-02-01"]))
    write_file("late_p", csv_file(price_header, ["2024-01-02,X,A,11,2024-02-01"]))
    write_file("more_p", csv_file(price_header, ["2024-01-02,X,C,7"]))
    files = each(
      "--notices n --notices late_n --prices p --prices late_p --prices more_p",
      "--notices late_n --notices n --prices more_p --prices late_p --prices p",
    )

    expect run_command("{files} --out out").exit_code == 0
    expect output("history.csv")[1..] == [
      "a,2024-01-02,X,A,11,1,1,11.000000,late_p,2",
      "b,2024-01-02,X,C,7,1,1,7.000000,more_p,2",
    ]
    expect output("set_aside.csv")[1..] == [
      "p,2,superseded,2024-01-02,X,A,010.25,",
      "p,3,unlisted,2024-01-02,X,B,21,",
    ]
  })
}

test "a file that's given twice has each of its prices assigned once" with scenarios {
  with_input(swap_and_reuse, some_prices[..1], () => {
    expect run_command("{command} --prices p --notices n").exit_code == 0
    expect output("history.csv")[1..] == ["b,2024-01-03,X,A,20.0,1,1,20.000000,p,2"]
    expect output("set_aside.csv")[1..] == ["p,2,duplicate,2024-01-03,X,A,20.0,"]
  })
}

test "every result has the close just as it was written" with scenarios {
  odd_closes: List<Str> = [
    "2024-01-01,X,A, 010.50\t",
    "2024-01-02,X,A,\" 30. \"",
    "2024-01-02,X,A,  30.00 ",
    "2024-01-02,X,B,\" N/A \"\"x\"\"\"",
    " Friday,X,A, 5, ",
  ]
  with_input(swap_and_reuse, odd_closes, () => {
    expect run_command(command).exit_code == 0
    expect output("history.csv")[1..] == [
      "a,2024-01-01,X,A, 010.50\t,1,1,10.500000,p,2",
      "a,2024-01-02,X,A, 30. ,1,1,30.000000,p,3",
    ]
    expect output("set_aside.csv")[1..] == [
      "p,4,duplicate,2024-01-02,X,A,  30.00 ,",
      "p,5,bad_price,2024-01-02,X,B,\" N/A \"\"x\"\"\",",
      "p,6,bad_date,,,,,\" Friday,X,A, 5, \"",
    ]
    expect output("jumps.csv")[1..] == ["a,2024-01-01,A, 010.50\t,2024-01-02,A, 30. ,2.857143"]
  })
}

test "a split adjusts its instrument's earlier prices, under any symbol" with scenarios {
  with_input(swap_and_reuse + ["4,2024-01-03,X,split,,B,,3:1"], some_prices, () => {
    expect run_command("{command} --places 2").exit_code == 0
    expect output("history.csv")[1..4] == [
      "a,2024-01-02,X,A,010.25,1,3,3.42,p,4",
      "a,2024-01-03,X,B,10.50,1,1,10.50,p,3",
      "b,2024-01-02,X,B,21,1,1,21.00,p,5",
    ]
  })
}

test "a swap that no notice announced shows up as two jumps" with scenarios {
  with_input(swap_and_reuse[..2], some_prices[..4], () => {
    expect run_command(command).exit_code == 0
    expect output("jumps.csv") == [
      "instrument,from_date,from_symbol,from_close,to_date,to_symbol,to_close,adjusted_ratio",
      "a,2024-01-02,A,010.25,2024-01-03,A,20.0,1.951220",
      "b,2024-01-02,B,21,2024-01-03,B,10.50,0.500000",
    ]
    expect run_command("{command}2 --jump-percent 99").stdout.contains("jumps: 1\n")
  })
}

test "a merger ends one history, and names its successor" with scenarios {
  merger: List<Str> = [
    "a,2024-01-01,X,list,,A", "b,2024-01-01,X,list,,B", "1,2024-01-03,X,merge,A,B,,0.5:1",
  ]
  with_input(merger, some_prices, () => {
    expect run_command(command).exit_code == 0
    expect output("instruments.csv")[1] == "a,X,A,2024-01-01,2024-01-02,merged,b,1:2"
    expect output("history.csv")[1..].map(line => line[..12])
      == ["a,2024-01-02", "b,2024-01-02", "b,2024-01-03"]
  })
}

test "contradictory notices exit with 1, and write nothing" with scenarios {
  with_input(["a,2024-01-01,X,list,,A", "b,2024-01-02,X,list,,A"], some_prices, () => {
    expect run_command(command)
      == refused("n:3: notice b: X:A belongs to instrument a on 2024-01-02")
    expect read_file("out/symbols.csv") is none
  })
}

test "a missing file or option exits with 2" with scenarios {
  with_input([], [], () => {
    expect run_command("{command} --notices lost")
      == CommandResult { exit_code: 2, stderr: "rekey: \"lost\": no such file or folder\n" }
    expect run_command("--out out").exit_code == 2
    expect run_command("--help").stdout.contains("usage")
  })
}

test "a folder that has anything in it is left alone" with scenarios {
  with_input(swap_and_reuse, some_prices, () => {
    write_file("out/symbols.csv", "mine")
    stderr = "rekey: can't save the results: out: it already exists\n"
    expect run_command(command) == CommandResult { exit_code: 3, stderr }
    expect run_command("{command} --prices not_read") == CommandResult { exit_code: 3, stderr }
    expect output("symbols.csv") == ["mine"] and read_file("out/instruments.csv") is none
  })
}

test "whatever fails, the results appear whole or not at all" with scenarios {
  with_input(swap_and_reuse, some_prices, () => {
    check_all_or_nothing(each(command, "{command} --bars"))
  })
}

test "two runs at once don't mix their results" with scenarios {
  with_input(swap_and_reuse, some_prices, () => {
    write_file("more", csv_file(notice_header, ["d,2024-01-01,X,list,,D"]))
    check_concurrent(command, "{command} --notices more", busy: ["in progress"])
  })
}

test "columns that aren't used may share a name" with scenarios {
  with_input([], [], () => {
    write_file("n", "id,date,market,kind,new_symbol,note,note\na,2024-01-01,X,list,A,one,two\n")
    write_file("p", "date,market,symbol,close,flag,volume,Flag\n2024-01-02,X,A,5,C,100,E\n")
    expect run_command(command).stderr == ""
    expect output("history.csv")[1..] == ["a,2024-01-02,X,A,5,1,1,5.000000,p,2"]
  })
}

const prices_past_delisting: List<Str> = ["2024-01-03,X,AAA,10", "2024-01-04,X,AAA,11"]

test "one market can't correct another market's notice" with scenarios {
  on_y: List<Str> = [
    "BOLT,2024-01-02,Y,list,,BBB", "7,2024-01-04,Y,holiday",
    "7,2024-01-05,Y,holiday,,,,,2024-01-03",
  ]
  with_input(delisting_on_x + on_y, prices_past_delisting, () => {
    expect run_command(command)
      == refused("n:5: notice 7 names more than one market: Y here, and X at n:3")
    expect read_file("out/history.csv") is none
  })
}

test "one market can't cancel another market's notice" with scenarios {
  with_input(delisting_on_x, prices_past_delisting, () => {
    write_file("n2", csv_file(notice_header, ["7,,Y,cancel,,,,,2024-01-05"]))
    expect run_command("{command} --notices n2")
      == refused("n2:2: notice 7 names more than one market: Y here, and X at n:3")
    expect read_file("out/history.csv") is none
  })
}

test "a notice's empty market agrees with any" with scenarios {
  later: List<Str> = [
    "7,,,cancel,,,,,2024-01-05",
    "8,2024-01-05,,delist,AAA",
    "8,2024-01-05,X,delist,AAA,,,,2024-01-06",
  ]
  with_input(delisting_on_x + later, prices_past_delisting + ["2024-01-05,X,AAA,11"], () => {
    expect run_command(command) == saved(instruments: 1, assigned: 2, set_aside: 1)
    expect output("set_aside.csv")[1..] == ["p,4,unlisted,2024-01-05,X,AAA,11,"]
  })
}

test "a correction with an unreadable issue date keeps the old price out" with scenarios {
  price_rows: List<Str> = [
    "2024-01-02,X,AAA,10",
    "2024-01-03,X,AAA,12",
    "2024-01-03,X,AAA,10.20,2024-02-01T10:00",
    "2024-01-04,X,AAA,10",
  ]
  with_input(["ACME,2024-01-02,X,list,,AAA"], price_rows, () => {
    expect run_command(command) == saved(instruments: 1, assigned: 2, set_aside: 2, gaps: 1)
    expect output("set_aside.csv")[1..] == [
      "p,3,in_doubt,2024-01-03,X,AAA,12,",
      "p,4,bad_issued,,,,,\"2024-01-03,X,AAA,10.20,2024-02-01T10:00\"",
    ]
    expect output("gaps.csv")[1..] == ["X,,,2024-01-03,2024-01-03,1"]
  })
}

test "doubt reaches other files, and a row that's bad CSV casts none" with scenarios {
  with_input(["ACME,2024-01-02,X,list,,AAA", "CORK,2024-01-02,X,list,,CCC"], [], () => {
    (doubtful, too_wide) =
      ("2024-01-03, X , AAA ,cancel,soon", "2024-01-02,X,CCC,6,2024-02-01,extra")
    write_file("p", "{price_header}\n{doubtful}\n{too_wide}\n")
    write_file("p2", csv_file(price_header, [
      "2024-01-02,X,AAA,10",
      "2024-01-03,X,AAA,12",
      "2024-01-03,X,AAA,11,2024-03-01",
      "2024-01-02,X,CCC,5",
      "2024-01-03,X,CCC,5",
    ]))

    expect run_command("{command} --prices p2")
      == saved(instruments: 2, assigned: 3, set_aside: 4, gaps: 1)
    expect output("set_aside.csv")[1..] == [
      "p,2,bad_issued,,,,,\"{doubtful}\"",
      "p,3,bad_csv,,,,,\"{too_wide}\"",
      "p2,3,in_doubt,2024-01-03,X,AAA,12,",
      "p2,4,in_doubt,2024-01-03,X,AAA,11,",
    ]
    expect output("gaps.csv")[1..] == ["X,AAA,ACME,2024-01-03,2024-01-03,1"]
  })
}

const two_markets: List<Str> = ["ACME,2024-01-02,X,list,,AAA", "BOLT,2024-01-02,Y,list,,BBB"]

const week_on_x: List<Str> = [
  "2024-01-02,X,AAA,10",
  "2024-01-03,X,AAA,10",
  "2024-01-04,X,AAA,10",
  "2024-01-05,X,AAA,10",
  "2024-01-08,X,AAA,10",
]

test "a market whose prices were left out has a gap" with scenarios {
  with_input(two_markets + ["h,2024-01-04,Y,holiday"], week_on_x, () => {
    expect run_command(command) == saved(instruments: 2, assigned: 5, set_aside: 0, gaps: 1)
    expect output("gaps.csv")[1..] == ["Y,,,2024-01-02,2024-01-08,4"]
  })
}

test "a market whose prices start late and stop early has two gaps" with scenarios {
  with_input(
    two_markets + ["9,2024-01-08,Y,delist,BBB"],
    week_on_x + ["2024-01-03,Y,BBB,20"],
    () => {
      expect run_command(command) == saved(instruments: 2, assigned: 6, set_aside: 0, gaps: 2)
      expect output("gaps.csv")[1..]
        == ["Y,,,2024-01-02,2024-01-02,1", "Y,,,2024-01-04,2024-01-05,2"]
    },
  )
}

test "a run with no assigned price has no gaps" with scenarios {
  with_input(two_markets, ["2024-01-02,X,AAA,n/a", "2024-01-08,Y,ZZZ,10"], () => {
    expect run_command(command) == saved(instruments: 2, assigned: 0, set_aside: 2)
  })
}

test "a bar's column may only be repeated without --bars" with scenarios {
  with_input(acme, [], () => {
    (name, again) = each(("open", "OPEN"), ("high", "high"), ("low", " low"), ("volume", "Volume"))
    write_file("p", "date,market,symbol,close,{name},{again}\n2024-01-02,X,AAA,10,100,junk\n")
    expect run_command("{command} --bars")
      == refused("p:1: the header has two columns named {name}")

    expect run_command(command) == saved(instruments: 1, assigned: 1, set_aside: 0)
  })
}

test "correcting one notice doesn't erase another that has its id" with scenarios {
  reused_id: List<Str> = [
    "BOLT,2024-01-02,X,list,,BBB",
    "7,2025-03-03,X,split,,BBB,,2:1",
    each("7,2025-03-03,X,split,,BBB,,3:1,2025-03-10", "7,,,cancel,,,,,2025-03-10"),
  ]
  with_input(delisting_on_x + reused_id, prices_past_delisting, () => {
    expect run_command(command)
      == refused("n:3: notice 7 has differing versions with no issue date: here, and at n:5")
    expect read_file("out/history.csv") is none
  })
}

test "a later correction settles tied corrections of a notice that was sent twice" with scenarios {
  versions: List<Str> = [
    "7,2024-01-04,X,delist,AAA",
    "7,2024-01-05,X,delist,AAA,,,,2024-02-01",
    "7,2024-01-08,X,delist,AAA,,,,2024-02-01",
    "7,2024-01-09,X,delist,AAA,,,,2024-03-01",
  ]
  price_rows: List<Str> = [
    "2024-01-05,X,AAA,10",
    "\u{feff}Date, Market ,SYMBOL,close,issued",
    "2024-01-08,X,AAA,10",
    "2024-01-09,X,AAA,10",
  ]
  with_input(delisting_on_x + versions, price_rows, () => {
    expect run_command(command) == saved(instruments: 1, assigned: 2, set_aside: 2)
    expect output("set_aside.csv")[1..]
      == ["p,3,bad_date,,,,,\"{price_rows[1]}\"", "p,5,unlisted,2024-01-09,X,AAA,10,"]
  })
}

test "joined price files whose columns differ in order are refused" with scenarios {
  with_input(acme, [], () => {
    write_file(
      "p",
      "date,market,symbol,close,open\n2024-01-02,X,AAA,10,9\n"
        + "date,market,symbol,open,close\n2024-01-03,X,AAA,10.2,11\n",
    )
    expect run_command(each(command, "{command} --bars"))
      == refused("p:3: this is a second header, and it differs from the first")
    expect read_file("out/history.csv") is none
  })
}

test "one vendor's missing close doesn't knock out another's good one" with scenarios {
  price_rows: List<Str> = [
    "2024-01-02,X,AAA,",
    "2024-01-03,X,AAA,N/A",
    "2024-01-04,X,AAA,0.00",
    "2024-01-05,X,AAA,\"1,000\",",
    "2024-01-08,X,AAA,CANCEL",
    "2024-01-09,X,AAA,,2024-02-01",
  ]
  with_input(acme, price_rows, () => {
    good = [2, 3, 4, 5, 8, 9, 10].map(day => "2024-01-{day.zero_pad(2)},X,AAA,10")
    write_file("p2", csv_file(price_header, good.map(row => row[..])))
    expect run_command("{command} --prices p2")
      == saved(instruments: 1, assigned: 4, set_aside: 9, gaps: 1)
    expect output("set_aside.csv")[1..].map(line => line.split(',').list()[..3].join(",")) == [
      "p,2,bad_price", "p,3,bad_price", "p,4,bad_price", "p,5,conflict", "p,6,conflict",
      "p,7,bad_price", "p2,5,conflict", "p2,6,conflict", "p2,7,superseded",
    ]
  })
}
