// These tests run the real main on a simulated machine.
import server/scenarios {
  CommandResult, check_all_or_nothing, check_concurrent, read_file, run_command, write_file,
}
import ./exchange { Exchange }
import ./samples { bar_header, csv_file, notice_header, price_header }

const command = "--notices n --prices p --out out"

const swap_and_reuse: List<Str> = [
  "a,2024-01-01,X,list,,A",
  "b,2024-01-01,X,list,,B",
  "1,2024-01-03,X,rename,A,B",
  "2,2024-01-03,X,rename,B,A",
  "3,2024-01-04,X,delist,A",
  "c,2024-01-05,X,list,,A",
]

const some_prices: List<Str> = [
  "2024-01-03,X,A,20.0",
  "2024-01-03,X,B,10.50",
  "2024-01-02,X,A,010.25",
  "2024-01-02,X,B,21",
  "2024-01-04,X,A,19",
  "Friday,X,A,5",
  "2024-01-05,X,A,5",
]

fn with_input(notice_rows: [Str], price_rows: [Str], scene: fn()) {
  scenarios.run(main, autostart: false, () => {
    write_file("n", csv_file(notice_header, notice_rows))
    write_file("p", csv_file(price_header, price_rows))
    scene()
  })
}

fn output(name: Str, folder: Str = "out") -> List<Text> {
  text = read_file("{folder}/{name}") else panic("the file wasn't written")
  text.lines().map(line => copy line)
}

// The result of a run that saves its results, with the counts in its summary.
fn saved(
  instruments: Int,
  assigned: Int,
  set_aside: Int,
  gaps: Int = 0,
  jumps: Int = 0,
) -> CommandResult {
  stdout = "instruments: {instruments}\nrows assigned: {assigned}\nrows set aside: {set_aside}\n"
    + "gaps: {gaps}\njumps: {jumps}\n"
  CommandResult { stdout }
}

// The result of a run with --bars, given that of the same run without it.
fn with_bar_counts(plain: CommandResult, whole: Int, problems: Int) -> CommandResult {
  CommandResult { stdout: "{plain.stdout}whole bars: {whole}\nbar problems: {problems}\n" }
}

// The result of a run whose input has one mistake.
fn refused(message: Str) -> CommandResult {
  CommandResult { exit_code: 1, stderr: "rekey: {message}\nrekey: nothing was written\n" }
}

test "writes the lookup table and the instruments" with scenarios {
  with_input(swap_and_reuse, some_prices, () => {
    expect run_command(command).exit_code == 0
    expect output("symbols.csv") == [
      "market,symbol,first_day,last_day,instrument",
      "X,A,2024-01-01,2024-01-02,a",
      "X,A,2024-01-03,2024-01-03,b",
      "X,A,2024-01-05,,c",
      "X,B,2024-01-01,2024-01-02,b",
      "X,B,2024-01-03,,a",
    ]
    expect output("instruments.csv") == [
      "instrument,market,symbol,first_day,last_day,status,successor,ratio",
      "a,X,B,2024-01-01,,trading,,",
      "b,X,A,2024-01-01,2024-01-03,delisted,,",
      "c,X,A,2024-01-05,,trading,,",
    ]
  })
}

test "histories follow a swap, and the other rows are set aside" with scenarios {
  with_input(swap_and_reuse, some_prices, () => {
    expect run_command(command) == saved(instruments: 3, assigned: 5, set_aside: 2, gaps: 2)
    expect output("history.csv") == [
      "instrument,date,market,symbol,close,factor_num,factor_den,adjusted_close,file,line",
      "a,2024-01-02,X,A,010.25,1,1,10.250000,p,4",
      "a,2024-01-03,X,B,10.50,1,1,10.500000,p,3",
      "b,2024-01-02,X,B,21,1,1,21.000000,p,5",
      "b,2024-01-03,X,A,20.0,1,1,20.000000,p,2",
      "c,2024-01-05,X,A,5,1,1,5.000000,p,8",
    ]
    expect output("set_aside.csv") == [
      "file,line,reason,date,market,symbol,close,text",
      "p,6,unlisted,2024-01-04,X,A,19,",
      "p,7,bad_date,,,,,\"Friday,X,A,5,\"",
    ]
    expect output("gaps.csv") == [
      "market,symbol,instrument,first_day,last_day,days_missing",
      "X,,,2024-01-04,2024-01-04,1",
      "X,B,a,2024-01-05,2024-01-05,1",
    ]
  })
}

test "every file is read, and corrections win in either order of the files" with scenarios {
  with_input(swap_and_reuse[..2], some_prices[2..4], () => {
    write_file("late_n", csv_file(notice_header, ["b,2024-01-01,X,list,,C,,,2024-02-01"]))
    write_file("late_p", csv_file(price_header, ["2024-01-02,X,A,11,2024-02-01"]))
    write_file("more_p", csv_file(price_header, ["2024-01-02,X,C,7"]))
    files = each(
      "--notices n --notices late_n --prices p --prices late_p --prices more_p",
      "--notices late_n --notices n --prices more_p --prices late_p --prices p",
    )

    expect run_command("{files} --out out").exit_code == 0
    expect output("history.csv")[1..] == [
      "a,2024-01-02,X,A,11,1,1,11.000000,late_p,2",
      "b,2024-01-02,X,C,7,1,1,7.000000,more_p,2",
    ]
    expect output("set_aside.csv")[1..] == [
      "p,2,superseded,2024-01-02,X,A,010.25,",
      "p,3,unlisted,2024-01-02,X,B,21,",
    ]
  })
}

test "a file that's given twice has each of its prices assigned once" with scenarios {
  with_input(swap_and_reuse, some_prices[..1], () => {
    expect run_command("{command} --prices p --notices n").exit_code == 0
    expect output("history.csv")[1..] == ["b,2024-01-03,X,A,20.0,1,1,20.000000,p,2"]
    expect output("set_aside.csv")[1..] == ["p,2,duplicate,2024-01-03,X,A,20.0,"]
  })
}

test "every result has the close just as it was written" with scenarios {
  odd_closes: List<Str> = [
    "2024-01-01,X,A, 010.50\t",
    "2024-01-02,X,A,\" 30. \"",
    "2024-01-02,X,A,  30.00 ",
    "2024-01-02,X,B,\" N/A \"\"x\"\"\"",
    " Friday,X,A, 5, ",
  ]
  with_input(swap_and_reuse, odd_closes, () => {
    expect run_command(command).exit_code == 0
    expect output("history.csv")[1..] == [
      "a,2024-01-01,X,A, 010.50\t,1,1,10.500000,p,2",
      "a,2024-01-02,X,A, 30. ,1,1,30.000000,p,3",
    ]
    expect output("set_aside.csv")[1..] == [
      "p,4,duplicate,2024-01-02,X,A,  30.00 ,",
      "p,5,bad_price,2024-01-02,X,B,\" N/A \"\"x\"\"\",",
      "p,6,bad_date,,,,,\" Friday,X,A, 5, \"",
    ]
    expect output("jumps.csv")[1..] == ["a,2024-01-01,A, 010.50\t,2024-01-02,A, 30. ,2.857143"]
  })
}

test "a split adjusts its instrument's earlier prices, under any symbol" with scenarios {
  with_input(swap_and_reuse + ["4,2024-01-03,X,split,,B,,3:1"], some_prices, () => {
    expect run_command("{command} --places 2").exit_code == 0
    expect output("history.csv")[1..4] == [
      "a,2024-01-02,X,A,010.25,1,3,3.42,p,4",
      "a,2024-01-03,X,B,10.50,1,1,10.50,p,3",
      "b,2024-01-02,X,B,21,1,1,21.00,p,5",
    ]
  })
}

test "a swap that no notice announced shows up as two jumps" with scenarios {
  with_input(swap_and_reuse[..2], some_prices[..4], () => {
    expect run_command(command).exit_code == 0
    expect output("jumps.csv") == [
      "instrument,from_date,from_symbol,from_close,to_date,to_symbol,to_close,adjusted_ratio",
      "a,2024-01-02,A,010.25,2024-01-03,A,20.0,1.951220",
      "b,2024-01-02,B,21,2024-01-03,B,10.50,0.500000",
    ]
    expect run_command("{command}2 --jump-percent 99").stdout.contains("jumps: 1\n")
  })
}

test "a merger ends one history, and names its successor" with scenarios {
  merger: List<Str> = [
    "a,2024-01-01,X,list,,A", "b,2024-01-01,X,list,,B", "1,2024-01-03,X,merge,A,B,,0.5:1",
  ]
  with_input(merger, some_prices, () => {
    expect run_command(command).exit_code == 0
    expect output("instruments.csv")[1] == "a,X,A,2024-01-01,2024-01-02,merged,b,1:2"
    expect output("history.csv")[1..].map(line => line[..12])
      == ["a,2024-01-02", "b,2024-01-02", "b,2024-01-03"]
  })
}

// Writes the exchange's files, and gives the scene the options that name them.
fn with_exchange(truth: Exchange, scene: fn(Str)) {
  scenarios.run(main, autostart: false, () => {
    for file in truth.files { write_file(file.name, file.contents) }
    scene(truth.files.map(file => "{file.option} {file.name}").join(" "))
  })
}

// Compares each result that depends on the prices with the exchange's own.
fn expect_true_prices(truth: Exchange, places: Size, with_bars: Bool) {
  expect output("history.csv")[1..] == truth.history(places, with_bars)
  expect output("set_aside.csv")[1..] == truth.set_aside(with_bars)
  expect output("gaps.csv")[1..].sorted() == truth.gaps().sorted()
  expect output("jumps.csv")[1..] == truth.jumps()
  if with_bars {
    expect output("bar_problems.csv")[1..] == truth.bar_problems()
  } else {
    expect read_file("out/bar_problems.csv") is none
  }
}

test "recovers the true history of a made-up exchange" (seed: u32) with scenarios {
  truth = Exchange.new(seed)
  places = Size(seed % 7)
  with_exchange(truth, inputs => {
    result = run_command("{inputs} --places {places} --out out")
    expect result.stderr == "" and result.exit_code == 0
    expect output("symbols.csv")[1..] == truth.symbols()
    expect output("instruments.csv")[1..] == truth.instruments()
    expect_true_prices(truth, places, with_bars: false)
  })
}

test "--bars adds a made-up exchange's bars, and changes nothing else" (seed: u32) with scenarios {
  truth = Exchange.new(seed)
  places = Size(seed % 7)
  with_exchange(truth, inputs => {
    plain = run_command("{inputs} --places {places} --out plain")
    expect run_command("{inputs} --places {places} --out out --bars")
      == with_bar_counts(plain, truth.whole_bars(), truth.bar_problems().size)
    expect_true_prices(truth, places, with_bars: true)

    for name in ["symbols.csv", "instruments.csv", "gaps.csv", "jumps.csv"] {
      expect output(name) == output(name, "plain")
    }

    for name in ["history.csv", "set_aside.csv"] {
      (longer, shorter) = (output(name), output(name, "plain"))
      expect longer.size == shorter.size
      for at, line in shorter { expect longer[at].starts_with("{line},") }
    }
  })
}

test "--loose-symbols recovers a made-up exchange from its vendors' spellings" (seed: u32)
    with scenarios {
  truth = Exchange.new(seed, is_loose: true)
  with_bars = seed % 2 == 0
  with_exchange(truth, inputs => {
    result =
      run_command("{inputs} --out out --loose-symbols{if with_bars { " --bars" } else { "" }}")
    expect result.stderr == "" and result.exit_code == 0
    expect_true_prices(truth, 6, with_bars)

    expect run_command("{inputs} --out plain").exit_code == 0
    for name in ["symbols.csv", "instruments.csv"] { expect output(name) == output(name, "plain") }
  })
}

test "contradictory notices exit with 1, and write nothing" with scenarios {
  with_input(["a,2024-01-01,X,list,,A", "b,2024-01-02,X,list,,A"], some_prices, () => {
    expect run_command(command)
      == refused("n:3: notice b: X:A belongs to instrument a on 2024-01-02")
    expect read_file("out/symbols.csv") is none
  })
}

test "a missing file or option exits with 2" with scenarios {
  with_input([], [], () => {
    expect run_command("{command} --notices lost")
      == CommandResult { exit_code: 2, stderr: "rekey: \"lost\": no such file or folder\n" }
    expect run_command("--out out").exit_code == 2
    expect run_command("--help").stdout.contains("usage")
  })
}

test "a folder that has anything in it is left alone" with scenarios {
  with_input(swap_and_reuse, some_prices, () => {
    write_file("out/symbols.csv", "mine")
    stderr = "rekey: can't save the results: out: it already exists\n"
    expect run_command(command) == CommandResult { exit_code: 3, stderr }
    expect run_command("{command} --prices not_read") == CommandResult { exit_code: 3, stderr }
    expect output("symbols.csv") == ["mine"] and read_file("out/instruments.csv") is none
  })
}

test "whatever fails, the results appear whole or not at all" with scenarios {
  with_input(swap_and_reuse, some_prices, () => {
    check_all_or_nothing(each(command, "{command} --bars"))
  })
}

test "two runs at once don't mix their results" with scenarios {
  with_input(swap_and_reuse, some_prices, () => {
    write_file("more", csv_file(notice_header, ["d,2024-01-01,X,list,,D"]))
    check_concurrent(command, "{command} --notices more", busy: ["in progress"])
  })
}

test "columns that aren't used may share a name" with scenarios {
  with_input([], [], () => {
    write_file("n", "id,date,market,kind,new_symbol,note,note\na,2024-01-01,X,list,A,one,two\n")
    write_file("p", "date,market,symbol,close,flag,volume,Flag\n2024-01-02,X,A,5,C,100,E\n")
    expect run_command(command).stderr == ""
    expect output("history.csv")[1..] == ["a,2024-01-02,X,A,5,1,1,5.000000,p,2"]
  })
}

const delisting_on_x: List<Str> = ["ACME,2024-01-02,X,list,,AAA", "7,2024-01-04,X,delist,AAA"]
const prices_past_delisting: List<Str> = ["2024-01-03,X,AAA,10", "2024-01-04,X,AAA,11"]

test "one market can't correct another market's notice" with scenarios {
  on_y: List<Str> = [
    "BOLT,2024-01-02,Y,list,,BBB", "7,2024-01-04,Y,holiday",
    "7,2024-01-05,Y,holiday,,,,,2024-01-03",
  ]
  with_input(delisting_on_x + on_y, prices_past_delisting, () => {
    expect run_command(command)
      == refused("n:5: notice 7 names more than one market: Y here, and X at n:3")
    expect read_file("out/history.csv") is none
  })
}

test "one market can't cancel another market's notice" with scenarios {
  with_input(delisting_on_x, prices_past_delisting, () => {
    write_file("n2", csv_file(notice_header, ["7,,Y,cancel,,,,,2024-01-05"]))
    expect run_command("{command} --notices n2")
      == refused("n2:2: notice 7 names more than one market: Y here, and X at n:3")
    expect read_file("out/history.csv") is none
  })
}

test "a notice's empty market agrees with any" with scenarios {
  later: List<Str> = [
    "7,,,cancel,,,,,2024-01-05",
    "8,2024-01-05,,delist,AAA",
    "8,2024-01-05,X,delist,AAA,,,,2024-01-06",
  ]
  with_input(delisting_on_x + later, prices_past_delisting + ["2024-01-05,X,AAA,11"], () => {
    expect run_command(command) == saved(instruments: 1, assigned: 2, set_aside: 1)
    expect output("set_aside.csv")[1..] == ["p,4,unlisted,2024-01-05,X,AAA,11,"]
  })
}

test "a correction with an unreadable issue date keeps the old price out" with scenarios {
  price_rows: List<Str> = [
    "2024-01-02,X,AAA,10",
    "2024-01-03,X,AAA,12",
    "2024-01-03,X,AAA,10.20,2024-02-01T10:00",
    "2024-01-04,X,AAA,10",
  ]
  with_input(["ACME,2024-01-02,X,list,,AAA"], price_rows, () => {
    expect run_command(command) == saved(instruments: 1, assigned: 2, set_aside: 2, gaps: 1)
    expect output("set_aside.csv")[1..] == [
      "p,3,in_doubt,2024-01-03,X,AAA,12,",
      "p,4,bad_issued,,,,,\"2024-01-03,X,AAA,10.20,2024-02-01T10:00\"",
    ]
    expect output("gaps.csv")[1..] == ["X,,,2024-01-03,2024-01-03,1"]
  })
}

test "doubt reaches other files, and a row that's bad CSV casts none" with scenarios {
  with_input(["ACME,2024-01-02,X,list,,AAA", "CORK,2024-01-02,X,list,,CCC"], [], () => {
    (doubtful, too_wide) =
      ("2024-01-03, X , AAA ,cancel,soon", "2024-01-02,X,CCC,6,2024-02-01,extra")
    write_file("p", "{price_header}\n{doubtful}\n{too_wide}\n")
    write_file("p2", csv_file(price_header, [
      "2024-01-02,X,AAA,10",
      "2024-01-03,X,AAA,12",
      "2024-01-03,X,AAA,11,2024-03-01",
      "2024-01-02,X,CCC,5",
      "2024-01-03,X,CCC,5",
    ]))

    expect run_command("{command} --prices p2")
      == saved(instruments: 2, assigned: 3, set_aside: 4, gaps: 1)
    expect output("set_aside.csv")[1..] == [
      "p,2,bad_issued,,,,,\"{doubtful}\"",
      "p,3,bad_csv,,,,,\"{too_wide}\"",
      "p2,3,in_doubt,2024-01-03,X,AAA,12,",
      "p2,4,in_doubt,2024-01-03,X,AAA,11,",
    ]
    expect output("gaps.csv")[1..] == ["X,AAA,ACME,2024-01-03,2024-01-03,1"]
  })
}

const two_markets: List<Str> = ["ACME,2024-01-02,X,list,,AAA", "BOLT,2024-01-02,Y,list,,BBB"]

const week_on_x: List<Str> = [
  "2024-01-02,X,AAA,10",
  "2024-01-03,X,AAA,10",
  "2024-01-04,X,AAA,10",
  "2024-01-05,X,AAA,10",
  "2024-01-08,X,AAA,10",
]

test "a market whose prices were left out has a gap" with scenarios {
  with_input(two_markets + ["h,2024-01-04,Y,holiday"], week_on_x, () => {
    expect run_command(command) == saved(instruments: 2, assigned: 5, set_aside: 0, gaps: 1)
    expect output("gaps.csv")[1..] == ["Y,,,2024-01-02,2024-01-08,4"]
  })
}

test "a market whose prices start late and stop early has two gaps" with scenarios {
  with_input(
    two_markets + ["9,2024-01-08,Y,delist,BBB"],
    week_on_x + ["2024-01-03,Y,BBB,20"],
    () => {
      expect run_command(command) == saved(instruments: 2, assigned: 6, set_aside: 0, gaps: 2)
      expect output("gaps.csv")[1..]
        == ["Y,,,2024-01-02,2024-01-02,1", "Y,,,2024-01-04,2024-01-05,2"]
    },
  )
}

test "a run with no assigned price has no gaps" with scenarios {
  with_input(two_markets, ["2024-01-02,X,AAA,n/a", "2024-01-08,Y,ZZZ,10"], () => {
    expect run_command(command) == saved(instruments: 2, assigned: 0, set_aside: 2)
  })
}

const acme: List<Str> = ["ACME,2024-01-02,X,list,,AAA"]

test "a bar's column may only be repeated without --bars" with scenarios {
  with_input(acme, [], () => {
    (name, again) = each(("open", "OPEN"), ("high", "high"), ("low", " low"), ("volume", "Volume"))
    write_file("p", "date,market,symbol,close,{name},{again}\n2024-01-02,X,AAA,10,100,junk\n")
    expect run_command("{command} --bars")
      == refused("p:1: the header has two columns named {name}")

    expect run_command(command) == saved(instruments: 1, assigned: 1, set_aside: 0)
  })
}

test "a row that's set aside keeps its own bar, unless it couldn't be read" with scenarios {
  with_input(acme, ["2024-01-02,X,ZZZ,7"], () => {
    (bad_price, bad_date) =
      ("2024-01-02,X,AAA, 1 ,junk,0,n/a,\"1,000\",", "Friday,X,AAA,1,2,3,4,5,")
    write_file("p2", "{bar_header}\n{bad_price}\n{bad_date}\n")
    expect run_command("{command} --prices p2 --bars").exit_code == 0
    expect output("set_aside.csv") == [
      "file,line,reason,date,market,symbol,close,text,open,high,low,volume",
      "p,2,unlisted,2024-01-02,X,ZZZ,7,,,,,",
      "p2,2,bad_price,2024-01-02,X,AAA,n/a,, 1 ,junk,0,\"1,000\"",
      "p2,3,bad_date,,,,,\"Friday,X,AAA,1,2,3,4,5,\",,,,",
    ]
  })
}

// Writes the price files p and p2, runs with --bars, and expects the summary's counts.
fn run_with_bars(p: [Str], p2: Str, assigned: Int, set_aside: Int, whole: Int, problems: Int) {
  write_file("p", "{bar_header}\n{p.join("\n")}\n")
  write_file("p2", p2)
  expect run_command("{command} --prices p2 --bars")
    == with_bar_counts(saved(1, assigned, set_aside), whole, problems)
}

// The open, high, low and volume of each history row, as written.
fn raw_bars() -> List<Text> {
  output("history.csv")[1..].map(line => line.split(',').list()[10..14].join(","))
}

test "bars follow a swap, and a split divides prices and multiplies volumes" with scenarios {
  swap_and_split: List<Str> = [
    "ACME,2024-01-02,X,list,,AAA",
    "BOLT,2024-01-02,X,list,,BBB",
    "r1,2024-01-03,X,rename,AAA,BBB",
    "r2,2024-01-03,X,rename,BBB,AAA",
    "s,2024-01-04,X,split,BBB,,,3:1",
  ]
  with_input(swap_and_split, [], () => {
    write_file("p", csv_file(bar_header, [
      "2024-01-02,X,AAA,89,92,88,90,100",
      "2024-01-02,X,BBB,5,5,5,5,10",
      "2024-01-03,X,BBB,0,0.00,0,90,0",
      "2024-01-03,X,AAA,5,6,5,5.5,20",
      "2024-01-04,X,BBB,30,31,29,30,300",
      "2024-01-04,X,AAA,5.5,6,5,6,2.5",
    ]))

    expect run_command("{command} --bars")
      == with_bar_counts(saved(instruments: 2, assigned: 6, set_aside: 0), whole: 5, problems: 0)
    expect output("history.csv")[..3] == [
      "instrument,date,market,symbol,close,factor_num,factor_den,adjusted_close,file,line,"
        + "open,high,low,volume,adjusted_open,adjusted_high,adjusted_low,adjusted_volume",
      "ACME,2024-01-02,X,AAA,90,1,3,30.000000,p,2,89,92,88,100,"
        + "29.666667,30.666667,29.333333,300.000000",
      "ACME,2024-01-03,X,BBB,90,1,3,30.000000,p,4,,,,0,,,,0.000000",
    ]
    expect output("bar_problems.csv") == ["instrument,date,column,problem,cell,file,line"]
  })
}

test "bad values and prices out of range are left out and listed" with scenarios {
  p: List<Str> = [
    "2024-01-02,X,AAA,10,11,9,10,\"1,000\",",
    "2024-01-03,X,AAA,10,10.5,9,10.51,100,",
    "2024-01-04,X,AAA,N/A,11,9,10,-5,",
    "2024-01-05,X,AAA,9,,9.5,10,100,",
    "2024-01-08,X,AAA, 10 ,10.0,10.00,10,100,",
    "2024-01-08,X,ZZZ,junk,1,2,3,junk,",
  ]
  with_input(acme, [], () => {
    run_with_bars(p, price_header, assigned: 5, set_aside: 1, whole: 1, problems: 8)
    expect raw_bars() == ["10,11,9,", ",,,100", ",11,9,", ",,,100", " 10 ,10.0,10.00,100"]
    expect output("bar_problems.csv")[1..] == [
      "ACME,2024-01-02,volume,bad_value,\"1,000\",p,2",
      "ACME,2024-01-03,open,out_of_range,10,p,3",
      "ACME,2024-01-03,high,out_of_range,10.5,p,3",
      "ACME,2024-01-03,low,out_of_range,9,p,3",
      "ACME,2024-01-04,open,bad_value,N/A,p,4",
      "ACME,2024-01-04,volume,bad_value,-5,p,4",
      "ACME,2024-01-05,open,out_of_range,9,p,5",
      "ACME,2024-01-05,low,out_of_range,9.5,p,5",
    ]
  })
}

test "duplicates fill in each other's blanks, and may dispute a value" with scenarios {
  p: List<Str> = ["2024-01-02,X,AAA,,11,9,10,100,", "2024-01-03,X,AAA,10,11,9,10,100,"]
  p2 = csv_file("date,market,symbol,close,Open,Volume", [
    "2024-01-03,X,AAA,10.0,10.00,1000",
    "2024-01-02,X,AAA,10,9.5,100.0",
  ])
  with_input(acme, [], () => {
    run_with_bars(p, p2, assigned: 2, set_aside: 2, whole: 1, problems: 2)
    expect raw_bars() == ["9.5,11,9,100", "10,11,9,"]
    expect output("bar_problems.csv")[1..] == [
      "ACME,2024-01-03,volume,disputed,100,p,3",
      "ACME,2024-01-03,volume,disputed,1000,p2,2",
    ]
  })
}

test "a correction replaces just the columns that its file has" with scenarios {
  p: List<Str> = [
    "2024-01-02,X,AAA,10,11,9,10,100,",
    "2024-01-03,X,AAA,10,11,9,10,100,",
    "2024-01-04,X,AAA,10,11,9,10,100,",
    "2024-01-04,X,AAA,10,11,9,10,,2024-02-01",
    "2024-01-05,X,AAA,10,11,9,10,200,2024-02-01",
    "2024-01-05,X,AAA,10,1,9,10,junk,",
  ]
  p2 = csv_file(price_header, [
    "2024-01-02,X,AAA,10.20,2024-02-01", "2024-01-03,X,AAA,12,2024-02-01",
  ])
  with_input(acme, [], () => {
    run_with_bars(p, p2, assigned: 4, set_aside: 4, whole: 2, problems: 3)
    expect raw_bars() == ["10,11,9,100", ",,,100", "10,11,9,", "10,11,9,200"]
  })
}

test "a cancellation withdraws the whole bar, and only assigned prices have problems"
    with scenarios {
  p: List<Str> = [
    "2024-01-02,X,AAA,10,11,9,10,100,",
    "2024-01-03,X,AAA,10,11,9,10,100,",
    "2024-01-03,X,AAA,10,12,9,11,150,2024-03-01",
    "2024-01-04,X,AAA,10,1,9,10,junk,",
    "2024-01-05,X,AAA,10,11,9,10,100,",
    "2024-01-05,X,AAA,10,11,9,10.5,200,",
  ]
  p2 = csv_file(price_header, [
    "2024-01-02,X,AAA,cancel,2024-02-01",
    "2024-01-02,X,AAA,10,2024-03-01",
    "2024-01-03,X,AAA,cancel,2024-02-01",
    "2024-01-04,X,AAA,10,soon",
  ])
  with_input(acme, [], () => {
    run_with_bars(p, p2, assigned: 2, set_aside: 8, whole: 1, problems: 0)
    expect raw_bars() == [",,,", "10,12,9,150"]
  })
}

test "a correction that ends a conflict of closes doesn't settle the other columns" with scenarios {
  p: List<Str> = [
    "2024-01-02,X,AAA,10,11,9,10,100,",
    "2024-01-02,X,AAA,10,9.5,9,9.5,100,",
    "2024-01-03,X,AAA,10,11,9,10,N/A,",
    "2024-01-03,X,AAA,10,11,9,10,70,",
  ]
  p2 = csv_file(price_header, ["2024-01-02,X,AAA,10,2024-02-01"])
  with_input(acme, [], () => {
    run_with_bars(p, p2, assigned: 2, set_aside: 3, whole: 1, problems: 3)
    expect raw_bars() == ["10,,9,100", "10,11,9,70"]
  })
}

const berk: List<Str> = ["BERK,2024-01-02,X,list,,BRK.B"]

const vendor_prices: List<Str> = [
  "2024-01-02,X,brk-b,10",
  "2024-01-03,X,BRK/B,11",
  "2024-01-04,X, BRK B ,12",
  "2024-01-05,X,BRK.B,13",
  "2024-01-08,X,BRKB,14",
]

// Runs with --loose-symbols, and expects the summary's counts.
fn run_loosely(instruments: Int, assigned: Int, set_aside: Int, gaps: Int = 0) {
  expect run_command("{command} --loose-symbols") == saved(instruments, assigned, set_aside, gaps)
}

test "a vendor's spelling is only matched with --loose-symbols" with scenarios {
  with_input(berk, vendor_prices, () => {
    run_loosely(instruments: 1, assigned: 4, set_aside: 1)
    expect output("history.csv")[1] == "BERK,2024-01-02,X,BRK.B,10,1,1,10.000000,p,2"
    expect output("set_aside.csv")[1..] == ["p,6,unlisted,2024-01-08,X,BRKB,14,"]

    expect run_command("{command}2") == saved(instruments: 1, assigned: 1, set_aside: 4)
    expect run_command("--help").stdout.contains("--loose-symbols")
  })
}

test "a row can repeat, correct, dispute or cancel one with another spelling" with scenarios {
  price_rows: List<Str> = [
    "2024-01-02,X,BRK.B,10",
    "2024-01-02,X,brk-b,10.0",
    "2024-01-03,X,BRK.B,110",
    "2024-01-03,X,BRK-B,11,2024-02-01",
    "2024-01-04,X,BRK.B,11",
    "2024-01-04,X,BRK/B,12",
    "2024-01-05,X,BRK.B,11",
    "2024-01-05,X,BRK B,cancel,2024-02-01",
    "2024-01-08,X,BRK.B,12",
  ]
  with_input(berk, price_rows, () => {
    run_loosely(instruments: 1, assigned: 3, set_aside: 6, gaps: 1)
    expect output("set_aside.csv")[1..] == [
      "p,3,duplicate,2024-01-02,X,brk-b,10.0,",
      "p,4,superseded,2024-01-03,X,BRK.B,110,",
      "p,6,conflict,2024-01-04,X,BRK.B,11,",
      "p,7,conflict,2024-01-04,X,BRK/B,12,",
      "p,8,superseded,2024-01-05,X,BRK.B,11,",
      "p,9,cancellation,2024-01-05,X,BRK B,cancel,",
    ]
  })
}

test "an unreadable issue date casts doubt on every spelling of a listed symbol" with scenarios {
  price_rows: List<Str> = [
    "2024-01-02,X,BRK.B,10", "2024-01-02,X,BRK/B,10", "2024-01-02,X,brk-b,11,soon",
  ]
  with_input(berk, price_rows, () => {
    run_loosely(instruments: 1, assigned: 0, set_aside: 3)
    expect output("set_aside.csv")[1..] == [
      "p,2,in_doubt,2024-01-02,X,BRK.B,10,",
      "p,3,in_doubt,2024-01-02,X,BRK/B,10,",
      "p,4,bad_issued,,,,,\"2024-01-02,X,brk-b,11,soon\"",
    ]
  })
}

test "a row with another spelling can supply or dispute a bar's values" with scenarios {
  with_input(berk, [], () => {
    write_file("p", csv_file("date,market,symbol,close,open,high,low", [
      "2024-01-02,X,BRK.B,10,10,11,9", "2024-01-03,X,BRK.B,10,10,11,9",
    ]))

    write_file("p2", csv_file("date,market,symbol,close,volume,high", [
      "2024-01-02,X,brk-b,10,100,11", "2024-01-03,X,brk-b,10,200,12",
    ]))

    expect run_command("{command} --prices p2 --loose-symbols --bars")
      == with_bar_counts(saved(instruments: 1, assigned: 2, set_aside: 2), whole: 1, problems: 2)
    expect raw_bars() == ["10,11,9,100", "10,,9,200"]
  })
}

test "loose spellings follow a rename and a reused symbol" with scenarios {
  rename_and_reuse: List<Str> = [
    "ACME,2024-01-02,X,list,,AC.A",
    "r,2024-01-04,X,rename,AC.A,AM.A",
    "s,2024-01-04,X,split,AC.A,,,2:1",
    "CORK,2024-01-05,X,list,,AC.A",
  ]
  price_rows: List<Str> = [
    "2024-01-02,X,ac-a,100",
    "2024-01-03,X,ac-a,100",
    "2024-01-03,X,am-a,100",
    "2024-01-04,X,ac-a,50",
    "2024-01-04,X,am-a,50",
    "2024-01-05,X,am-a,50",
    "2024-01-05,X,ac-a,7",
  ]
  with_input(rename_and_reuse, price_rows, () => {
    run_loosely(instruments: 2, assigned: 5, set_aside: 2)
    expect output("history.csv")[1..] == [
      "ACME,2024-01-02,X,AC.A,100,1,2,50.000000,p,2",
      "ACME,2024-01-03,X,AC.A,100,1,2,50.000000,p,3",
      "ACME,2024-01-04,X,AM.A,50,1,1,50.000000,p,6",
      "ACME,2024-01-05,X,AM.A,50,1,1,50.000000,p,7",
      "CORK,2024-01-05,X,AC.A,7,1,1,7.000000,p,8",
    ]
  })
}

test "markets, other letters and other marks are still compared exactly" with scenarios {
  price_rows: List<Str> = [
    "2024-01-02,X,NDA SE,10",
    "2024-01-02,X,Ør/b,20",
    "2024-01-03,x,NDA SE,10",
    "2024-01-03,X,øR.B,20",
    "2024-01-03,X,NDA_SE,10",
    "2024-01-03,X,NDA--SE,10",
  ]
  with_input(["NORD,2024-01-02,X,list,,nda-se", "ORST,2024-01-02,X,list,,ØR.B"], price_rows, () => {
    run_loosely(instruments: 2, assigned: 2, set_aside: 4)
    expect output("history.csv")[1..] == [
      "NORD,2024-01-02,X,nda-se,10,1,1,10.000000,p,2",
      "ORST,2024-01-02,X,ØR.B,20,1,1,20.000000,p,3",
    ]
  })
}

test "a notice's symbol is still compared exactly" with scenarios {
  with_input(berk + ["d,2024-01-04,X,delist,brk-b"], vendor_prices, () => {
    expect run_command("{command} --loose-symbols")
      == refused("n:3: notice d: no instrument has X:brk-b on 2024-01-03")
  })
}

test "rows that are alike to no listed symbol don't affect each other" with scenarios {
  price_rows: List<Str> = [
    "2024-01-01,X,BRK.B,10",
    "2024-01-01,X,brk-b,11,2024-02-01",
    "2024-01-01,X,BRK/B,12,soon",
  ]
  with_input(berk, price_rows, () => {
    run_loosely(instruments: 1, assigned: 0, set_aside: 3)
    expect output("set_aside.csv")[1..3]
      == ["p,2,unlisted,2024-01-01,X,BRK.B,10,", "p,3,unlisted,2024-01-01,X,brk-b,11,"]
  })
}

test "two companies whose symbols are alike never get each other's prices" with scenarios {
  price_rows: List<Str> = [
    "2024-01-02,X,BRK.B,10",
    "2024-01-02,X,BRK-B,500",
    "2024-01-02,X,BRK/B,11",
    "2024-01-03,X,BRK.B,10",
    "2024-01-03,X,BRK/B,11,2024-02-01",
    "2024-01-03,X,brk.b,12,soon",
  ]
  with_input(berk + ["TWIN,2024-01-02,X,list,,BRK-B"], price_rows, () => {
    run_loosely(instruments: 2, assigned: 2, set_aside: 4)
    expect output("history.csv")[1..] == [
      "BERK,2024-01-02,X,BRK.B,10,1,1,10.000000,p,2",
      "TWIN,2024-01-02,X,BRK-B,500,1,1,500.000000,p,3",
    ]
    expect output("set_aside.csv")[1..4] == [
      "p,4,ambiguous,2024-01-02,X,BRK/B,11,",
      "p,5,in_doubt,2024-01-03,X,BRK.B,10,",
      "p,6,ambiguous,2024-01-03,X,BRK/B,11,",
    ]
  })
}

const agm_twins: List<Str> = ["A1,2024-01-02,X,list,,AGM.A", "A2,2024-01-02,X,list,,AGM-A"]

test "a delisted company's rows stay out of the history of one that's spelled alike"
    with scenarios {
  price_rows: List<Str> = [
    "2024-01-04,X,AGM.A,10",
    "2024-01-04,X,AGM-A,200",
    "2024-01-05,X,AGM.A,10",
    "2024-01-05,X,AGM-A,200",
    "2024-01-08,X,AGM.A,10",
    "2024-01-08,X,AGM-A,202,2024-02-01",
    "2024-01-09,X,AGM.A,10",
    "2024-01-09,X,AGM-A,cancel,2024-02-01",
    "2024-01-10,X,agm/a,11",
    "2024-01-11,X,AGM-A,201",
  ]
  with_input(agm_twins + ["d,2024-01-05,X,delist,AGM-A"], price_rows, () => {
    run_loosely(instruments: 2, assigned: 6, set_aside: 4)
    expect output("set_aside.csv")[1..] == [
      "p,5,unlisted,2024-01-05,X,AGM-A,200,",
      "p,7,unlisted,2024-01-08,X,AGM-A,202,",
      "p,9,cancellation,2024-01-09,X,AGM-A,cancel,",
      "p,11,unlisted,2024-01-11,X,AGM-A,201,",
    ]
  })
}

test "a company's own spellings match across a rename, but its predecessor's doesn't"
    with scenarios {
  notice_rows = berk + [
    "r,2024-01-04,X,rename,BRK.B,BRK-B",
    "OLD,2024-01-02,X,list,,AC-A",
    "d,2024-01-03,X,delist,AC-A",
    "NEW,2024-01-04,X,list,,AC.A",
  ]
  price_rows: List<Str> = [
    "2024-01-02,X,BRK-B,10",
    "2024-01-03,X,BRK-B,10",
    "2024-01-04,X,BRK.B,10",
    "2024-01-05,X,BRK.B,10",
    "2024-01-02,X,AC-A,50",
    "2024-01-04,X,AC-A,51",
    "2024-01-05,X,ac/a,7",
  ]
  with_input(notice_rows, price_rows, () => {
    run_loosely(instruments: 3, assigned: 6, set_aside: 1, gaps: 1)
    expect output("set_aside.csv")[1..] == ["p,7,unlisted,2024-01-04,X,AC-A,51,"]
  })
}

test "correcting one notice doesn't erase another that has its id" with scenarios {
  reused_id: List<Str> = [
    "BOLT,2024-01-02,X,list,,BBB",
    "7,2025-03-03,X,split,,BBB,,2:1",
    each("7,2025-03-03,X,split,,BBB,,3:1,2025-03-10", "7,,,cancel,,,,,2025-03-10"),
  ]
  with_input(delisting_on_x + reused_id, prices_past_delisting, () => {
    expect run_command(command)
      == refused("n:3: notice 7 has differing versions with no issue date: here, and at n:5")
    expect read_file("out/history.csv") is none
  })
}

test "a later correction settles tied corrections of a notice that was sent twice" with scenarios {
  versions: List<Str> = [
    "7,2024-01-04,X,delist,AAA",
    "7,2024-01-05,X,delist,AAA,,,,2024-02-01",
    "7,2024-01-08,X,delist,AAA,,,,2024-02-01",
    "7,2024-01-09,X,delist,AAA,,,,2024-03-01",
  ]
  price_rows: List<Str> = [
    "2024-01-05,X,AAA,10",
    "\u{feff}Date, Market ,SYMBOL,close,issued",
    "2024-01-08,X,AAA,10",
    "2024-01-09,X,AAA,10",
  ]
  with_input(delisting_on_x + versions, price_rows, () => {
    expect run_command(command) == saved(instruments: 1, assigned: 2, set_aside: 2)
    expect output("set_aside.csv")[1..]
      == ["p,3,bad_date,,,,,\"{price_rows[1]}\"", "p,5,unlisted,2024-01-09,X,AAA,10,"]
  })
}

test "joined price files whose columns differ in order are refused" with scenarios {
  with_input(acme, [], () => {
    write_file(
      "p",
      "date,market,symbol,close,open\n2024-01-02,X,AAA,10,9\n"
        + "date,market,symbol,open,close\n2024-01-03,X,AAA,10.2,11\n",
    )
    expect run_command(each(command, "{command} --bars"))
      == refused("p:3: this is a second header, and it differs from the first")
    expect read_file("out/history.csv") is none
  })
}

test "a correction that could be either of two companies' puts both prices in doubt"
    with scenarios {
  price_rows: List<Str> = [
    "2024-01-02,X,AGM.A,10",
    "2024-01-02,X,AGM-A,20",
    "2024-01-02,X,agm/a,11",
    "2024-01-03,X,AGM.A,10",
    "2024-01-03,X,AGM-A,20",
    "2024-01-03,X,AGM/A,11,2024-02-01",
    "2024-01-04,X,AGM.A,10",
    "2024-01-04,X,AGM-A,20",
    "2024-01-04,X,AGM A,cancel,2024-02-01",
    "2024-01-04,X,AGM.A,12,2024-03-01",
    "2024-01-05,X,AGM.A,10",
    "2024-01-05,X,AGM-A,20",
    "2024-01-05,X,agm.a,11,soon",
    "2024-01-08,X,AGM.A,10",
    "2024-01-08,X,AGM-A,20",
  ]
  with_input(agm_twins, price_rows, () => {
    run_loosely(instruments: 2, assigned: 4, set_aside: 11, gaps: 1)
    expect output("set_aside.csv")[1..] == [
      "p,4,ambiguous,2024-01-02,X,agm/a,11,",
      "p,5,in_doubt,2024-01-03,X,AGM.A,10,",
      "p,6,in_doubt,2024-01-03,X,AGM-A,20,",
      "p,7,ambiguous,2024-01-03,X,AGM/A,11,",
      "p,8,in_doubt,2024-01-04,X,AGM.A,10,",
      "p,9,in_doubt,2024-01-04,X,AGM-A,20,",
      "p,10,ambiguous,2024-01-04,X,AGM A,cancel,",
      "p,11,in_doubt,2024-01-04,X,AGM.A,12,",
      "p,12,in_doubt,2024-01-05,X,AGM.A,10,",
      "p,13,in_doubt,2024-01-05,X,AGM-A,20,",
      "p,14,bad_issued,,,,,\"2024-01-05,X,agm.a,11,soon\"",
    ]
  })
}

test "a reserved spelling is never ambiguous, and is out of reach of one that is" with scenarios {
  price_rows: List<Str> = [
    "2024-01-02,X,AGM.A,10",
    "2024-01-02,X,AGM/A,30,2024-02-01",
    "2024-01-02,X,AGM/A,30,soon",
    "2024-01-03,X,AGM/A,30",
    "2024-01-03,X,agm a,11,2024-02-01",
  ]
  with_input(agm_twins + ["A3,2024-06-03,X,list,,AGM/A"], price_rows, () => {
    run_loosely(instruments: 3, assigned: 1, set_aside: 4, gaps: 1)
    expect output("set_aside.csv")[1..].map(line => line.split(',').list()[2])
      == ["in_doubt", "bad_issued", "unlisted", "ambiguous"]
  })
}

test "one vendor's missing close doesn't knock out another's good one" with scenarios {
  price_rows: List<Str> = [
    "2024-01-02,X,AAA,",
    "2024-01-03,X,AAA,N/A",
    "2024-01-04,X,AAA,0.00",
    "2024-01-05,X,AAA,\"1,000\",",
    "2024-01-08,X,AAA,CANCEL",
    "2024-01-09,X,AAA,,2024-02-01",
  ]
  with_input(acme, price_rows, () => {
    good = [2, 3, 4, 5, 8, 9, 10].map(day => "2024-01-{day.zero_pad(2)},X,AAA,10")
    write_file("p2", csv_file(price_header, good.map(row => row[..])))
    expect run_command("{command} --prices p2")
      == saved(instruments: 1, assigned: 4, set_aside: 9, gaps: 1)
    expect output("set_aside.csv")[1..].map(line => line.split(',').list()[..3].join(",")) == [
      "p,2,bad_price", "p,3,bad_price", "p,4,bad_price", "p,5,conflict", "p,6,conflict",
      "p,7,bad_price", "p2,5,conflict", "p2,6,conflict", "p2,7,superseded",
    ]
  })
}

test "a row with a missing close can still supply or dispute a bar's values" with scenarios {
  p: List<Str> = ["2024-01-02,X,AAA,10,11,9,10,100,", "2024-01-03,X,AAA,10,11,9,10,,"]
  p2 = csv_file(bar_header, ["2024-01-02,X,AAA,0,0,0,0,0", "2024-01-03,X,AAA,,,,,150"])
  with_input(acme, [], () => {
    run_with_bars(p, p2, assigned: 2, set_aside: 2, whole: 1, problems: 2)
    expect raw_bars() == ["10,11,9,", "10,11,9,150"]
  })
}

test "of a bar's equal values the first that was read is used, even if its close is missing"
    with scenarios {
  p: List<Str> = ["2024-01-02,X,AAA,10.0,,,N/A,100,"]
  p2 = csv_file(bar_header, ["2024-01-02,X,AAA,10,11,9,10,200", "2024-01-02,X,AAA,,11.0,,,300"])
  with_input(acme, [], () => {
    run_with_bars(p, p2, assigned: 1, set_aside: 2, whole: 0, problems: 3)
    expect raw_bars() == ["10.0,11,9,"]
    expect output("bar_problems.csv")[1..].map(line => line.split(',').list()[4])
      == ["100", "200", "300"]
  })
}
