// Runs the real main on a simulated machine. This has the helpers for that, and the tests of exit
// codes and saving. The tests in scenes/ use those helpers, with a file for each subject.
import server/scenarios {
  CommandResult, check_all_or_nothing, check_concurrent, read_file, run_command, write_file,
}
import ./samples { acme, csv_file, notice_header, price_header, some_prices, swap_and_reuse }

pub const command = "--notices n --prices p --out out"

// Runs the scene on an empty machine, which has the command.
pub fn with_command(scene: fn()) { scenarios.run(main, autostart: false, scene) }

// Writes the files that `command` names first.
pub fn with_input(notice_rows: [Str], price_rows: [Str], scene: fn()) {
  with_command(() => {
    write_file("n", csv_file(notice_header, notice_rows))
    write_file("p", csv_file(price_header, price_rows))
    scene()
  })
}

pub fn output(name: Str, folder: Str = "out") -> List<Text> {
  text = read_file("{folder}/{name}") else panic("the file wasn't written")
  text.lines().map(line => copy line)
}

pub fn all_files() -> List<Text> {
  scenarios.main_host().edit_disk(disk => disk.files.keys().sorted())
}

// The rows of each result, below its header. Only a run with --bars has `bar_problems`.
pub data Expected {
  symbols: List<Str>,
  instruments: List<Str>,
  history: List<Str>,
  set_aside: List<Str> = [],
  gaps: List<Str> = [],
  jumps: List<Str> = [],
  bar_problems: List<Str>? = none,
}

// Compares the results byte for byte, and expects no others.
pub fn expect_results(expected: Expected) {
  var history = "instrument,date,market,symbol,close,factor_num,factor_den,adjusted_close,file,line"
  var set_aside = "file,line,reason,date,market,symbol,close,text", file_count = 6
  if expected.bar_problems is some(rows) {
    history.add(",open,high,low,volume,adjusted_open,adjusted_high,adjusted_low,adjusted_volume")
    set_aside.add(",open,high,low,volume")
    expect_file("bar_problems.csv", "instrument,date,column,problem,cell,file,line", rows)
    file_count += 1
  }

  expect_file("history.csv", history, expected.history)
  expect_file("set_aside.csv", set_aside, expected.set_aside)
  expect_file("symbols.csv", "market,symbol,first_day,last_day,instrument", expected.symbols)
  expect_file("gaps.csv", "market,symbol,instrument,first_day,last_day,days_missing", expected.gaps)
  expect_file(
    "instruments.csv",
    "instrument,market,symbol,first_day,last_day,status,successor,ratio",
    expected.instruments,
  )
  expect_file(
    "jumps.csv",
    "instrument,from_date,from_symbol,from_close,to_date,to_symbol,to_close,adjusted_ratio",
    expected.jumps,
  )
  expect all_files().count(path => path.starts_with("out/")) == file_count
}

fn expect_file(name: Str, header: Str, rows: [Str]) {
  expect read_file("out/{name}") == "{header}\n" + rows.map(row => "{row}\n").join("")
}

// The open, high, low and volume of each history row, as written.
pub fn raw_bars() -> List<Text> {
  output("history.csv")[1..].map(line => line.split(',').list()[10..14].join(","))
}

// The result of a run that saves its results, with the counts in its summary.
pub fn saved(
  instruments: Int,
  assigned: Int,
  set_aside: Int,
  gaps: Int = 0,
  jumps: Int = 0,
) -> CommandResult {
  stdout = "instruments: {instruments}\nrows assigned: {assigned}\nrows set aside: {set_aside}\n"
    + "gaps: {gaps}\njumps: {jumps}\n"
  CommandResult { stdout }
}

// The result of a run with --bars, given that of the same run without it.
pub fn with_bar_counts(plain: CommandResult, whole: Int, problems: Int) -> CommandResult {
  CommandResult { stdout: "{plain.stdout}whole bars: {whole}\nbar problems: {problems}\n" }
}

// The result of a run whose input has one mistake.
pub fn refused(message: Str) -> CommandResult {
  CommandResult { exit_code: 1, stderr: "rekey: {message}\nrekey: nothing was written\n" }
}

const folder_exists = CommandResult {
  exit_code: 3,
  stderr: "rekey: can't save the results: out: it already exists\n",
}

test "a missing file or option exits with 2" with scenarios {
  with_input([], [], () => {
    expect run_command("{command} --notices lost")
      == CommandResult { exit_code: 2, stderr: "rekey: \"lost\": no such file or folder\n" }
    expect run_command("--out out").exit_code == 2
    expect run_command("--help").stdout.contains("usage")
  })
}

test "a folder that has anything in it is left alone" with scenarios {
  with_input(swap_and_reuse, some_prices, () => {
    write_file("out/symbols.csv", "mine")
    expect run_command(command) == folder_exists
    expect run_command("{command} --prices not_read") == folder_exists
    expect output("symbols.csv") == ["mine"] and read_file("out/instruments.csv") is none
  })
}

test "nothing is added beside a file that isn't one of the results" with scenarios {
  with_input(acme, ["2024-01-02,X,AAA,10"], () => {
    write_file("out/keep.txt", "mine\n")
    expect run_command(command) == folder_exists
    expect all_files() == ["n", "out/keep.txt", "p"] and read_file("out/keep.txt") == "mine\n"
  })
}

test "whatever fails, the results appear whole or not at all" with scenarios {
  with_input(swap_and_reuse, some_prices, () => {
    check_all_or_nothing(each(command, "{command} --bars"))
  })
}

test "two runs at once don't mix their results" with scenarios {
  with_input(swap_and_reuse, some_prices, () => {
    write_file("more", csv_file(notice_header, ["d,2024-01-01,X,list,,D"]))
    check_concurrent(command, "{command} --notices more", busy: ["in progress"])
  })
}
