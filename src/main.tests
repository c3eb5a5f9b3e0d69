// Runs the real main on a simulated machine. This has the helpers for that, and the tests of exit
// codes and saving. The tests in scenes/ use those helpers, with a file for each subject.
import server/scenarios {
  CommandResult, check_all_or_nothing, check_concurrent, read_file, run_command, write_file,
}
import ./samples { csv_file, notice_header, price_header, some_prices, swap_and_reuse }

pub const command = "--notices n --prices p --out out"

// Runs the scene on an empty machine, which has the command.
pub fn with_command(scene: fn()) { scenarios.run(main, autostart: false, scene) }

// Writes the files that `command` names first.
pub fn with_input(notice_rows: [Str], price_rows: [Str], scene: fn()) {
  with_command(() => {
    write_file("n", csv_file(notice_header, notice_rows))
    write_file("p", csv_file(price_header, price_rows))
    scene()
  })
}

pub fn output(name: Str, folder: Str = "out") -> List<Text> {
  text = read_file("{folder}/{name}") else panic("the file wasn't written")
  text.lines().map(line => copy line)
}

// The open, high, low and volume of each history row, as written.
pub fn raw_bars() -> List<Text> {
  output("history.csv")[1..].map(line => line.split(',').list()[10..14].join(","))
}

// The result of a run that saves its results, with the counts in its summary.
pub fn saved(
  instruments: Int,
  assigned: Int,
  set_aside: Int,
  gaps: Int = 0,
  jumps: Int = 0,
) -> CommandResult {
  stdout = "instruments: {instruments}\nrows assigned: {assigned}\nrows set aside: {set_aside}\n"
    + "gaps: {gaps}\njumps: {jumps}\n"
  CommandResult { stdout }
}

// The result of a run with --bars, given that of the same run without it.
pub fn with_bar_counts(plain: CommandResult, whole: Int, problems: Int) -> CommandResult {
  CommandResult { stdout: "{plain.stdout}whole bars: {whole}\nbar problems: {problems}\n" }
}

// The result of a run whose input has one mistake.
pub fn refused(message: Str) -> CommandResult {
  CommandResult { exit_code: 1, stderr: "rekey: {message}\nrekey: nothing was written\n" }
}

test "a missing file or option exits with 2" with scenarios {
  with_input([], [], () => {
    expect run_command("{command} --notices lost")
      == CommandResult { exit_code: 2, stderr: "rekey: \"lost\": no such file or folder\n" }
    expect run_command("--out out").exit_code == 2
    expect run_command("--help").stdout.contains("usage")
  })
}

test "a folder that has anything in it is left alone" with scenarios {
  with_input(swap_and_reuse, some_prices, () => {
    write_file("out/symbols.csv", "mine")
    stderr = "rekey: can't save the results: out: it already exists\n"
    expect run_command(command) == CommandResult { exit_code: 3, stderr }
    expect run_command("{command} --prices not_read") == CommandResult { exit_code: 3, stderr }
    expect output("symbols.csv") == ["mine"] and read_file("out/instruments.csv") is none
  })
}

test "whatever fails, the results appear whole or not at all" with scenarios {
  with_input(swap_and_reuse, some_prices, () => {
    check_all_or_nothing(each(command, "{command} --bars"))
  })
}

test "two runs at once don't mix their results" with scenarios {
  with_input(swap_and_reuse, some_prices, () => {
    write_file("more", csv_file(notice_header, ["d,2024-01-01,X,list,,D"]))
    check_concurrent(command, "{command} --notices more", busy: ["in progress"])
  })
}
