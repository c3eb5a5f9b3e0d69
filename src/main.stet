// The command. It reads the files, has the other modules work out the results, and saves them.
import cli
import file_trees
import io
import system
import ./bars { Bars }
import ./gaps { Gap }
import ./input { Refused }
import ./jumps { Jump }
import ./notices { Draft }
import ./placement { Placement }
import ./prices { Quote, Row }
import ./register { Register }
import ./reports
import ./spellings

// Nothing is written, renamed or removed except by the one call that saves the whole folder.
claim never uses files except [
  files.read,
  file_trees.save_tree_with,
  file_trees.TreeWriter.add_file,
]

claim before file_trees.save_tree_with(_, _, _) { not file_trees.save_tree_with called }

// If buffered output is lost, the runtime replaces main's exit code. Only --help may risk that.
claim never uses Stdout except [cli.read, cli.report, io.write_stdout]

// Rekeys price history from ticker symbols to permanent instruments.
data Options {
  notices: Files,          // a CSV file of notices
  prices: Files,           // a CSV file of daily prices
  out: cli.File,           // the folder to create for the results
  places: u8 = 6,          // round adjusted values to N decimal places
  jump_percent: u32 = 40,  // report a close that's over N% above the one before or after it
  bars: Bool,              // carry open, high, low and volume too
  loose_symbols: Bool,     // match a price's symbol in any case, and with - / or a space for a dot
}

type Files = List<cli.File> where it.size > 0, "is required"

Options is cli.Cli {
  notices as "--notices FILE", prices as "--prices FILE", out as "--out FOLDER"
}

type NotSaved { reason: Text }

fn read_register(files: [cli.File]) -> Register {
  var drafts = List<Draft>()
  for file in files {
    drafts.append(notices.read_drafts(file.text(), io.read(file.path())))
  }

  register.build(notices.check_all(drafts))
}

fn read_prices(files: [cli.File], with_bars: Bool) -> List<Row> {
  claim if succeeds {
    prices.are_as_written(result) and prices.are_numbered(result)
  }

  var rows = List<Row>()
  for file in files {
    prices.read_rows(file.text(), io.read(file.path()), edit rows, with_bars)
  }

  rows
}

type Results { known: Register, placed: Placement, gaps: List<Gap>, jumps: List<Jump>, bars: Bars? }
  claim placement.is_in_order(@placed.assigned)
  // The prices were placed by the lookup table that's saved with them.
  claim every price in @placed.assigned { placement.is_with_holder(price, @known.symbols) }
  // However a price's symbol was spelled, it isn't another company's price.
  claim every price in @placed.assigned {
    spellings.can_only_mean(price.quote, price.instrument, @known.symbols)
  }
  // A row in one company's own spelling neither supplies another's price, nor is a version of it.
  claim every price in @placed.assigned { spellings.stays_with_owners(price.quote, @known.symbols) }
  claim every entry in @placed.set_aside {
    if entry.row is :quote(quote) { spellings.stays_with_owners(quote, @known.symbols) }
  }
  claim if @bars is some(settled) {
    settled.by_price.size == @placed.assigned.size and bars.are_right(settled.by_price, @placed)
  }

// Says that the quote's symbol was matched in the way that the options ask for.
spec fn is_as_asked(quote: Quote, options: Options, known: Register) -> Bool {
  if options.loose_symbols {
    spellings.is_resolved(quote.subject, known.symbols)
  } else {
    quote.subject.is_as_written()
  }
}

fn work_out(options: Options) -> Results {
  // Symbols are matched loosely if, and only if, that was asked for.
  claim if succeeds {
    every price in result.placed.assigned { is_as_asked(price.quote, options, result.known) }
  }

  claim if succeeds {
    every entry in result.placed.set_aside {
      if entry.row is :quote(quote) { is_as_asked(quote, options, result.known) }
    }
  }

  // No price is kept while a later correction in a vendor's spelling could have been meant for it.
  claim if succeeds and options.loose_symbols {
    every price in result.placed.assigned {
      every entry in result.placed.set_aside {
        not spellings.may_correct(entry.row, price.quote, result.known.symbols)
      }
    }
  }

  known = read_register(options.notices)
  var rows = read_prices(options.prices, options.bars)
  if options.loose_symbols { spellings.match_all(edit rows, known.symbols) }
  proof spellings.matching_is_harmless(rows, known.symbols)
  placed = placement.place(rows, known.symbols)
  found_gaps = gaps.find(known, placed.assigned)
  found_jumps = jumps.find(known, placed.assigned, options.jump_percent)
  settled: Bars? = if options.bars { bars.settle_all(placed) } else { none }
  Results { known, placed, gaps: found_gaps, jumps: found_jumps, bars: settled }
}

// The folder appears whole or not at all, so files from two runs are never mixed.
fn save(out: Path, results: Results, places: Size) {
  known = results.known
  placed = results.placed
  with_bars = results.bars is not none
  tree_options = system.TreeOptions {
    max_total_bytes: Size.largest(),
    mode: 0o666,
    allow_empty_target: true,
  }

  file_trees.save_tree_with(out, tree_options, (edit tree) => {
    tree.add_file("symbols.csv", add => reports.write_symbols(known, add))
    tree.add_file("instruments.csv", add => reports.write_instruments(known, add))
    tree.add_file("history.csv", add => {
      reports.write_history(known, placed.assigned, results.bars, places, add)
    })

    tree.add_file("set_aside.csv", add => reports.write_set_aside(placed.set_aside, with_bars, add))
    tree.add_file("gaps.csv", add => reports.write_gaps(known, results.gaps, add))
    tree.add_file("jumps.csv", add => reports.write_jumps(known, results.jumps, add))
    if results.bars is some(settled) {
      tree.add_file(
        "bar_problems.csv",
        add => reports.write_bar_problems(known, settled.problems, add),
      )
    }
  }) catch e {
    fail NotSaved { reason: e.operator_message() }
  }
}

// Saves the user a long wait. It's `save` that makes sure, and that reports any other obstacle.
fn refuse_used_folder(out: Path) {
  names = io.list_names(out) catch _ { return }
  if not names.is_empty() { fail NotSaved { reason: "{out}: it already exists" } }
}

fn run(options: Options) {
  refuse_used_folder(options.out.path())
  results = work_out(options)
  save(options.out.path(), results, options.places)
  print_summary(results)
}

fn print_summary(results: Results) {
  var summary = "instruments: {results.known.instruments.size}\n"
    + "rows assigned: {results.placed.assigned.size}\n"
    + "rows set aside: {results.placed.set_aside.size}\n"
    + "gaps: {results.gaps.size}\n"
    + "jumps: {results.jumps.size}\n"
  if results.bars is some(settled) {
    summary.add("whole bars: {settled.by_price.count(bar => bar.is_whole())}\n")
    summary.add("bar problems: {settled.problems.size}\n")
  }

  io.write_stdout(summary) catch e {
    Log.line("rekey: the results were saved, but the summary couldn't be printed: {e}")
  }
}

fn report(exit_code: u8, message: Str) -> u8 {
  io.report(exit_code, "rekey: {system.unquoted_line(message)}")
}

fn main() -> u8 {
  // Once the options are accepted, the exit code is 0 if, and only if, the results were saved.
  claim if run called { (result == 0) == (file_trees.save_tree_with returned _) }

  options = cli.read<Options>("rekey") catch e { return cli.report(e) }
  run(options) catch failure {
    return match failure {
      Refused { mistakes } => {
        for mistake in mistakes { _ = report(1, "{mistake.source}: {mistake.message}") }
        report(1, "nothing was written")
      }
      io.Error(reason) => report(2, "{reason}")
      NotSaved { reason } => report(3, "can't save the results: {reason}")
    }
  }

  0
}
