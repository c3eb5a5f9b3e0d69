// Compares every cell of the results with those of exchanges that know their true history.
import server/scenarios { read_file, run_command, write_file }
import ../exchange { Exchange }
import ../main { output, with_bar_counts, with_command }

// Writes the exchange's files, and gives the scene the options that name them.
fn with_exchange(truth: Exchange, scene: fn(Str)) {
  with_command(() => {
    for file in truth.files { write_file(file.name, file.contents) }
    scene(truth.files.map(file => "{file.option} {file.name}").join(" "))
  })
}

// Compares each result that depends on the prices with the exchange's own.
fn expect_true_prices(truth: Exchange, places: Size, with_bars: Bool) {
  expect output("history.csv")[1..] == truth.history(places, with_bars)
  expect output("set_aside.csv")[1..] == truth.set_aside(with_bars)
  expect output("gaps.csv")[1..].sorted() == truth.gaps().sorted()
  expect output("jumps.csv")[1..] == truth.jumps()
  if with_bars {
    expect output("bar_problems.csv")[1..] == truth.bar_problems()
  } else {
    expect read_file("out/bar_problems.csv") is none
  }
}

test "recovers the true history of a made-up exchange" (seed: u32) with scenarios {
  truth = Exchange.new(seed)
  places = Size(seed % 7)
  with_exchange(truth, inputs => {
    result = run_command("{inputs} --places {places} --out out")
    expect result.stderr == "" and result.exit_code == 0
    expect output("symbols.csv")[1..] == truth.symbols()
    expect output("instruments.csv")[1..] == truth.instruments()
    expect_true_prices(truth, places, with_bars: false)
  })
}

test "--bars adds a made-up exchange's bars, and changes nothing else" (seed: u32) with scenarios {
  truth = Exchange.new(seed)
  places = Size(seed % 7)
  with_exchange(truth, inputs => {
    plain = run_command("{inputs} --places {places} --out plain")
    expect run_command("{inputs} --places {places} --out out --bars")
      == with_bar_counts(plain, truth.whole_bars(), truth.bar_problems().size)
    expect_true_prices(truth, places, with_bars: true)

    for name in ["symbols.csv", "instruments.csv", "gaps.csv", "jumps.csv"] {
      expect output(name) == output(name, "plain")
    }

    for name in ["history.csv", "set_aside.csv"] {
      (longer, shorter) = (output(name), output(name, "plain"))
      expect longer.size == shorter.size
      for at, line in shorter { expect longer[at].starts_with("{line},") }
    }
  })
}

test "--loose-symbols recovers a made-up exchange from its vendors' spellings" (seed: u32)
    with scenarios {
  truth = Exchange.new(seed, is_loose: true)
  with_bars = seed % 2 == 0
  with_exchange(truth, inputs => {
    result =
      run_command("{inputs} --out out --loose-symbols{if with_bars { " --bars" } else { "" }}")
    expect result.stderr == "" and result.exit_code == 0
    expect_true_prices(truth, 6, with_bars)

    expect run_command("{inputs} --out plain").exit_code == 0
    for name in ["symbols.csv", "instruments.csv"] { expect output(name) == output(name, "plain") }
  })
}
