// What is reported when no notice explains it.
import server/scenarios { run_command }
import ../main { command, output, saved, with_input }
import ../samples { some_prices, swap_and_reuse }

const two_markets: List<Str> = ["ACME,2024-01-02,X,list,,AAA", "BOLT,2024-01-02,Y,list,,BBB"]

const week_on_x: List<Str> = [
  "2024-01-02,X,AAA,10",
  "2024-01-03,X,AAA,10",
  "2024-01-04,X,AAA,10",
  "2024-01-05,X,AAA,10",
  "2024-01-08,X,AAA,10",
]

test "a market whose prices were left out has a gap" with scenarios {
  with_input(two_markets + ["h,2024-01-04,Y,holiday"], week_on_x, () => {
    expect run_command(command) == saved(instruments: 2, assigned: 5, set_aside: 0, gaps: 1)
    expect output("gaps.csv")[1..] == ["Y,,,2024-01-02,2024-01-08,4"]
  })
}

test "a market whose prices start late and stop early has two gaps" with scenarios {
  with_input(
    two_markets + ["9,2024-01-08,Y,delist,BBB"],
    week_on_x + ["2024-01-03,Y,BBB,20"],
    () => {
      expect run_command(command) == saved(instruments: 2, assigned: 6, set_aside: 0, gaps: 2)
      expect output("gaps.csv")[1..]
        == ["Y,,,2024-01-02,2024-01-02,1", "Y,,,2024-01-04,2024-01-05,2"]
    },
  )
}

test "a run with no assigned price has no gaps" with scenarios {
  with_input(two_markets, ["2024-01-02,X,AAA,n/a", "2024-01-08,Y,ZZZ,10"], () => {
    expect run_command(command) == saved(instruments: 2, assigned: 0, set_aside: 2)
  })
}

test "a swap that no notice announced shows up as two jumps" with scenarios {
  with_input(swap_and_reuse[..2], some_prices[..4], () => {
    expect run_command(command).exit_code == 0
    expect output("jumps.csv") == [
      "instrument,from_date,from_symbol,from_close,to_date,to_symbol,to_close,adjusted_ratio",
      "a,2024-01-02,A,010.25,2024-01-03,A,20.0,1.951220",
      "b,2024-01-02,B,21,2024-01-03,B,10.50,0.500000",
    ]
    expect run_command("{command}2 --jump-percent 99").stdout.contains("jumps: 1\n")
  })
}
