// Notices that contradict each other or share an id.
import server/scenarios { read_file, run_command, write_file }
import ../main { all_files, command, output, refused, saved, with_input }
import ../samples { acme, csv_file, delisting_on_x, notice_header, some_prices }

const prices_past_delisting: List<Str> = ["2024-01-03,X,AAA,10", "2024-01-04,X,AAA,11"]

test "contradictory notices exit with 1, and write nothing" with scenarios {
  with_input(["a,2024-01-01,X,list,,A", "b,2024-01-02,X,list,,A"], some_prices, () => {
    expect run_command(command)
      == refused("n:3: notice b: X:A belongs to instrument a on 2024-01-02")
    expect read_file("out/symbols.csv") is none
  })
}

test "a rename can't take a symbol that another instrument keeps" with scenarios {
  half_a_swap: List<Str> = ["BOLT,2024-01-02,X,list,,BBB", "r,2024-01-04,X,rename,AAA,BBB"]
  with_input(acme + half_a_swap, ["2024-01-02,X,AAA,10"], () => {
    expect run_command(command)
      == refused("n:4: notice r: X:BBB belongs to instrument BOLT on 2024-01-04")
    expect all_files() == ["n", "p"]
  })
}

test "one market can't correct another market's notice" with scenarios {
  on_y: List<Str> = [
    "BOLT,2024-01-02,Y,list,,BBB", "7,2024-01-04,Y,holiday",
    "7,2024-01-05,Y,holiday,,,,,2024-01-03",
  ]
  with_input(delisting_on_x + on_y, prices_past_delisting, () => {
    expect run_command(command)
      == refused("n:5: notice 7 names more than one market: Y here, and X at n:3")
    expect read_file("out/history.csv") is none
  })
}

test "one market can't cancel another market's notice" with scenarios {
  with_input(delisting_on_x, prices_past_delisting, () => {
    write_file("n2", csv_file(notice_header, ["7,,Y,cancel,,,,,2024-01-05"]))
    expect run_command("{command} --notices n2")
      == refused("n2:2: notice 7 names more than one market: Y here, and X at n:3")
    expect read_file("out/history.csv") is none
  })
}

test "a notice's empty market agrees with any" with scenarios {
  later: List<Str> = [
    "7,,,cancel,,,,,2024-01-05",
    "8,2024-01-05,,delist,AAA",
    "8,2024-01-05,X,delist,AAA,,,,2024-01-06",
  ]
  with_input(delisting_on_x + later, prices_past_delisting + ["2024-01-05,X,AAA,11"], () => {
    expect run_command(command) == saved(instruments: 1, assigned: 2, set_aside: 1)
    expect output("set_aside.csv")[1..] == ["p,4,unlisted,2024-01-05,X,AAA,11,"]
  })
}

test "correcting one notice doesn't erase another that has its id" with scenarios {
  reused_id: List<Str> = [
    "BOLT,2024-01-02,X,list,,BBB",
    "7,2025-03-03,X,split,,BBB,,2:1",
    each("7,2025-03-03,X,split,,BBB,,3:1,2025-03-10", "7,,,cancel,,,,,2025-03-10"),
  ]
  with_input(delisting_on_x + reused_id, prices_past_delisting, () => {
    expect run_command(command)
      == refused("n:3: notice 7 has differing versions with no issue date: here, and at n:5")
    expect read_file("out/history.csv") is none
  })
}

test "a later correction settles tied corrections of a notice that was sent twice" with scenarios {
  versions: List<Str> = [
    "7,2024-01-04,X,delist,AAA",
    "7,2024-01-05,X,delist,AAA,,,,2024-02-01",
    "7,2024-01-08,X,delist,AAA,,,,2024-02-01",
    "7,2024-01-09,X,delist,AAA,,,,2024-03-01",
  ]
  price_rows: List<Str> = [
    "2024-01-05,X,AAA,10",
    "\u{feff}Date, Market ,SYMBOL,close,issued",
    "2024-01-08,X,AAA,10",
    "2024-01-09,X,AAA,10",
  ]
  with_input(delisting_on_x + versions, price_rows, () => {
    expect run_command(command) == saved(instruments: 1, assigned: 2, set_aside: 2)
    expect output("set_aside.csv")[1..]
      == ["p,3,bad_date,,,,,\"{price_rows[1]}\"", "p,5,unlisted,2024-01-09,X,AAA,10,"]
  })
}
