// Repeated columns, and second headers.
import server/scenarios { read_file, run_command, write_file }
import ../main { all_files, command, output, refused, saved, with_input }
import ../samples { acme }

test "columns that aren't used may share a name" with scenarios {
  with_input([], [], () => {
    write_file("n", "id,date,market,kind,new_symbol,note,note\na,2024-01-01,X,list,A,one,two\n")
    write_file("p", "date,market,symbol,close,flag,volume,Flag\n2024-01-02,X,A,5,C,100,E\n")
    expect run_command(command).stderr == ""
    expect output("history.csv")[1..] == ["a,2024-01-02,X,A,5,1,1,5.000000,p,2"]
  })
}

test "a bar's column may only be repeated without --bars" with scenarios {
  with_input(acme, [], () => {
    (name, again) = each(("open", "OPEN"), ("high", "high"), ("low", " low"), ("volume", "Volume"))
    write_file("p", "date,market,symbol,close,{name},{again}\n2024-01-02,X,AAA,10,100,junk\n")
    expect run_command("{command} --bars")
      == refused("p:1: the header has two columns named {name}")

    expect run_command(command) == saved(instruments: 1, assigned: 1, set_aside: 0)
  })
}

test "joined price files whose columns differ in order are refused" with scenarios {
  with_input(acme, [], () => {
    write_file(
      "p",
      "date,market,symbol,close,open\n2024-01-02,X,AAA,10,9\n"
        + "date,market,symbol,open,close\n2024-01-03,X,AAA,10.2,11\n",
    )
    expect run_command(each(command, "{command} --bars"))
      == refused("p:3: this is a second header, and it differs from the first")
    expect read_file("out/history.csv") is none
  })
}

test "a second header is noticed despite a byte-order mark, quotes and capitals" with scenarios {
  with_input(acme, [], () => {
    write_file(
      "p",
      "date,market,symbol,close,open\n2024-01-02,X,AAA,10,9\n"
        + "\u{feff}\"Date\",\"Market\",\"Symbol\",\"Open\",\"Close\"\r\n2024-01-03,X,AAA,10.2,11\r\n",
    )
    expect run_command(command)
      == refused("p:3: this is a second header, and it differs from the first")
    expect all_files() == ["n", "p"]
  })
}
