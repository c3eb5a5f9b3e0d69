// Helpers that let a test write its input as the rows of a file, and rows that several tests share.
import ./days { Day }
import ./input { Refused }
import ./notices { Notice }
import ./prices { Row }
import ./register { Register }

pub const notice_header = "id,date,market,kind,old_symbol,new_symbol,instrument,ratio,issued"
pub const price_header = "date,market,symbol,close,issued"
pub const bar_header = "date,market,symbol,open,high,low,close,volume,issued"

pub const acme: List<Str> = ["ACME,2024-01-02,X,list,,AAA"]

pub const delisting_on_x: List<Str> = ["ACME,2024-01-02,X,list,,AAA", "7,2024-01-04,X,delist,AAA"]

pub const swap_and_reuse: List<Str> = [
  "a,2024-01-01,X,list,,A",
  "b,2024-01-01,X,list,,B",
  "1,2024-01-03,X,rename,A,B",
  "2,2024-01-03,X,rename,B,A",
  "3,2024-01-04,X,delist,A",
  "c,2024-01-05,X,list,,A",
]

pub const some_prices: List<Str> = [
  "2024-01-03,X,A,20.0",
  "2024-01-03,X,B,10.50",
  "2024-01-02,X,A,010.25",
  "2024-01-02,X,B,21",
  "2024-01-04,X,A,19",
  "Friday,X,A,5",
  "2024-01-05,X,A,5",
]

pub fn day(date: Str) -> Day { days.parse(date) else panic("the test has a bad date") }

// A row may leave off its last cells if they're empty.
pub fn csv_file(header: Str, rows: [Str]) -> Text {
  var text = "{header}\n"
  for row in rows {
    text.add("{row}{",".repeat(header.count(",") - row.count(","))}\n")
  }

  text
}

pub fn notices_of(rows: [Str]) -> List<Notice> {
  notices.check_all(notices.read_drafts("n", csv_file(notice_header, rows)))
}

pub fn register_of(rows: [Str]) -> Register { register.build(notices_of(rows)) }

pub fn rows_of(lines: [Str]) -> List<Row> {
  var rows = List<Row>()
  prices.read_rows("p", csv_file(price_header, lines), edit rows)
  rows
}

// Returns the messages that an action is refused with, one on each line.
pub fn refusal(action: fn() fails Refused) -> Text {
  action() catch e {
    return e.mistakes.map(mistake => "{mistake.source}: {mistake.message}").join("\n")
  }

  "not refused"
}
