// What the two kinds of file have in common.
import ./notices
import ./prices { Row }

const notice_lines: List<Str> = [
  "id,date,market,kind,old_symbol,new_symbol,instrument,ratio,issued",
  "1,2024-01-02,X,merge,A,B,,2:1,2024-02-01",
]

const price_lines: List<Str> = ["date,market,symbol,close,issued", "2024-01-02,X,A,5,2024-02-01"]

// Some of these are unknown to both kinds of file, and some to only one.
const names: List<Str> = [
  "", "note", " Note", "volume", "close", "SYMBOL", "ratio ", "id", "issued",
]

// Returns the file with more columns, and whether it now has one of its own columns twice.
fn widened(lines: [Str], more: [(u8, u8)]) -> (Text, Bool) {
  own = lines[0].split(',').list()
  var header = copy own, row = lines[1].split(',').list(), is_ambiguous = false
  for (choice, position) in more {
    name = names[Int(choice) % names.size]
    at = Int(position) % (header.size + 1)
    header.insert(at, name)
    row.insert(at, "other")
    if own.has(name.trim().lower_ascii()) { is_ambiguous = true }
  }

  ("{header.join(",")}\n{row.join(",")}", is_ambiguous)
}

fn rows_in(text: Str) -> List<Row> {
  var rows = List<Row>()
  prices.read_rows("p", text, edit rows)
  rows
}

test "more columns change no notice, unless they repeat one that's used" (more: List<(u8, u8)>) {
  (text, is_ambiguous) = widened(notice_lines, more)
  if is_ambiguous {
    expect notices.read_drafts("n", text) fails Refused { .. }
  } else {
    expect notices.read_drafts("n", text) == notices.read_drafts("n", notice_lines.join("\n"))
  }
}

test "more columns change no price, unless they repeat one that's used" (more: List<(u8, u8)>) {
  (text, is_ambiguous) = widened(price_lines, more)
  if is_ambiguous {
    expect rows_in(text) fails Refused { .. }
  } else {
    expect rows_in(text) == rows_in(price_lines.join("\n"))
  }
}
