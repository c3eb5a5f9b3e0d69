// Notices a second header in a price file. Where files were joined, the rows below one that differs
// would be read by the wrong columns.
import csv
import ./csv_lines { Line }
import ./input { Header, is_named, refused }

// A line is a header if it has this many of the required names. A file that was joined on may lack
// one of them.
const least_names = 3

const byte_order_mark = "\u{feff}"

// Fails if the line is a header, unless it has just the first header's names, in order.
pub inline fn refuse_other(line: Line, first: Header, required: [Text]) {
  differs = match line.contents {
    :cells(cells) => is_other_header(cells, first, required)
    :invalid(_) => is_other_header(salvage_cells(line.text), first, required)
  }

  if differs {
    fail refused(line.source, "this is a second header, and it differs from the first")
  }
}

fn is_other_header(cells: [Text], first: Header, required: [Text]) -> Bool {
  // This runs on every row, and most have only two cells that don't start with a digit.
  words = cells.count(cell => cell.get(0) is some(byte) and not byte.is_digit())
  if words < least_names { return false }

  names = required.count(name => cells.any(cell => is_named(unmarked(cell), name)))
  names >= least_names and not have_same_names(cells, first.names)
}

fn have_same_names(one: [Text], other: [Text]) -> Bool {
  if one.size != other.size { return false }
  for at, cell in one {
    if not is_named(unmarked(cell), unmarked(other[at]).trim()) { return false }
  }

  true
}

// A file that was joined on may have begun with a byte-order mark.
fn unmarked(text: Str) -> Str { text.trim_prefix(byte_order_mark) }

// A line that's bad CSV may still be a header. It may have a byte-order mark before a quote, be in
// another encoding, be joined to a last line that had no line break, or leave a quote open.
fn salvage_cells(line: [u8]) -> List<Text> {
  text = line.utf8_lossy()
  leniency = csv.Leniency { quotes: :allow_stray, trim_around_quotes: true, allow_lone_cr: true }
  for closing in ["", "\""] {
    repaired = csv.repair("{unmarked(text)}{closing}", ',', leniency)
    var reader = csv.reader(repaired, ',')
    if (reader.next() catch _ { false }) { return reader.row }
  }

  []
}
