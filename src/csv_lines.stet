// Splits a CSV file into lines and cells. A row ends with its line, so that a stray quote can't
// swallow the rows after it.
import csv
import system
import ./input { Source }

// `text` doesn't include the line break.
pub data Line { source: Source, text: [u8], contents: Contents }

pub type Contents = cells([Text]) | invalid(csv.ErrorKind)

// Visits each line that isn't empty.
pub fn for_each<E>(file: Frozen<Text>, bytes: [u8], visit: fn(Line) fails E) {
  var reader = csv.line_reader(','), number = 0
  reader.max_row_bytes = system.no_limit
  for ending_in_cr in bytes.split('\n') {
    text = ending_in_cr.strip_suffix("\r") else ending_in_cr
    number += 1

    var outcome = reader.add_line(text)
    if outcome is :need_input { outcome = reader.end() }
    contents: Contents = match outcome {
      :need_input => continue
      :row => :cells(reader.row)
      :invalid(kind) => :invalid(kind)
    }

    visit(Line { source: Source { file, line: number }, text, contents })
  }
}
