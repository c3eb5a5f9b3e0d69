// What the input files have in common: a header, and places that a message can point to.

// The place where a row starts. All the rows of a file share its name.
pub data Source { file: Frozen<Text>, line: Int }

Source is Shown {
  fn text(self) -> Text { "{@file.value}:{@line}" }
}

// A mistake in the input that stops the run.
pub data Mistake { source: Source, message: Text }

// The failure for input that can't be used. It lists all that was found, to be mended in one go.
pub data Refused { mistakes: List<Mistake> }

pub fn refused(source: Source, message: Str) -> Refused {
  Refused { mistakes: [Mistake { source, message }] }
}

// The position of each column that's used, by its name in lower case, or none if the file lacks it.
pub type Header { columns: Map<Text, Size?>, pub readonly width: Size }

pub fn Header.read(cells: [Text], required: [Text], optional: [Text], source: Source) -> Header {
  names = cells.map(cell => cell.trim().lower_ascii())
  var columns = Map<Text, Size?>()
  for name in required + optional {
    if names.count(other => other == name) > 1 {
      fail refused(source, "the header has two columns named {name}")
    }

    columns[name] = names.find(name)
  }

  missing = required.filter(name => not names.has(name))
  if not missing.is_empty() {
    fail refused(source, "the header lacks {missing.join(", ")}")
  }

  Header { columns, width: cells.size }
}

// Returns a cell as it was written, or none if the file has no such column.
pub fn Header.optional_cell(self, row: [Text], name: Str) -> Str? {
  require row.size == @width

  position = @columns.get(name) else panic("the header was read with every column that's used")
  row[try position]
}

// Returns a cell as it was written, or "" if the file has no such column.
pub fn Header.cell(self, row: [Text], name: Str) -> Str { @optional_cell(row, name) else "" }
