// What the input files have in common: a header, and places that a message can point to.

// The place where a row starts. All the rows of a file share its name.
pub data Source { file: Frozen<Text>, line: Int }

Source is Shown {
  fn text(self) -> Text { "{@file.value}:{@line}" }
}

// A mistake in the input that stops the run.
pub data Mistake { source: Source, message: Text }

// The failure for input that can't be used. It lists all that was found, to be mended in one go.
pub data Refused { mistakes: List<Mistake> }

pub fn refused(source: Source, message: Str) -> Refused {
  Refused { mistakes: [Mistake { source, message }] }
}

pub type Header {
  pub readonly names: List<Text>,  // These are as they were written.
  columns: Map<Text, Size?>,       // A column that's used has none if the file lacks it.
}

// Says that a header's cell has that name, ignoring its case and the spaces around it.
pub fn is_named(cell: Str, name: Str) -> Bool { cell.trim().equals_no_case_ascii(name) }

pub fn Header.read(names: [Text], required: [Text], optional: [Text], source: Source) -> Header {
  var columns = Map<Text, Size?>()
  for name in required + optional {
    if names.count(cell => is_named(cell, name)) > 1 {
      fail refused(source, "the header has two columns named {name}")
    }

    columns[name] = names.find_where(cell => is_named(cell, name))
  }

  missing = required.filter(name => not names.any(cell => is_named(cell, name)))
  if not missing.is_empty() {
    fail refused(source, "the header lacks {missing.join(", ")}")
  }

  Header { names, columns }
}

// Returns none if the file has no such column.
pub fn Header.position(self, name: Str) -> Size? {
  @columns.get(name) else panic("the header was read with every column that's used")
}

// Returns a cell as it was written, or "" if the file has no such column.
pub fn Header.cell(self, row: [Text], name: Str) -> Str {
  require row.size == @names.size

  if @position(name) is some(at) { row[at] } else { "" }
}
