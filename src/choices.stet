// Chooses the value for one column of a bar, from the versions of that day's price.
import ./corrections { is_later, rank }
import ./fractions { Amount }
import ./input { Source }
import ./prices { Column, Quote }

pub type Reading = blank | bad | value(Amount)

spec fn is_value(text: Str, column: Column) -> Bool {
  if column is :volume {
    fractions.is_amount(text.trim())
  } else {
    fractions.is_number(text.trim())
  }
}

// Its file has the column, it was issued after every cancellation, and no row with that column was
// issued after it.
spec fn decides(quote: Quote, column: Column, versions: [Quote]) -> Bool {
  quote.cell(column) is not none and every other in versions {
    (if other.close.trim() == "cancel" { is_later(quote.issued, other.issued) })
      and if other.cell(column) is not none { not is_later(other.issued, quote.issued) }
  }
}

// Says that the text is a value in a deciding row, and that no deciding row has another number.
pub spec fn is_agreed(text: Str, column: Column, versions: [Quote]) -> Bool {
  is_value(text, column)
    and (any quote in versions {
      decides(quote, column, versions) and quote.cell(column) == text
    })
    and every quote in versions {
      if decides(quote, column, versions)
          and quote.cell(column) is some(other)
          and is_value(other, column) {
        fractions.is_same_number(other.trim(), text.trim())
      }
    }
}

pub proof fn order_is_ignored(one: [Quote], other: [Quote], text: Str, column: Column) {
  require is_permutation(one, other)
  claim is_agreed(text, column, one) == is_agreed(text, column, other)

  prove every quote: Quote { decides(quote, column, one) == decides(quote, column, other) }
}

spec fn is_well_read(cell: Cell, column: Column) -> Bool {
  if cell.reading is :value(amount) {
    is_value(cell.text, column) and amount.is_read_from(cell.text.trim())
  } else {
    not is_value(cell.text, column)
  }
}

fn read_cell(column: Column, text: Str) -> Reading {
  if text.trim().is_empty() { return :blank }
  amount = fractions.parse_amount(text.trim()) else return :bad

  // Files give a price of zero for a day without trades.
  if amount is :zero and column is not :volume { :blank } else { :value(amount) }
}

pub data Cell { source: Source, text: Str, reading: Reading }

// `deciding` is in the order read. `chosen` is a position in it, and is none if no cell has a value
// or their values differ.
pub type Choice {
  pub readonly column: Column,
  pub readonly deciding: List<Cell>,
  pub readonly chosen: Size?,
}
  claim every cell in @deciding { is_well_read(cell, @column) }
  claim if @chosen is some(at) { at < @deciding.size and @deciding[at].reading is :value(_) }

pub fn choose(versions: [Quote], column: Column) -> Choice {
  claim result.column == column

  // No value is chosen that was replaced, withdrawn or disputed.
  claim if result.cell() is some(cell) { is_agreed(cell.text, column, versions) }

  // One is chosen whenever the deciding rows agree on a value.
  claim every text: Text {
    if is_agreed(text, column, versions) { result.cell() is not none }
  }

  deciding = deciding_cells(versions, column)
  chosen = first_agreed(deciding)
  prove every text: Text {
    if is_agreed(text, column, versions) { chosen is not none }
  } by {
    agreement_is_found(deciding, column, text)
  }

  Choice { column, deciding, chosen }
}

fn deciding_cells(versions: [Quote], column: Column) -> List<Cell> {
  claim every cell in result { is_well_read(cell, column) }
  claim every cell in result {
    any quote in versions {
      decides(quote, column, versions) and quote.cell(column) == cell.text
    }
  }

  claim every quote in versions {
    if decides(quote, column, versions) {
      any cell in result { quote.cell(column) == cell.text }
    }
  }

  latest =
    versions.max_by(quote => (quote.cell(column) is not none, rank(quote.issued))) else return []
  if versions.any(quote => withdraws(quote, latest)) { return [] }

  var cells = List<Cell>()
  for at, quote in versions {
    invariant every cell in cells {
      any done in versions {
        decides(done, column, versions) and done.cell(column) == cell.text
      }
    }

    invariant every done in versions[..at] {
      if decides(done, column, versions) {
        any cell in cells { done.cell(column) == cell.text }
      }
    }

    if quote.issued == latest.issued and quote.cell(column) is some(text) {
      cells.push(Cell { source: quote.source, text, reading: read_cell(column, text) })
    }
  }

  cells
}

// A cancellation withdraws every row that wasn't issued after it, including itself.
fn withdraws(quote: Quote, other: Quote) -> Bool {
  quote.close.trim() == corrections.cancel and rank(other.issued) <= rank(quote.issued)
}

proof fn agreement_is_found(cells: [Cell], column: Column, text: Str) {
  require every cell in cells { is_well_read(cell, column) }
  claim every one in cells {
    every other in cells {
      if has_value(one, text) and has_value(other, text) { one.reading == other.reading }
    }
  } by {
    if one.reading is :value(first) and other.reading is :value(second) {
      fractions.amounts_agree(first, one.text.trim(), second, other.text.trim(), text.trim())
    }
  }
}

spec fn has_value(cell: Cell, text: Str) -> Bool {
  cell.reading is :value(_) and fractions.is_same_number(cell.text.trim(), text.trim())
}

fn first_agreed(cells: [Cell]) -> Size? {
  first = try cells.find_where(cell => cell.reading is :value(_))
  if cells.any(cell => cell.reading is :value(_) and cell.reading != cells[first].reading) {
    return none
  }

  first
}

pub fn Choice.cell(self) -> read Cell? { @deciding[try @chosen] }
