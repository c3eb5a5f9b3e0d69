// Chooses the value for one column of a bar, from the versions of that day's price.
import ./corrections { rank }
import ./fractions { Amount }
import ./input { Source }
import ./prices { Column, Quote }

pub type Reading = blank | bad | value(Amount)

fn read_cell(column: Column, text: Str) -> Reading {
  if text.trim().is_empty() { return :blank }
  amount = fractions.parse_amount(text.trim()) else return :bad

  // Files give a price of zero for a day without trades.
  if amount is :zero and column is not :volume { :blank } else { :value(amount) }
}

pub data Cell { source: Source, text: Str, reading: Reading }

// `deciding` is in the order read. `chosen` is a position in it, and is none if no cell has a value
// or their values differ.
pub data Choice { column: Column, deciding: List<Cell>, chosen: Size? }

pub fn choose(versions: [Quote], column: Column) -> Choice {
  deciding = deciding_cells(versions, column)
  chosen = first_agreed(deciding)
  Choice { column, deciding, chosen }
}

fn deciding_cells(versions: [Quote], column: Column) -> List<Cell> {
  latest =
    versions.max_by(quote => (quote.cell(column) is not none, rank(quote.issued))) else return []
  if versions.any(quote => withdraws(quote, latest)) { return [] }

  var cells = List<Cell>()
  for quote in versions {
    if quote.issued == latest.issued and quote.cell(column) is some(text) {
      cells.push(Cell { source: quote.source, text, reading: read_cell(column, text) })
    }
  }

  cells
}

// A cancellation withdraws every row that wasn't issued after it, including itself.
fn withdraws(quote: Quote, other: Quote) -> Bool {
  quote.close.trim() == corrections.cancel and rank(other.issued) <= rank(quote.issued)
}

fn first_agreed(cells: [Cell]) -> Size? {
  first = try cells.find_where(cell => cell.reading is :value(_))
  if cells.any(cell => cell.reading is :value(_) and cell.reading != cells[first].reading) {
    return none
  }

  first
}

pub fn Choice.cell(self) -> read Cell? { @deciding[try @chosen] }
