// Decides which version of each price gives its close. A missing close is passed over if a good one
// is as recent, and corrections.stet chooses among the rest.
part proofs/standings

import ./corrections { Standing, Version, is_later, rank }
import ./days { Day }
import ./fractions { Fraction }
import ./grouping { are_for_one_price, is_group }
import ./prices { Quote, Row }

spec fn replaces(row: Row, quote: Quote) -> Bool {
  row is :quote(other) and are_for_one_price(other, quote) and is_later(other.issued, quote.issued)
}

pub spec fn is_replaced(quote: Quote, rows: [Row]) -> Bool { rows.any(row => replaces(row, quote)) }

// Says that the row is a version that was issued with the quote. That includes the quote's own row.
pub spec fn ties(row: Row, quote: Quote) -> Bool {
  row is :quote(other) and are_for_one_price(other, quote) and other.issued == quote.issued
}

// A blank, N/A or 0 gives no price, and doesn't withdraw one.
pub spec fn is_missing(close: [u8]) -> Bool {
  opaque

  (every byte in close { byte is not '1'..='9' }) and not close.equals_no_case_ascii("cancel")
}

// Its close is missing, and it's among the latest versions along with a good one.
pub spec fn is_passed_over(quote: Quote, rows: [Row]) -> Bool {
  is_missing(quote.close.trim()) and not is_replaced(quote, rows) and any row in rows {
    ties(row, quote) and row is :quote(other) and fractions.is_number(other.close.trim())
  }
}

// Says that the row was issued with the quote, and isn't passed over.
pub spec fn contends(row: Row, quote: Quote, rows: [Row]) -> Bool {
  ties(row, quote) and row is :quote(other) and not is_passed_over(other, rows)
}

// Two closes agree if they're the same number, or the same words.
spec fn agree(one: [u8], other: [u8]) -> Bool {
  opaque

  if fractions.is_number(one) and fractions.is_number(other) {
    fractions.is_same_number(one, other)
  } else {
    one == other
  }
}

pub spec fn is_disputed(quote: Quote, rows: [Row]) -> Bool {
  any row in rows {
    contends(row, quote, rows)
      and row is :quote(other)
      and not agree(other.close.trim(), quote.close.trim())
  }
}

// No version was issued later, and those that contend with it agree.
pub spec fn stands(quote: Quote, rows: [Row]) -> Bool {
  not is_replaced(quote, rows) and not is_disputed(quote, rows)
}

// The standing that a row ought to have. Only the choice among duplicates depends on the order.
pub spec fn right_standing(rows: [Row], at: Int) -> Standing {
  opaque

  some(:quote(quote)) = rows.get(at) else return :current
  if is_replaced(quote, rows) { return :superseded }
  if is_passed_over(quote, rows) { return :passed_over }
  if is_disputed(quote, rows) { return :conflict }
  if any earlier in 0..at { contends(rows[earlier], quote, rows) } { :duplicate } else { :current }
}

// Returns each row's standing among the versions of its price. An unreadable row is no version, and
// its entry means nothing.
pub fn standings_of(rows: [Row]) -> List<Standing> {
  claim result.size == rows.size
  claim every at in 0..rows.size { result[at] == right_standing(rows, at) }

  var standings = List.filled(rows.size, Standing.current)
  groups = grouping.groups_of(rows)
  for done, group in groups {
    invariant are_current_or_right(standings, rows)
    invariant every settled in groups[..done] {
      every at in settled { standings[at] == right_standing(rows, at) }
    }

    settle(rows, group, edit standings)
  }

  standings
}

fn settle(rows: [Row], group: [Size], edit standings: [Standing]) {
  proved require standings.size == rows.size and is_group(group, rows)
  claim only_mends(standings, old standings, rows)
  claim every at in group { standings[at] == right_standing(rows, at) }

  latest = Latest.of(rows, group)
  others = group.filter(at => not latest.passes_over(quote_in(rows[at])))
  chosen = choose(rows, others)
  for i, standing in chosen { standings[others[i]] = standing }

  for done, at in group {
    invariant only_mends(standings, old standings, rows)
    invariant every one in others { standings[one] == right_standing(rows, one) }
    invariant every one in group[..done] { standings[one] == right_standing(rows, one) }

    if latest.passes_over(quote_in(rows[at])) { standings[at] = :passed_over }
  }
}

// When the latest versions of a price were issued, and whether any of them has a good close.
type Latest { issued: Day?, has_good_close: Bool }

fn Latest.of(rows: [Row], group: [Size]) -> Latest {
  proved require is_group(group, rows)
  claim every at in group {
    rows[at] is :quote(quote) and result.passes_over(quote) == is_passed_over(quote, rows)
  }

  last = group.max_by(at => rank(quote_in(rows[at]).issued)) else panic("no group is empty")
  issued = quote_in(rows[last]).issued
  has_good_close = group.any(at => {
    quote = quote_in(rows[at])
    quote.issued == issued and fractions.is_positive_decimal(quote.close.trim())
  })

  Latest { issued, has_good_close }
}

fn Latest.passes_over(self, quote: Quote) -> Bool {
  @has_good_close and quote.issued == @issued and lacks_close(quote)
}

fn lacks_close(quote: Quote) -> Bool {
  claim result == is_missing(quote.close.trim())

  close = quote.close.trim()
  not close.bytes.any(byte => byte is '1'..='9')
    and not close.equals_no_case_ascii(corrections.cancel)
}

// Returns the standings of the versions of one price that aren't passed over.
fn choose(rows: [Row], others: [Size]) -> List<Standing> {
  proved require are_all_but_passed_over(others, rows)
  claim result.size == others.size
  claim every i, at in others { result[i] == right_standing(rows, at) }

  versions = others.map(at => version_of(rows[at]))
  proof choices_are_right(rows, others, versions)
  corrections.standings(versions)
}

fn quote_in(row: Row) -> read Quote {
  :quote(quote) = row else panic("only quotes are grouped")
  quote
}

// What a quote says, in a form in which 10.5 and 10.50 are the same.
type Content = price(Fraction) | other(Text)

fn version_of(row: Row) -> Version<Content> {
  claim is_version_of(result, row)

  quote = quote_in(row)
  close = quote.close.trim()
  content: Content = match fractions.parse_decimal(close) {
    some(price) => :price(price)
    none => :other(close)
  }

  Version { issued: quote.issued, content }
}
