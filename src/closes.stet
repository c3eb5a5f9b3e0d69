// Decides which version of each price gives its close. The versions of a price are the readable
// rows for one ticker and day.
import ./corrections { Standing, Version, is_later, rank }
import ./fractions { Fraction }
import ./grouping { are_for_one_price, is_group }
import ./prices { Quote, Row }

// Two closes agree if they're the same number, or the same words.
spec fn agree(one: [u8], other: [u8]) -> Bool {
  opaque

  if fractions.is_number(one) and fractions.is_number(other) {
    fractions.is_same_number(one, other)
  } else {
    one == other
  }
}

spec fn replaces(row: Row, quote: Quote) -> Bool {
  row is :quote(other) and are_for_one_price(other, quote) and is_later(other.issued, quote.issued)
}

// A quote ties with its own row too.
pub spec fn ties(row: Row, quote: Quote) -> Bool {
  row is :quote(other) and are_for_one_price(other, quote) and other.issued == quote.issued
}

// A blank, N/A or 0 gives no price, and doesn't withdraw one.
pub spec fn is_missing(close: [u8]) -> Bool {
  opaque

  (every byte in close { byte is not '1'..='9' }) and not close.equals_no_case_ascii("cancel")
}

// A missing close yields to a good one.
spec fn yields(one: Quote, other: Quote) -> Bool {
  is_missing(one.close.trim()) and fractions.is_number(other.close.trim())
}

// Says that the row was issued with the quote, and doesn't yield to it.
pub spec fn contends(row: Row, quote: Quote) -> Bool {
  ties(row, quote) and row is :quote(other) and not yields(other, quote)
}

spec fn disputes(row: Row, quote: Quote) -> Bool {
  contends(row, quote)
    and row is :quote(other)
    and not agree(other.close.trim(), quote.close.trim())
}

pub spec fn is_replaced(quote: Quote, rows: [Row]) -> Bool { rows.any(row => replaces(row, quote)) }
pub spec fn is_disputed(quote: Quote, rows: [Row]) -> Bool { rows.any(row => disputes(row, quote)) }

spec fn displaces(row: Row, quote: Quote) -> Bool {
  ties(row, quote) and row is :quote(other) and yields(quote, other)
}

// Its close is missing, and it's among the latest rows along with a good one.
pub spec fn is_passed_over(quote: Quote, rows: [Row]) -> Bool {
  not is_replaced(quote, rows) and rows.any(row => displaces(row, quote))
}

// No row for its ticker and day was issued later, and those that contend with it agree.
pub spec fn stands(quote: Quote, rows: [Row]) -> Bool {
  not is_replaced(quote, rows) and not is_disputed(quote, rows)
}

// The standing that a row ought to have. Only the choice among duplicates depends on the order. A
// row that's passed over has no other versions, so it's left to be judged by its own close.
pub spec fn right_standing(rows: [Row], at: Int) -> Standing {
  opaque

  some(:quote(quote)) = rows.get(at) else return :current
  if is_replaced(quote, rows) { return :superseded }
  if is_passed_over(quote, rows) { return :current }
  if is_disputed(quote, rows) { return :conflict }
  if any earlier in 0..at { contends(rows[earlier], quote) } { :duplicate } else { :current }
}

// Returns each row's standing among the rows for the same ticker and day.
pub fn standings_of(rows: [Row]) -> List<Standing> {
  claim result.size == rows.size
  claim every at in 0..rows.size { result[at] == right_standing(rows, at) }

  var standings = List.filled(rows.size, Standing.current)
  groups = grouping.groups_of(rows)
  for done, group in groups {
    invariant are_current_or_due(standings, rows)
    invariant every settled in groups[..done] {
      every at in settled { standings[at] == right_standing(rows, at) }
    }

    settle(rows, group, edit standings)
  }

  standings
}

fn settle(rows: [Row], group: [Size], edit standings: [Standing]) {
  proved require are_current_or_due(standings, rows) and is_group(group, rows)
  claim only_mends(standings, old standings, rows)
  claim every at in group { standings[at] == right_standing(rows, at) }

  kept = without_passed_over(rows, group)
  versions = kept.map(at => version_of(rows[at]))
  chosen = corrections.standings(versions)
  prove every i, one in kept { chosen[i] == right_standing(rows, one) } by {
    choice_is_due(rows, group, kept, versions, i)
  }

  for i, standing in chosen { standings[kept[i]] = standing }
}

// If the latest rows include a good close, leaves out those of them whose close is missing.
fn without_passed_over(rows: [Row], group: [Size]) -> List<Size> {
  proved require is_group(group, rows)
  claim are_kept(result, group, rows)

  latest = group.max_by(at => rank(quote_in(rows[at]).issued)) else return []
  issued = quote_in(rows[latest]).issued
  has_good = group.any(at => {
    quote = quote_in(rows[at])
    quote.issued == issued and fractions.is_positive_decimal(quote.close.trim())
  })

  prove every at in group {
    if rows[at] is :quote(quote) { is_replaced(quote, rows) == (quote.issued != issued) }
  }

  prove every at in group {
    if rows[at] is :quote(quote) {
      is_passed_over(quote, rows)
        == (has_good and quote.issued == issued and is_missing(quote.close.trim()))
    }
  }

  group.filter(at => {
    quote = quote_in(rows[at])
    not (has_good and quote.issued == issued and lacks_close(quote))
  })
}

fn lacks_close(quote: Quote) -> Bool {
  claim result == is_missing(quote.close.trim())

  close = quote.close.trim()
  not close.bytes.any(byte => byte is '1'..='9')
    and not close.equals_no_case_ascii(corrections.cancel)
}

fn quote_in(row: Row) -> read Quote {
  :quote(quote) = row else panic("only quotes have positions")
  quote
}

// What a quote says, in a form in which 10.5 and 10.50 are the same.
type Content = price(Fraction) | other(Text)

fn version_of(row: Row) -> Version<Content> {
  claim is_version_of(result, row)

  quote = quote_in(row)
  close = quote.close.trim()
  content: Content = match fractions.parse_decimal(close) {
    some(price) => :price(price)
    none => :other(close)
  }

  Version { issued: quote.issued, content }
}

spec fn are_current_or_due(standings: [Standing], rows: [Row]) -> Bool {
  standings.size == rows.size and every at, standing in standings {
    standing is :current or standing == right_standing(rows, at)
  }
}

spec fn only_mends(standings: [Standing], before: [Standing], rows: [Row]) -> Bool {
  standings.size == before.size and every at, standing in standings {
    standing == before[at] or standing == right_standing(rows, at)
  }
}

spec fn takes_part(position: Size, rows: [Row]) -> Bool {
  rows.get(position) is some(:quote(quote)) and not is_passed_over(quote, rows)
}

// Says that they're the versions that aren't passed over, in order.
spec fn are_kept(kept: [Size], group: [Size], rows: [Row]) -> Bool {
  (every j in 0..kept.size {
    every i in 0..j { kept[i] < kept[j] }
  })
    and (every one in kept { group.has(one) and takes_part(one, rows) })
    and every one in group {
      if takes_part(one, rows) { kept.has(one) }
    }
}

spec fn is_content_of(close: [u8], content: Content) -> Bool {
  opaque

  match content {
    :price(price) =>
      fractions.is_number(close) and price.is_decimal(close) and fractions.is_shortest(price)
    :other(words) => not fractions.is_number(close) and words == close
  }
}

proof fn contents_agree(one: [u8], first: Content, other: [u8], second: Content) {
  about is_content_of(one, first), is_content_of(other, second)
  claim if is_content_of(one, first) and is_content_of(other, second) {
    (first == second) == agree(one, other)
  }

  if is_content_of(one, first)
      and is_content_of(other, second)
      and first is :price(a)
      and second is :price(b) {
    fractions.read_alike(a, one, b, other)
  }
}

spec fn is_version_of(version: Version<Content>, row: Row) -> Bool {
  row is :quote(quote)
    and version.issued == quote.issued
    and is_content_of(quote.close.trim(), version.content)
}

proof fn missing_is_no_number(close: [u8]) {
  claim not (is_missing(close) and fractions.is_number(close))
}

proof fn is_kept_or_displaced(rows: [Row], group: [Size], kept: [Size], known: Size, at: Size) {
  require is_group(group, rows), are_kept(kept, group, rows)
  require any one in group { one == known }
  require at < rows.size, known < rows.size
  claim if rows[at] is :quote(other)
      and rows[known] is :quote(quote)
      and are_for_one_price(other, quote) {
    if is_passed_over(other, rows) {
      any one in kept { displaces(rows[one], other) }
    } else {
      any one in kept { one == at }
    }
  }

  :quote(other) = rows[at] else return
  good = rows.find_where(row => displaces(row, other)) else return
  :quote(better) = rows[good] else return
  missing_is_no_number(better.close.trim())
  prove not is_passed_over(better, rows)
}

proof fn choice_is_due(
  rows: [Row],
  group: [Size],
  kept: [Size],
  versions: [Version<Content>],
  i: Int,
) {
  require is_group(group, rows), are_kept(kept, group, rows)
  require 0 <= i < kept.size, versions.size == kept.size
  require every j, one in kept { is_version_of(versions[j], rows[one]) }
  claim corrections.right_standing(versions, i) == right_standing(rows, kept[i])

  :quote(quote) = rows[kept[i]] else return
  prove every j, one in kept {
    replaces(rows[one], quote) == is_later(versions[j].issued, quote.issued)
  }

  prove every j, one in kept {
    ties(rows[one], quote) == (versions[j].issued == quote.issued)
  }

  // Every row for the price is among the versions, or else a good close that was issued with it is.
  // So searching those finds what searching the rows would.
  prove every at, row in rows {
    if row is :quote(other) and are_for_one_price(other, quote) {
      if is_passed_over(other, rows) {
        any one in kept { displaces(rows[one], other) }
      } else {
        any one in kept { one == at }
      }
    }
  } by {
    if row is :quote(other) and are_for_one_price(other, quote) {
      is_kept_or_displaced(rows, group, kept, kept[i], at)
    }
  }

  prove rows.any(row => replaces(row, quote))
    == any other in versions { is_later(other.issued, quote.issued) }

  if is_replaced(quote, rows) { return }
  prove is_disputed(quote, rows) == any other in versions {
    other.issued == quote.issued and other.content != versions[i].content
  }

  if is_disputed(quote, rows) { return }
  prove (any earlier in 0..kept[i] { contends(rows[earlier], quote) })
    == any earlier in 0..i { versions[earlier].issued == quote.issued }
}

proof fn agreement_carries_over(one: [u8], other: [u8], third: [u8]) {
  claim if agree(one, third) and agree(other, third) { agree(one, other) }
}

// A duplicate repeats an earlier row, which stands too.
pub proof fn duplicate_has_original(rows: [Row], at: Int) {
  claim if right_standing(rows, at) is :duplicate and rows[at] is :quote(quote) {
    any earlier in 0..at {
      rows[earlier] is :quote(original)
        and ties(rows[at], original)
        and stands(original, rows)
        and fractions.is_number(original.close.trim()) == fractions.is_number(quote.close.trim())
    }
  }

  if right_standing(rows, at) is not :duplicate { return }
  :quote(quote) = rows[at] else return
  earlier = rows[..at].find_where(row => contends(row, quote)) else return
  :quote(original) = rows[earlier] else return
  prove every row in rows { not disputes(row, original) } by {
    if row is :quote(other) {
      agreement_carries_over(other.close.trim(), original.close.trim(), quote.close.trim())
    }
  }
}
