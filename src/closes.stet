// Decides which version of each price gives its close. The versions of a price are the readable
// rows for one ticker and day.
import ./corrections { Standing, Version, is_later, rank }
import ./days { Day }
import ./fractions { Fraction }
import ./prices { Quote, Row }
import ./runs
import ./symbols { Ticker }

spec fn are_for_one_price(one: Quote, other: Quote) -> Bool {
  one.ticker() == other.ticker() and one.day() == other.day()
}

// Two closes agree if they're the same number, or the same words.
spec fn agree(one: [u8], other: [u8]) -> Bool {
  opaque

  if fractions.is_number(one) and fractions.is_number(other) {
    fractions.is_same_number(one, other)
  } else {
    one == other
  }
}

spec fn replaces(row: Row, quote: Quote) -> Bool {
  row is :quote(other) and are_for_one_price(other, quote) and is_later(other.issued, quote.issued)
}

// A quote ties with its own row too.
pub spec fn ties(row: Row, quote: Quote) -> Bool {
  row is :quote(other) and are_for_one_price(other, quote) and other.issued == quote.issued
}

// A blank, N/A or 0 gives no price, and doesn't withdraw one.
pub spec fn is_missing(close: [u8]) -> Bool {
  opaque

  (every byte in close { byte is not '1'..='9' }) and not close.equals_no_case_ascii("cancel")
}

// A missing close yields to a good one.
spec fn yields(one: Quote, other: Quote) -> Bool {
  is_missing(one.close.trim()) and fractions.is_number(other.close.trim())
}

// Says that the row was issued with the quote, and doesn't yield to it.
pub spec fn contends(row: Row, quote: Quote) -> Bool {
  ties(row, quote) and row is :quote(other) and not yields(other, quote)
}

spec fn disputes(row: Row, quote: Quote) -> Bool {
  contends(row, quote)
    and row is :quote(other)
    and not agree(other.close.trim(), quote.close.trim())
}

pub spec fn is_replaced(quote: Quote, rows: [Row]) -> Bool { rows.any(row => replaces(row, quote)) }
pub spec fn is_disputed(quote: Quote, rows: [Row]) -> Bool { rows.any(row => disputes(row, quote)) }

spec fn displaces(row: Row, quote: Quote) -> Bool {
  ties(row, quote) and row is :quote(other) and yields(quote, other)
}

// Its close is missing, and it's among the latest rows along with a good one.
pub spec fn is_passed_over(quote: Quote, rows: [Row]) -> Bool {
  not is_replaced(quote, rows) and rows.any(row => displaces(row, quote))
}

// No row for its ticker and day was issued later, and those that contend with it agree.
pub spec fn stands(quote: Quote, rows: [Row]) -> Bool {
  not is_replaced(quote, rows) and not is_disputed(quote, rows)
}

// The standing that a row ought to have. Only the choice among duplicates depends on the order. A
// row that's passed over has no other versions, so it's left to be judged by its own close.
pub spec fn right_standing(rows: [Row], at: Int) -> Standing {
  opaque

  some(:quote(quote)) = rows.get(at) else return :current
  if is_replaced(quote, rows) { return :superseded }
  if is_passed_over(quote, rows) { return :current }
  if is_disputed(quote, rows) { return :conflict }
  if any earlier in 0..at { contends(rows[earlier], quote) } { :duplicate } else { :current }
}

// Returns each row's standing among the rows for the same ticker and day.
pub fn standings_of(rows: [Row]) -> List<Standing> {
  claim result.size == rows.size
  claim every at in 0..rows.size { result[at] == right_standing(rows, at) }

  var by_ticker = positions_by_ticker(rows)
  var standings = List.filled(rows.size, Standing.current)
  for _, edit positions in by_ticker {
    invariant are_current_or_due(standings, rows)
    invariant every at, row in rows {
      if row is :quote(quote) and not _rest.has(quote.ticker()) {
        standings[at] == right_standing(rows, at)
      }
    }

    positions.sort()
    settle_ticker(rows, positions, edit standings)
  }

  standings
}

// A quote's day, and its place among the rows.
type Position = (Day, Size)

fn day_of(position: Position) -> Day { position.0 }

fn positions_by_ticker(rows: [Row]) -> Map<Ticker, List<Position>> {
  claim every ticker, positions in result { lists_quotes(positions, rows, ticker, rows.size) }
  claim every row in rows {
    if row is :quote(quote) { result.has(quote.ticker()) }
  }

  var by_ticker = Map<Ticker, List<Position>>()
  for at, row in rows {
    invariant every ticker, positions in by_ticker { lists_quotes(positions, rows, ticker, at) }
    invariant every done in 0..at {
      if rows[done] is :quote(quote) { by_ticker.has(quote.ticker()) }
    }

    if row is :quote(quote) {
      by_ticker.get_or_insert(quote.ticker(), []).push((quote.day(), at))
    }
  }

  by_ticker
}

fn settle_ticker(rows: [Row], positions: [Position], edit standings: [Standing]) {
  proved require are_current_or_due(standings, rows) and has_all_versions(positions, rows)
  claim only_mends(standings, old standings, rows)
  claim every (_, at) in positions { standings[at] == right_standing(rows, at) }

  by_day = positions.chunks_by(day_of)
  proof runs.cover_all(positions, day_of)
  for run, same_day in by_day {
    invariant only_mends(standings, old standings, rows)
    invariant every i, position in positions {
      if i < runs.start(by_day, run) { standings[position.1] == right_standing(rows, position.1) }
    }

    proof runs.run_at(positions, day_of, run)
    proof one_day(rows, positions, runs.start(by_day, run), runs.start(by_day, run + 1))
    settle_day(rows, same_day, edit standings)
  }
}

fn settle_day(rows: [Row], same_day: [Position], edit standings: [Standing]) {
  proved require are_current_or_due(standings, rows) and is_one_day(same_day, rows)
  claim only_mends(standings, old standings, rows)
  claim every (_, at) in same_day { standings[at] == right_standing(rows, at) }

  if same_day.size == 1 { return }
  kept = without_passed_over(rows, same_day)
  versions = kept.map(((_, at)) => version_of(rows[at]))
  chosen = corrections.standings(versions)
  prove every i, one in kept { chosen[i] == right_standing(rows, one.1) } by {
    choice_is_due(rows, same_day, kept, versions, i)
  }

  for i, standing in chosen { standings[kept[i].1] = standing }
}

// If the latest rows include a good close, leaves out those of them whose close is missing.
fn without_passed_over(rows: [Row], same_day: [Position]) -> List<Position> {
  proved require is_one_day(same_day, rows)
  claim are_kept(result, same_day, rows)

  latest = same_day.max_by(((_, at)) => rank(quote_in(rows[at]).issued)) else return []
  issued = quote_in(rows[latest.1]).issued
  has_good = same_day.any(((_, at)) => {
    quote = quote_in(rows[at])
    quote.issued == issued and fractions.is_positive_decimal(quote.close.trim())
  })

  prove every (_, at) in same_day {
    if rows[at] is :quote(quote) { is_replaced(quote, rows) == (quote.issued != issued) }
  }

  prove every (_, at) in same_day {
    if rows[at] is :quote(quote) {
      is_passed_over(quote, rows)
        == (has_good and quote.issued == issued and is_missing(quote.close.trim()))
    }
  }

  same_day.filter(((_, at)) => {
    quote = quote_in(rows[at])
    not (has_good and quote.issued == issued and lacks_close(quote))
  })
}

fn lacks_close(quote: Quote) -> Bool {
  claim result == is_missing(quote.close.trim())

  close = quote.close.trim()
  not close.bytes.any(byte => byte is '1'..='9')
    and not close.equals_no_case_ascii(corrections.cancel)
}

fn quote_in(row: Row) -> read Quote {
  :quote(quote) = row else panic("only quotes have positions")
  quote
}

// What a quote says, in a form in which 10.5 and 10.50 are the same.
type Content = price(Fraction) | other(Text)

fn version_of(row: Row) -> Version<Content> {
  claim is_version_of(result, row)

  quote = quote_in(row)
  close = quote.close.trim()
  content: Content = match fractions.parse_decimal(close) {
    some(price) => :price(price)
    none => :other(close)
  }

  Version { issued: quote.issued, content }
}

spec fn are_current_or_due(standings: [Standing], rows: [Row]) -> Bool {
  standings.size == rows.size and every at, standing in standings {
    standing is :current or standing == right_standing(rows, at)
  }
}

spec fn only_mends(standings: [Standing], before: [Standing], rows: [Row]) -> Bool {
  standings.size == before.size and every at, standing in standings {
    standing == before[at] or standing == right_standing(rows, at)
  }
}

spec fn ticker_at(rows: [Row], at: Int) -> Ticker? {
  if rows.get(at) is some(:quote(quote)) { quote.ticker() } else { none }
}

spec fn points_to_quote(position: Position, rows: [Row]) -> Bool {
  rows.get(position.1) is some(:quote(quote)) and quote.day() == position.0
}

// Says that the positions are those of the ticker's quotes before `end`, once each.
spec fn lists_quotes(positions: [Position], rows: [Row], ticker: Ticker, end: Int) -> Bool {
  (every one in positions {
    one.1 < end and points_to_quote(one, rows) and ticker_at(rows, one.1) == ticker
  })
    and (every j in 0..positions.size {
      every i in 0..j { positions[i].1 != positions[j].1 }
    })
    and every at in 0..end {
      if ticker_at(rows, at) == ticker {
        any position in positions { position.1 == at }
      }
    }
}

// Says that the positions are one ticker's, in order, and take in all the versions of their quotes.
spec fn has_all_versions(positions: [Position], rows: [Row]) -> Bool {
  (every j in 0..positions.size {
    every i in 0..j { positions[i] < positions[j] }
  })
    and (every one in positions {
      points_to_quote(one, rows) and ticker_at(rows, one.1) == ticker_at(rows, positions[0].1)
    })
    and every one in positions {
      every at, row in rows {
        if row is :quote(a) and rows[one.1] is :quote(b) and are_for_one_price(a, b) {
          any other in positions { other.1 == at }
        }
      }
    }
}

spec fn is_one_day(same_day: [Position], rows: [Row]) -> Bool {
  has_all_versions(same_day, rows) and every (day, _) in same_day { day == same_day[0].0 }
}

spec fn takes_part(position: Position, rows: [Row]) -> Bool {
  rows.get(position.1) is some(:quote(quote)) and not is_passed_over(quote, rows)
}

// Says that they're the versions that aren't passed over, in order.
spec fn are_kept(kept: [Position], same_day: [Position], rows: [Row]) -> Bool {
  (every j in 0..kept.size {
    every i in 0..j { kept[i] < kept[j] }
  })
    and (every one in kept { same_day.has(one) and takes_part(one, rows) })
    and every one in same_day {
      if takes_part(one, rows) { kept.has(one) }
    }
}

proof fn one_day(rows: [Row], positions: [Position], from: Int, to: Int) {
  require has_all_versions(positions, rows), runs.is_run(positions, day_of, from, to)
  claim has_all_versions(positions[from..to], rows)
}

spec fn is_content_of(close: [u8], content: Content) -> Bool {
  opaque

  match content {
    :price(price) =>
      fractions.is_number(close) and price.is_decimal(close) and fractions.is_shortest(price)
    :other(words) => not fractions.is_number(close) and words == close
  }
}

proof fn contents_agree(one: [u8], first: Content, other: [u8], second: Content) {
  about is_content_of(one, first), is_content_of(other, second)
  claim if is_content_of(one, first) and is_content_of(other, second) {
    (first == second) == agree(one, other)
  }

  if is_content_of(one, first)
      and is_content_of(other, second)
      and first is :price(a)
      and second is :price(b) {
    fractions.read_alike(a, one, b, other)
  }
}

spec fn is_version_of(version: Version<Content>, row: Row) -> Bool {
  row is :quote(quote)
    and version.issued == quote.issued
    and is_content_of(quote.close.trim(), version.content)
}

proof fn missing_is_no_number(close: [u8]) {
  claim not (is_missing(close) and fractions.is_number(close))
}

proof fn is_kept_or_displaced(
  rows: [Row],
  same_day: [Position],
  kept: [Position],
  known: Size,
  at: Size,
) {
  require is_one_day(same_day, rows), are_kept(kept, same_day, rows)
  require any one in same_day { one.1 == known }
  require at < rows.size, known < rows.size
  claim if rows[at] is :quote(other)
      and rows[known] is :quote(quote)
      and are_for_one_price(other, quote) {
    if is_passed_over(other, rows) {
      any one in kept { displaces(rows[one.1], other) }
    } else {
      any one in kept { one.1 == at }
    }
  }

  :quote(other) = rows[at] else return
  good = rows.find_where(row => displaces(row, other)) else return
  :quote(better) = rows[good] else return
  missing_is_no_number(better.close.trim())
  prove not is_passed_over(better, rows)
}

proof fn choice_is_due(
  rows: [Row],
  same_day: [Position],
  kept: [Position],
  versions: [Version<Content>],
  i: Int,
) {
  require is_one_day(same_day, rows), are_kept(kept, same_day, rows)
  require 0 <= i < kept.size, versions.size == kept.size
  require every j, one in kept { is_version_of(versions[j], rows[one.1]) }
  claim corrections.right_standing(versions, i) == right_standing(rows, kept[i].1)

  :quote(quote) = rows[kept[i].1] else return
  prove every j, one in kept {
    replaces(rows[one.1], quote) == is_later(versions[j].issued, quote.issued)
  }

  prove every j, one in kept {
    ties(rows[one.1], quote) == (versions[j].issued == quote.issued)
  }

  // Every row for the price is among the versions, or else a good close that was issued with it is.
  // So searching those finds what searching the rows would.
  prove every at, row in rows {
    if row is :quote(other) and are_for_one_price(other, quote) {
      if is_passed_over(other, rows) {
        any one in kept { displaces(rows[one.1], other) }
      } else {
        any one in kept { one.1 == at }
      }
    }
  } by {
    if row is :quote(other) and are_for_one_price(other, quote) {
      is_kept_or_displaced(rows, same_day, kept, kept[i].1, at)
    }
  }

  prove rows.any(row => replaces(row, quote))
    == any other in versions { is_later(other.issued, quote.issued) }

  if is_replaced(quote, rows) { return }
  prove is_disputed(quote, rows) == any other in versions {
    other.issued == quote.issued and other.content != versions[i].content
  }

  if is_disputed(quote, rows) { return }
  prove (any earlier in 0..kept[i].1 { contends(rows[earlier], quote) })
    == any earlier in 0..i { versions[earlier].issued == quote.issued }
}

proof fn agreement_carries_over(one: [u8], other: [u8], third: [u8]) {
  claim if agree(one, third) and agree(other, third) { agree(one, other) }
}

// A duplicate repeats an earlier row, which stands too.
pub proof fn duplicate_has_original(rows: [Row], at: Int) {
  claim if right_standing(rows, at) is :duplicate and rows[at] is :quote(quote) {
    any earlier in 0..at {
      rows[earlier] is :quote(original)
        and ties(rows[at], original)
        and stands(original, rows)
        and fractions.is_number(original.close.trim()) == fractions.is_number(quote.close.trim())
    }
  }

  if right_standing(rows, at) is not :duplicate { return }
  :quote(quote) = rows[at] else return
  earlier = rows[..at].find_where(row => contends(row, quote)) else return
  :quote(original) = rows[earlier] else return
  prove every row in rows { not disputes(row, original) } by {
    if row is :quote(other) {
      agreement_carries_over(other.close.trim(), original.close.trim(), quote.close.trim())
    }
  }
}
