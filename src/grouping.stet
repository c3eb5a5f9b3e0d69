// Finds the prices that have several versions. A price's versions are the quotes for its ticker and
// day.
part proofs/groups

import ./days { Day }
import ./prices { Quote, Row }
import ./runs
import ./symbols { Ticker }

// The positions of one price's versions among the rows.
pub type Group = List<Size>

pub spec fn are_for_one_price(one: Quote, other: Quote) -> Bool {
  one.ticker() == other.ticker() and one.day() == other.day()
}

pub spec fn are_versions(rows: [Row], one: Int, other: Int) -> Bool {
  rows.get(one) is some(:quote(a))
    and rows.get(other) is some(:quote(b))
    and are_for_one_price(a, b)
}

// Says that the group has just the versions of one price, in the order read.
pub spec fn is_group(group: [Size], rows: [Row]) -> Bool {
  group.size > 0
    and (every j in 0..group.size {
      every i in 0..j { group[i] < group[j] }
    })
    and (every at in group { are_versions(rows, at, group[0]) })
    and every at in 0..rows.size {
      if are_versions(rows, at, group[0]) {
        any member in group { member == at }
      }
    }
}

// Says that the row is in one of the groups, or else its price has no other version.
pub spec fn is_grouped(at: Int, groups: [Group], rows: [Row]) -> Bool {
  (any group in groups {
    any member in group { member == at }
  }) or every other in 0..rows.size { other == at or not are_versions(rows, other, at) }
}

// Most prices have just one version, and get no group.
pub fn groups_of(rows: [Row]) -> List<Group> {
  claim every group in result { is_group(group, rows) }
  claim every at in 0..rows.size { is_grouped(at, result, rows) }

  var by_ticker = positions_by_ticker(rows), groups = List<Group>()
  for _, edit positions in by_ticker {
    invariant every at, row in rows {
      if row is :quote(quote) and not _rest.has(quote.ticker()) { is_grouped(at, groups, rows) }
    }

    positions.sort()
    groups.append(groups_by_day(positions, rows))
  }

  groups
}

// A quote's day, and its place among the rows.
type Position = (Day, Size)

fn day_of(position: Position) -> Day { position.0 }

fn positions_by_ticker(rows: [Row]) -> Map<Ticker, List<Position>> {
  claim every ticker, positions in result { lists_quotes(positions, rows, ticker, rows.size) }
  claim every row in rows {
    if row is :quote(quote) { result.has(quote.ticker()) }
  }

  var by_ticker = Map<Ticker, List<Position>>()
  for at, row in rows {
    invariant every ticker, positions in by_ticker { lists_quotes(positions, rows, ticker, at) }
    invariant every done in 0..at {
      if rows[done] is :quote(quote) { by_ticker.has(quote.ticker()) }
    }

    if row is :quote(quote) {
      by_ticker.get_or_insert(quote.ticker(), []).push((quote.day(), at))
    }
  }

  by_ticker
}

fn groups_by_day(positions: [Position], rows: [Row]) -> List<Group> {
  proved require has_all_versions(positions, rows)
  claim every group in result { is_group(group, rows) }
  claim every (_, at) in positions { is_grouped(at, result, rows) }

  var groups = List<Group>()
  by_day = positions.chunks_by(day_of)
  proof runs.cover_all(positions, day_of)
  for run, same_day in by_day {
    invariant every group in groups { is_group(group, rows) }
    invariant every i, position in positions {
      if i < runs.start(by_day, run) { is_grouped(position.1, groups, rows) }
    }

    proof runs.run_at(positions, day_of, run)
    proof one_day(rows, positions, runs.start(by_day, run), runs.start(by_day, run + 1))
    if same_day.size > 1 { groups.push(same_day.map(((_, at)) => at)) }
  }

  groups
}
