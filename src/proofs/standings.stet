// Why choosing among a price's versions, without those that are passed over, gives each row the
// standing that it has among all of the rows.
part of closes

spec fn are_current_or_right(standings: [Standing], rows: [Row]) -> Bool {
  standings.size == rows.size and every at, standing in standings {
    standing is :current or standing == right_standing(rows, at)
  }
}

spec fn only_mends(standings: [Standing], before: [Standing], rows: [Row]) -> Bool {
  standings.size == before.size and every at, standing in standings {
    standing == before[at] or standing == right_standing(rows, at)
  }
}

// Says that they're just the versions of one price that aren't passed over, in the order read.
spec fn are_all_but_passed_over(others: [Size], rows: [Row]) -> Bool {
  (every j in 0..others.size {
    every i in 0..j { others[i] < others[j] }
  })
    and (every one in others {
      grouping.are_versions(rows, one, others[0])
        and rows[one] is :quote(quote)
        and not is_passed_over(quote, rows)
    })
    and every at, row in rows {
      if others.size > 0
          and grouping.are_versions(rows, at, others[0])
          and row is :quote(quote)
          and not is_passed_over(quote, rows) {
        any one in others { one == at }
      }
    }
}

spec fn is_content_of(close: [u8], content: Content) -> Bool {
  opaque

  match content {
    :price(price) =>
      fractions.is_number(close) and price.is_decimal(close) and fractions.is_shortest(price)
    :other(words) => not fractions.is_number(close) and words == close
  }
}

spec fn is_version_of(version: Version<Content>, row: Row) -> Bool {
  row is :quote(quote)
    and version.issued == quote.issued
    and is_content_of(quote.close.trim(), version.content)
}

proof fn contents_agree(one: [u8], first: Content, other: [u8], second: Content) {
  about is_content_of(one, first), is_content_of(other, second)
  claim if is_content_of(one, first) and is_content_of(other, second) {
    (first == second) == agree(one, other)
  }

  if is_content_of(one, first)
      and is_content_of(other, second)
      and first is :price(a)
      and second is :price(b) {
    fractions.read_alike(a, one, b, other)
  }
}

proof fn missing_is_no_number(close: [u8]) {
  about is_missing(close)
  claim not (is_missing(close) and fractions.is_number(close))
}

// A version that's passed over replaces nothing that the good close beside it doesn't.
proof fn replacement_is_not_passed_over(quote: Quote, rows: [Row]) {
  claim if is_replaced(quote, rows) {
    any row in rows {
      replaces(row, quote) and row is :quote(other) and not is_passed_over(other, rows)
    }
  }
}

proof fn choice_is_right(rows: [Row], others: [Size], versions: [Version<Content>], i: Int) {
  require are_all_but_passed_over(others, rows), 0 <= i < others.size, versions.size == others.size
  require every j, at in others { is_version_of(versions[j], rows[at]) }
  claim corrections.right_standing(versions, i) == right_standing(rows, others[i])

  :quote(quote) = rows[others[i]] else return
  prove every j, at in others {
    replaces(rows[at], quote) == is_later(versions[j].issued, quote.issued)
  }

  // Each search of the rows that `right_standing` makes finds what the same search of the versions
  // does.
  replacement_is_not_passed_over(quote, rows)
  prove is_replaced(quote, rows) == any other in versions { is_later(other.issued, quote.issued) }

  if is_replaced(quote, rows) { return }

  // From here on the quote is among the latest, and the rows that contend with it are all there.
  prove is_disputed(quote, rows) == any other in versions {
    other.issued == quote.issued and other.content != versions[i].content
  }
}

proof fn choices_are_right(rows: [Row], others: [Size], versions: [Version<Content>]) {
  require are_all_but_passed_over(others, rows), versions.size == others.size
  require every j, at in others { is_version_of(versions[j], rows[at]) }
  claim every i, at in others {
    corrections.right_standing(versions, i) == right_standing(rows, at)
  } by {
    choice_is_right(rows, others, versions, i)
  }
}

proof fn agreement_carries_over(one: [u8], other: [u8], third: [u8]) {
  claim if agree(one, third) and agree(other, third) { agree(one, other) }
}

// A duplicate repeats an earlier row, which stands too.
pub proof fn duplicate_has_original(rows: [Row], at: Int) {
  claim if right_standing(rows, at) is :duplicate and rows[at] is :quote(quote) {
    any earlier in 0..at {
      rows[earlier] is :quote(original)
        and ties(rows[at], original)
        and stands(original, rows)
        and fractions.is_number(original.close.trim()) == fractions.is_number(quote.close.trim())
    }
  }

  if right_standing(rows, at) is not :duplicate { return }
  :quote(quote) = rows[at] else return
  earlier = rows[..at].find_where(row => contends(row, quote, rows)) else return
  :quote(original) = rows[earlier] else return
  prove every row in rows {
    if contends(row, original, rows) and row is :quote(other) {
      agree(other.close.trim(), original.close.trim())
    }
  } by {
    if row is :quote(other) {
      agreement_carries_over(other.close.trim(), original.close.trim(), quote.close.trim())
    }
  }
}
