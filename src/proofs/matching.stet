// Why matching spellings gives no company another's price, and loses no correction.
part of spellings

// Says that the quote counts for no company but one that it could have been meant for.
pub spec fn is_harmless(quote: Quote, symbols: SymbolTable) -> Bool {
  stays_with_owners(quote, symbols)
    and if symbols.holder(quote.ticker(), quote.day()) is some(holder) {
      can_only_mean(quote, holder, symbols) and quote.subject.matched is not :ambiguous(_)
    }
}

// Says that if the quote could be for a listed ticker, it counts for it or has it as a candidate.
pub spec fn reaches_all_meant(quote: Quote, symbols: SymbolTable) -> Bool {
  every ticker: Ticker {
    if could_be_for(quote, ticker, symbols) and symbols.holder(ticker, quote.day()) is not none {
      quote.ticker() == ticker or quote.subject.has_candidate(ticker)
    }
  }
}

pub proof fn matching_is_harmless(rows: [Row], symbols: SymbolTable) {
  claim every row in rows {
    if row is :quote(quote) and quote.subject.is_as_written() { is_harmless(quote, symbols) }
  }

  claim every row in rows {
    if row is :quote(quote) and is_resolved(quote.subject, symbols) {
      is_harmless(quote, symbols) and reaches_all_meant(quote, symbols)
    }
  }
}
