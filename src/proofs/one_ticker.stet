// Why no instrument has two tickers: it only gets one while it's new, delisted or being renamed.
part of register

spec fn Register.keeps_apart(self, so_far: Replay) -> Bool {
  opaque

  notices = so_far.notices
  so_far.is_in_order()
    and @symbols.has_one_ticker_each()
    and @is_up_to_date(so_far.day)
    and (every at in so_far.taken_up..so_far.given_up { @is_between_tickers(notices[at]) })
    and every later in so_far.taken_up..so_far.given_up {
      every at in so_far.taken_up..later {
        renamed_by(notices[at]) is none or renamed_by(notices[at]) != renamed_by(notices[later])
      }
    }
}

// From that day on the table doesn't change, and each holder's own record agrees with it.
spec fn Register.is_up_to_date(self, today: Int) -> Bool {
  every ticker: Ticker {
    every day: Int {
      if day >= today {
        @symbols.holder(ticker, day) == @symbols.holder(ticker, today)
          and if @symbols.holder(ticker, day) is some(id) {
            @is_trading_as(id, ticker)
          } else {
            true
          }
      }
    }
  }
}

spec fn Register.is_trading_as(self, id: InstrumentId, ticker: Ticker) -> Bool {
  @instruments.get(Int(id)) is some(instrument)
    and instrument.ticker == ticker
    and instrument.status is :trading
}

spec fn renamed_by(notice: Notice) -> Ticker? {
  if notice.event is :rename(was, _) { was } else { none }
}

// If the notice is a rename, its instrument has given up the old ticker and is waiting for the new.
spec fn Register.is_between_tickers(self, notice: Notice) -> Bool {
  was = renamed_by(notice) else return true
  id = @symbols.holder(was, notice.day - 1) else return false
  @symbols.holder(was, notice.day) != id and @is_trading_as(id, was)
}

proof fn giving_up_keeps_apart(before: Register, after: Register, so_far: Replay, notice: Notice) {
  require before.keeps_apart(so_far),
    so_far.is_next(:give_up, notice),
    gave_up(before, after, notice)
  claim after.keeps_apart(so_far.after(:give_up))

  was = given_up_by(notice) else return
  id = before.symbols.holder(was, notice.day - 1) else return
  prove after.is_up_to_date(so_far.day)
  prove after.is_between_tickers(notice)
}

proof fn taking_up_keeps_apart(before: Register, after: Register, so_far: Replay, notice: Notice) {
  require before.keeps_apart(so_far),
    so_far.is_next(:take_up, notice),
    took_up(before, after, notice)
  claim after.keeps_apart(so_far.after(:take_up))

  now = taken_up_by(notice) else return
  id = after.symbols.holder(now, notice.day) else return
  prove every ticker: Ticker { before.symbols.holder(ticker, notice.day) != id }
  prove after.symbols.has_one_ticker_each()
}

proof fn referring_keeps_apart(before: Register, after: Register, so_far: Replay, notice: Notice) {
  require before.keeps_apart(so_far),
    so_far.is_next(:refer, notice),
    referred(before, after, notice)
  claim after.keeps_apart(so_far.after(:refer))
}
