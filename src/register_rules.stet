// The terms in which `build` says that the register follows the notices.
part of register

spec fn given_up_by(notice: Notice) -> Ticker? {
  match notice.event {
    :delist(was) | :rename(was, _) | :merge(was, _, _) => was
    :list(_) | :relist(_, _) | :split(_, _, _) | :holiday(_) => none
  }
}

spec fn taken_up_by(notice: Notice) -> Ticker? {
  match notice.event {
    :list(now) | :rename(_, now) | :relist(now, _) => now
    :delist(_) | :merge(_, _, _) | :split(_, _, _) | :holiday(_) => none
  }
}

// A symbol that the notice gives up had a holder the day before.
spec fn Register.had_symbol(self, notice: Notice) -> Bool {
  if given_up_by(notice) is some(was) {
    @symbols.holder(was, notice.day - 1) is not none
  } else {
    true
  }
}

// A symbol that the notice takes up goes to the right instrument.
spec fn Register.gave_symbol(self, notice: Notice) -> Bool {
  now = taken_up_by(notice) else return true
  id = @symbols.holder(now, notice.day) else return false
  instrument = @instruments.get(Int(id)) else return false
  match notice.event {
    :list(_) => instrument.name == notice.id and instrument.listed == notice.day
    :rename(was, _) => @symbols.holder(was, notice.day - 1) == id
    :relist(_, name) => instrument.name == name
    else => true
  }
}

spec fn is_freed(ticker: Ticker, day: Int, notices: [Notice]) -> Bool {
  any notice in notices { notice.day == day and given_up_by(notice) == ticker }
}

spec fn is_taken(ticker: Ticker, day: Int, notices: [Notice]) -> Bool {
  any notice in notices { notice.day == day and taken_up_by(notice) == ticker }
}

// Unless a notice takes it up, a symbol is free on the day that it's given up, and otherwise stays
// as it was the day before.
spec fn Register.only_changes_by(self, giving: [Notice], taking: [Notice]) -> Bool {
  every ticker: Ticker {
    every day: Day {
      is_taken(ticker, day, taking)
        or @symbols.holder(ticker, day)
          == if is_freed(ticker, day, giving) { none } else { @symbols.holder(ticker, day - 1) }
    }
  }
}

// Every instrument was started by one of these notices.
spec fn Register.only_lists(self, notices: [Notice]) -> Bool {
  every at in 0..@instruments.size {
    any notice in notices {
      notice.event is :list(now) and @symbols.holder(now, notice.day) == InstrumentId(at)
    }
  }
}

spec fn Register.has_nothing_before_listing(self) -> Bool {
  every ticker: Ticker {
    every day: Int {
      if @symbols.holder(ticker, day) is some(id) {
        @instruments.get(Int(id)) is some(instrument) and instrument.listed <= day
      }
    }
  }
}
