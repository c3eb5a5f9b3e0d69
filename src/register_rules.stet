// The terms in which `build` says that the register follows the notices.
part of register

spec fn given_up_by(notice: Notice) -> Ticker? {
  match notice.event {
    :delist(was) | :rename(was, _) | :merge(was, _, _) => was
    :list(_) | :relist(_, _) | :split(_, _, _) | :holiday(_) => none
  }
}

spec fn taken_up_by(notice: Notice) -> Ticker? {
  match notice.event {
    :list(now) | :rename(_, now) | :relist(now, _) => now
    :delist(_) | :merge(_, _, _) | :split(_, _, _) | :holiday(_) => none
  }
}

// A symbol that the notice gives up had a holder the day before.
spec fn Register.had_symbol(self, notice: Notice) -> Bool {
  if given_up_by(notice) is some(was) {
    @symbols.holder(was, notice.day - 1) is not none
  } else {
    true
  }
}

// A symbol that the notice takes up goes to the right instrument.
spec fn Register.gave_symbol(self, notice: Notice) -> Bool {
  now = taken_up_by(notice) else return true
  id = @symbols.holder(now, notice.day) else return false
  instrument = @instruments.get(Int(id)) else return false
  match notice.event {
    :list(_) => instrument.name == notice.id and instrument.listed == notice.day
    :rename(was, _) => @symbols.holder(was, notice.day - 1) == id
    :relist(_, name) => instrument.name == name
    else => true
  }
}

spec fn is_freed(ticker: Ticker, day: Int, notices: [Notice]) -> Bool {
  any notice in notices { notice.day == day and given_up_by(notice) == ticker }
}

spec fn is_taken(ticker: Ticker, day: Int, notices: [Notice]) -> Bool {
  any notice in notices { notice.day == day and taken_up_by(notice) == ticker }
}

// Unless a notice takes it up, a symbol is free on the day that it's given up, and otherwise stays
// as it was the day before.
spec fn Register.only_changes_by(self, giving: [Notice], taking: [Notice]) -> Bool {
  every ticker: Ticker {
    every day: Day {
      is_taken(ticker, day, taking)
        or @symbols.holder(ticker, day)
          == if is_freed(ticker, day, giving) { none } else { @symbols.holder(ticker, day - 1) }
    }
  }
}

// Every instrument was started by one of these notices.
spec fn Register.only_lists(self, notices: [Notice]) -> Bool {
  every at in 0..@instruments.size {
    any notice in notices {
      notice.event is :list(now) and @symbols.holder(now, notice.day) == InstrumentId(at)
    }
  }
}

spec fn Register.has_nothing_before_listing(self) -> Bool {
  every ticker: Ticker {
    every day: Int {
      if @symbols.holder(ticker, day) is some(id) {
        @instruments.get(Int(id)) is some(instrument) and instrument.listed <= day
      }
    }
  }
}

// The notice announces this split, and each symbol that it gives is this instrument's.
spec fn Register.announces(self, notice: Notice, split: Split, id: InstrumentId) -> Bool {
  :split(was, now, ratio) = notice.event else return false
  split == Split { day: notice.day, ratio }
    and (was is not none or now is not none)
    and (if was is some(ticker) { @symbols.holder(ticker, notice.day - 1) == id } else { true })
    and (if now is some(ticker) { @symbols.holder(ticker, notice.day) == id } else { true })
}

// If the notice is of a split, the instrument that it names has that split.
spec fn Register.has_split(self, notice: Notice) -> Bool {
  :split(_, _, ratio) = notice.event else return true
  split = Split { day: notice.day, ratio }
  any at, instrument in @instruments {
    instrument.splits.has(split) and @announces(notice, split, InstrumentId(at))
  }
}

// Each of an instrument's splits was announced for it by one of these notices.
spec fn Register.only_splits_by(self, notices: [Notice]) -> Bool {
  every at, instrument in @instruments {
    every split in instrument.splits {
      any notice in notices { @announces(notice, split, InstrumentId(at)) }
    }
  }
}

// Each instrument's splits are in order, with one at most on a day, so none is applied twice.
spec fn Register.has_splits_in_order(self) -> Bool {
  every instrument in @instruments {
    every later, split in instrument.splits {
      every at in 0..later { instrument.splits[at].day < split.day }
    }
  }
}
