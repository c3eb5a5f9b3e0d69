// Why each split stays with the instrument that its notice named.
part of register

spec fn Register.has_splits_of(self, so_far: Replay) -> Bool {
  opaque

  so_far.is_in_order()
    and (every at in 0..so_far.referred { @has_split(so_far.notices[at]) })
    and @only_splits_by(so_far.notices[..so_far.referred])
    and @has_splits_in_order()
}

spec fn splits_at(register: Register, at: Int) -> [Split] {
  if register.instruments.get(at) is some(instrument) { instrument.splits } else { [] }
}

spec fn keeps_splits(before: Register, after: Register) -> Bool {
  after.instruments.size >= before.instruments.size
    and every at, instrument in after.instruments { instrument.splits == splits_at(before, at) }
}

spec fn adds_split(before: Register, after: Register, notice: Notice) -> Bool {
  :split(was, now, ratio) = notice.event else return keeps_splits(before, after)
  split = Split { day: notice.day, ratio }
  ticker = (if was is none { now } else { was }) else return false
  day = if was is none { notice.day } else { notice.day - 1 }
  id = before.symbols.holder(ticker, day) else return false
  before.announces(notice, split, id)
    and 0 <= Int(id) < after.instruments.size
    and splits_at(before, Int(id)).last()?.day != notice.day
    and every at, instrument in after.instruments {
      instrument.splits
        == if at == Int(id) { splits_at(before, at) + [split] } else { splits_at(before, at) }
    }
}

// Says that the notices so far still name the instruments that they did.
spec fn keeps_holders(before: Register, after: Register, so_far: Replay) -> Bool {
  every at, notice in so_far.notices {
    every ticker: Ticker {
      every day: Int {
        if at < so_far.referred
            and day <= notice.day
            and before.symbols.holder(ticker, day) is some(id) {
          after.symbols.holder(ticker, day) == id
        }
      }
    }
  }
}

proof fn splits_stay(before: Register, after: Register, so_far: Replay) {
  require before.has_splits_of(so_far),
    keeps_splits(before, after),
    keeps_holders(before, after, so_far)
  claim after.has_splits_of(so_far)
}

proof fn giving_up_keeps_splits(before: Register, after: Register, so_far: Replay, notice: Notice) {
  require before.has_splits_of(so_far),
    so_far.is_next(:give_up, notice),
    gave_up(before, after, notice)
  claim after.has_splits_of(so_far.after(:give_up))

  splits_stay(before, after, so_far)
}

proof fn taking_up_keeps_splits(before: Register, after: Register, so_far: Replay, notice: Notice) {
  require before.has_splits_of(so_far),
    so_far.is_next(:take_up, notice),
    took_up(before, after, notice)
  claim after.has_splits_of(so_far.after(:take_up))

  splits_stay(before, after, so_far)
}

proof fn referring_keeps_splits(before: Register, after: Register, so_far: Replay, notice: Notice) {
  require before.has_splits_of(so_far),
    so_far.is_next(:refer, notice),
    referred(before, after, notice)
  claim after.has_splits_of(so_far.after(:refer))

  if notice.event is not :split(_, _, _) {
    splits_stay(before, after, so_far)
    return
  }

  prove after.has_splits_in_order()
  prove every at in 0..so_far.referred { after.has_split(so_far.notices[at]) }
}

proof fn splits_ignore_order(register: Register, one: [Notice], other: [Notice]) {
  require every notice in one { other.has(notice) }, every notice in other { one.has(notice) }
  require register.has_splits_of(up_to(one, one.size))
  claim every notice in other { register.has_split(notice) }
  claim register.only_splits_by(other) and register.has_splits_in_order()
}
