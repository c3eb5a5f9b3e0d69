// Why the register follows the notices: what holds partway through replaying them.
part of register

// `notices` is in order of date. Each phase has dealt with that many of them, and `day` is the day
// that's being replayed.
spec data Replay { notices: List<Notice>, day: Day, given_up: Int, taken_up: Int, referred: Int }

spec fn Replay.is_in_order(self) -> Bool {
  0 <= @referred <= @taken_up <= @given_up <= @notices.size
    and (every at in 0..@given_up { @notices[at].day <= @day })
    and (every at in @referred..@given_up { @notices[at].day == @day })
}

spec fn Replay.is_next(self, phase: Phase, notice: Notice) -> Bool {
  notice.day == @day and match phase {
    :give_up => @notices.get(@given_up) == notice
      and every at, taken in @notices { at >= @taken_up or taken.day < @day }
    :take_up => @taken_up < @given_up and @notices.get(@taken_up) == notice
    :refer => @referred < @taken_up and @notices.get(@referred) == notice
  }
}

spec fn Replay.after(self, phase: Phase) -> Replay {
  match phase {
    :give_up => Replay { ..self, given_up: @given_up + 1 }
    :take_up => Replay { ..self, taken_up: @taken_up + 1 }
    :refer => Replay { ..self, referred: @referred + 1 }
  }
}

spec fn Register.has_replayed(self, so_far: Replay) -> Bool {
  opaque

  notices = so_far.notices
  so_far.is_in_order()
    and (every at in 0..so_far.given_up { @had_symbol(notices[at]) })
    and (every at in 0..so_far.taken_up { @gave_symbol(notices[at]) })
    and @only_changes_by(notices[..so_far.given_up], notices[..so_far.taken_up])
    and @only_lists(notices[..so_far.taken_up])
    and @has_nothing_before_listing()
    and (every instrument in @instruments { instrument.listed <= so_far.day })
    and @keeps_apart(so_far)
    and @has_splits_of(so_far)
}

spec fn keeps_instruments(before: Register, after: Register) -> Bool {
  after.instruments.size >= before.instruments.size and every at, was in before.instruments {
    after.instruments[at].name == was.name and after.instruments[at].listed == was.listed
  }
}

spec fn only_edits(before: Register, after: Register, id: InstrumentId) -> Bool {
  every at, was in before.instruments { at == Int(id) or after.instruments.get(at) == was }
}

spec fn gave_up(before: Register, after: Register, notice: Notice) -> Bool {
  was = given_up_by(notice) else return identical(after, before)
  id = before.symbols.holder(was, notice.day - 1) else return false
  after.symbols.passes(before.symbols, was, notice.day, id, none)
    and keeps_splits(before, after)
    and only_edits(before, after, id)
    and (notice.event is not :rename(_, _) or after.instruments == before.instruments)
    and keeps_instruments(before, after)
    and after.instruments.size == before.instruments.size
}

spec fn took_up(before: Register, after: Register, notice: Notice) -> Bool {
  now = taken_up_by(notice) else return identical(after, before)
  id = after.symbols.holder(now, notice.day) else return false
  after.symbols.passes(before.symbols, now, notice.day, none, id)
    and keeps_instruments(before, after)
    and after.gave_symbol(notice)
    and keeps_splits(before, after)
    and only_edits(before, after, id)
    and after.is_trading_as(id, now)
    and (notice.event is not :relist(_, _)
      or before.instruments.get(Int(id))?.status is some(:delisted(_)))
    and if notice.event is :list(_) {
      Int(id) == before.instruments.size and after.instruments.size == before.instruments.size + 1
    } else {
      after.instruments.size == before.instruments.size
    }
}

spec fn referred(before: Register, after: Register, notice: Notice) -> Bool {
  identical(after.symbols, before.symbols)
    and adds_split(before, after, notice)
    and keeps_instruments(before, after)
    and after.instruments.size == before.instruments.size
    and every at, was in before.instruments {
      after.instruments[at].ticker == was.ticker and after.instruments[at].status == was.status
    }
}

proof fn one_more(notices: [Notice], count: Int) {
  require 0 <= count < notices.size

  spec next = notices[count]
  spec done = notices[..count]
  claim every ticker: Ticker {
    every day: Day {
      is_freed(ticker, day, notices[..count + 1])
          == (is_freed(ticker, day, done) or (next.day == day and given_up_by(next) == ticker))
        and is_taken(ticker, day, notices[..count + 1])
          == (is_taken(ticker, day, done) or (next.day == day and taken_up_by(next) == ticker))
    }
  }
}

proof fn giving_up_moves_on(before: Register, after: Register, so_far: Replay, notice: Notice) {
  about gave_up(before, after, notice), before.has_replayed(so_far)

  require before.has_replayed(so_far),
    so_far.is_next(:give_up, notice),
    gave_up(before, after, notice)

  claim after.has_replayed(so_far.after(:give_up))

  notices = so_far.notices
  one_more(notices, so_far.given_up)
  giving_up_keeps_apart(before, after, so_far, notice)
  giving_up_keeps_splits(before, after, so_far, notice)
  prove after.only_changes_by(notices[..so_far.given_up + 1], notices[..so_far.taken_up])
  prove after.only_lists(notices[..so_far.taken_up])
}

proof fn taking_up_moves_on(before: Register, after: Register, so_far: Replay, notice: Notice) {
  about took_up(before, after, notice), before.has_replayed(so_far)

  require before.has_replayed(so_far),
    so_far.is_next(:take_up, notice),
    took_up(before, after, notice)

  claim after.has_replayed(so_far.after(:take_up))

  notices = so_far.notices
  one_more(notices, so_far.taken_up)
  taking_up_keeps_apart(before, after, so_far, notice)
  taking_up_keeps_splits(before, after, so_far, notice)
  prove after.only_changes_by(notices[..so_far.given_up], notices[..so_far.taken_up + 1])
  prove after.only_lists(notices[..so_far.taken_up + 1])
  prove after.has_nothing_before_listing()
}

proof fn referring_moves_on(before: Register, after: Register, so_far: Replay, notice: Notice) {
  about referred(before, after, notice), before.has_replayed(so_far)

  require before.has_replayed(so_far),
    so_far.is_next(:refer, notice),
    referred(before, after, notice)

  claim after.has_replayed(so_far.after(:refer))

  referring_keeps_apart(before, after, so_far, notice)
  referring_keeps_splits(before, after, so_far, notice)
}

// Says that a phase's work on one notice moves any replay on by a step.
spec fn moved_on(before: Register, after: Register, phase: Phase, notice: Notice) -> Bool {
  every so_far: Replay {
    if before.has_replayed(so_far) and so_far.is_next(phase, notice) {
      after.has_replayed(so_far.after(phase))
    }
  }
}

// Says that the replay has done all the earlier days, and that these notices come next.
spec fn Replay.is_before(self, one_day: [Notice]) -> Bool {
  @referred == @taken_up == @given_up
    and 0 <= @given_up <= @notices.size - one_day.size
    and (every at in 0..@given_up { @notices[at].day < @day })
    and every at, notice in one_day { notice == @notices[@given_up + at] and notice.day == @day }
}

// Says that some phases of a day are done, and the next has dealt with `count` notices.
spec fn got_through(
  before: Register,
  after: Register,
  one_day: [Notice],
  phases: Int,
  count: Int,
) -> Bool {
  every start: Replay {
    if before.has_replayed(start) and start.is_before(one_day) {
      after.has_replayed(Replay {
        ..start,
        given_up: start.given_up + if phases > 0 { one_day.size } else { count },
        taken_up: start.taken_up
          + if phases > 1 { one_day.size } else if phases == 1 { count } else { 0 },
        referred: start.referred
          + if phases > 2 { one_day.size } else if phases == 2 { count } else { 0 },
      })
    }
  }
}

// The replay that has wholly dealt with that many notices.
spec fn up_to(notices: [Notice], count: Int) -> Replay {
  day = notices.get(max(count - 1, 0))?.day else 0
  Replay { notices, day, given_up: count, taken_up: count, referred: count }
}

proof fn later_day(register: Register, so_far: Replay, day: Day) {
  require register.has_replayed(so_far), so_far.referred == so_far.given_up, day >= so_far.day
  claim register.has_replayed(Replay { ..so_far, day })
}

proof fn next_day(before: Register, after: Register, notices: [Notice], from: Int, to: Int) {
  require notices.sorted((a, b) => a.day < b.day), runs.is_run(notices, day_of, from, to)
  claim if before.has_replayed(up_to(notices, from))
      and got_through(before, after, notices[from..to], 3, 0) {
    after.has_replayed(up_to(notices, to))
  }

  if not before.has_replayed(up_to(notices, from)) { return }
  start = Replay { ..up_to(notices, from), day: notices[from].day }

  // Nothing happens on the days between.
  prove start.is_in_order() and start.day >= up_to(notices, from).day
  later_day(before, up_to(notices, from), start.day)
}

proof fn all_replayed(register: Register, in_order: [Notice], all: [Notice]) {
  require is_permutation(in_order, all)
  claim if register.has_replayed(up_to(in_order, in_order.size)) {
    (every notice in all { register.had_symbol(notice) and register.gave_symbol(notice) })
      and register.only_changes_by(all, all)
      and register.only_lists(all)
      and register.has_nothing_before_listing()
      and register.symbols.has_one_ticker_each()
      and (every notice in all { register.has_split(notice) })
      and register.only_splits_by(all)
      and register.has_splits_in_order()
  }

  if not register.has_replayed(up_to(in_order, in_order.size)) { return }

  // The rules only depend on which notices there are.
  prove (every notice in all { in_order.has(notice) })
    and every notice in in_order { all.has(notice) }
  changes_ignore_order(register, in_order, all)
  splits_ignore_order(register, in_order, all)
}

proof fn changes_ignore_order(register: Register, one: [Notice], other: [Notice]) {
  require every notice in one { other.has(notice) }, every notice in other { one.has(notice) }
  require register.only_changes_by(one, one)
  claim register.only_changes_by(other, other)

  // The rule only asks whether some notice frees or takes a ticker, and not which comes first.
  prove every ticker: Ticker {
    every day: Day {
      is_freed(ticker, day, one) == is_freed(ticker, day, other)
        and is_taken(ticker, day, one) == is_taken(ticker, day, other)
    }
  }
}
