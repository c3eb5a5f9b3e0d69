// Replays the notices in order of date, to find the instruments and their symbols.
part register_rules, proofs/replay, proofs/one_ticker, proofs/splits

import ./adjustments { Split }
import ./days { Day }
import ./fractions { Fraction }
import ./input { Mistake, Refused }
import ./notices { Notice }
import ./runs
import ./symbols { InstrumentId, SymbolTable, Ticker }

// `name` is the id of the notice that first listed the instrument. Unlike a serial number, that
// stays the same when a later run has more notices. `ticker` is the latest one that it had.
pub data Instrument {
  name: Text,
  listed: Day,
  ticker: Ticker,
  status: Status = :trading,
  successor: Successor? = none,
  splits: List<Split> = [],
}

// The day is the first one on which the instrument no longer traded.
pub type Status = trading | delisted(Day) | merged(Day)

// The instrument that absorbed another, and how many of its shares were given for each of those.
pub data Successor { instrument: InstrumentId, ratio: Fraction? }

pub type Register {
  pub readonly instruments: List<Instrument> = [],
  pub readonly symbols: SymbolTable = SymbolTable.new(),
  by_name: Map<Text, InstrumentId> = Map(),
  holidays: Set<(Text, Day)> = Set(),
}
  claim every name, id in @by_name {
    @instruments.get(Int(id)) is some(named) and named.name == name
  }

// A notice that can't be true, given the ones before it.
type Contradiction { message: Text }

// Fails with every notice that contradicts the others.
pub fn build(all: [Notice]) -> Register {
  proved require notices.have_distinct_ids(all)

  // A listing starts an instrument, a rename or a swap keeps it, and a relisting continues the one
  // that it names.
  claim if succeeds {
    every notice in all { result.had_symbol(notice) and result.gave_symbol(notice) }
  }

  // A delisting, a merger or a rename frees the symbol, and no symbol changes hands without a
  // notice.
  claim if succeeds { result.only_changes_by(all, all) }

  // Every instrument comes from a listing, and had no symbol before it. So a listing that reuses a
  // symbol never continues the instrument that had it.
  claim if succeeds {
    result.only_lists(all) and result.has_nothing_before_listing()
  }

  // An instrument has one symbol at most on a day, so two companies are never joined into one.
  claim if succeeds { result.symbols.has_one_ticker_each() }

  // The results know an instrument only by its name, so no two may share one.
  claim if succeeds {
    result.instruments.all_distinct(instrument => instrument.name)
  }

  // A split reaches the instrument that had its symbol, once, and reaches no other.
  claim if succeeds {
    every notice in all { result.has_split(notice) }
  }

  claim if succeeds { result.only_splits_by(all) and result.has_splits_in_order() }

  var register = Register {}, mistakes = List<Mistake>()
  in_order = all.sorted_by(notice => (notice.day, notice.id[..]))
  by_day = in_order.chunks_by(day_of)
  proof runs.cover_all(in_order, day_of)
  for at, one_day in by_day {
    invariant if mistakes.is_empty() {
      register.has_replayed(up_to(in_order, runs.start(by_day, at)))
    }

    proof runs.run_at(in_order, day_of, at)
    spec before = register
    mistakes.append(register.apply_day(one_day))
    proof next_day(before, register, in_order, runs.start(by_day, at), runs.start(by_day, at + 1))
  }

  proof all_replayed(register, in_order, all)
  if not mistakes.is_empty() { fail Refused { mistakes } }
  register
}

fn day_of(notice: Notice) -> Day { notice.day }

pub fn Register.instrument(self, id: InstrumentId) -> read Instrument { @instruments[Int(id)] }

pub fn Register.is_holiday(self, market: Str, day: Day) -> Bool {
  @holidays.has((copy market, day))
}

// A day's notices all take effect at once, so every symbol is given up before any is taken. That's
// what lets two renames make a swap. What only refers to a symbol's new holder comes last.
type Phase = give_up | take_up | refer

fn Register.apply_day(edit self, one_day: [Notice]) -> List<Mistake> {
  claim if result.is_empty() { got_through(old self, self, one_day, Phase.all.size, 0) }

  var mistakes = List<Mistake>(), rejected = Set<Text>()
  for phases_done, phase in Phase.all {
    // Nothing is skipped until there's a mistake, and then the register won't be used.
    invariant if mistakes.is_empty() {
      rejected.is_empty() and got_through(old self, self, one_day, phases_done, 0)
    }

    for at, notice in one_day {
      invariant if mistakes.is_empty() {
        rejected.is_empty() and got_through(old self, self, one_day, phases_done, at)
      }

      if rejected.has(notice.id) { continue }
      @apply(phase, notice) catch Contradiction { message } {
        mistakes.push(Mistake { source: notice.source, message: "notice {notice.id}: {message}" })
        rejected.add(notice.id)
      }
    }
  }

  mistakes
}

fn Register.apply(edit self, phase: Phase, notice: Notice) {
  claim if succeeds { moved_on(old self, self, phase, notice) }

  match phase {
    :give_up => @give_up(notice)
    :take_up => @take_up(notice)
    :refer => @refer(notice)
  }
}

fn Register.give_up(edit self, notice: Notice) {
  claim if succeeds { gave_up(old self, self, notice) }

  match notice.event {
    :delist(was) => {
      id = @release(was, notice.day)
      @instruments[Int(id)].status = :delisted(notice.day)
    }
    :merge(was, _, _) => {
      id = @release(was, notice.day)
      @instruments[Int(id)].status = :merged(notice.day)
    }
    :rename(was, _) => _ = @release(was, notice.day)
    :list(_) | :relist(_, _) | :split(_, _, _) | :holiday(_) => {}
  }
}

fn Register.take_up(edit self, notice: Notice) {
  claim if succeeds { took_up(old self, self, notice) }

  match notice.event {
    :list(now) => @list(notice.id, now, notice.day)
    :rename(was, now) => @assign(now, notice.day, @holder(was, notice.day - 1))
    :relist(now, name) => @relist(name, now, notice.day)
    :delist(_) | :merge(_, _, _) | :split(_, _, _) | :holiday(_) => {}
  }
}

fn Register.refer(edit self, notice: Notice) {
  claim if succeeds { referred(old self, self, notice) }

  match notice.event {
    :merge(was, now, ratio) => {
      absorbed = @holder(was, notice.day - 1)
      successor = Successor { instrument: @holder(now, notice.day), ratio }
      @instruments[Int(absorbed)].successor = successor
    }
    :split(was, now, ratio) => @split(was, now, Split { day: notice.day, ratio })
    :holiday(market) => @holidays.add((market, notice.day))
    :list(_) | :delist(_) | :rename(_, _) | :relist(_, _) => {}
  }
}

fn Register.list(edit self, name: Str, ticker: Ticker, day: Day) {
  // A listing starts a new instrument, whoever had the symbol before.
  claim if succeeds {
    @instruments == old @instruments + [Instrument { name, listed: day, ticker }]
      and @symbols.holder(ticker, day) == InstrumentId((old @instruments).size)
  }

  id = InstrumentId(@instruments.size)
  @instruments.push(Instrument { name, listed: day, ticker })
  @by_name[name] = id
  @assign(ticker, day, id)
}

fn Register.relist(edit self, name: Str, ticker: Ticker, day: Day) {
  id = @by_name.get(name)
    else fail Contradiction { message: "no instrument has been listed as {name}" }

  match @instrument(id).status {
    :trading => fail Contradiction { message: "instrument {name} isn't delisted" }
    :merged(_) => fail Contradiction { message: "instrument {name} ended in a merger" }
    :delisted(_) => @assign(ticker, day, id)
  }
}

fn Register.split(edit self, was: Ticker?, now: Ticker?, split: Split) {
  before = was.map(ticker => @holder(ticker, split.day - 1))
  after = now.map(ticker => @holder(ticker, split.day))
  id = before else after else panic("a split names a ticker")
  if after is some(other) and other != id {
    fail Contradiction { message: "its two symbols belong to different instruments" }
  }

  // One split that's announced under two ids would otherwise be applied twice.
  edit instrument = @instruments[Int(id)]
  if instrument.splits.last()?.day == split.day {
    fail Contradiction { message: "instrument {instrument.name} has another split on that day" }
  }

  instrument.splits.push(split)
}

fn Register.assign(edit self, ticker: Ticker, day: Day, id: InstrumentId) {
  if not @symbols.assign(ticker, day, id) {
    owner = @instrument(@holder(ticker, day)).name
    fail Contradiction { message: "{ticker} belongs to instrument {owner} on {days.show(day)}" }
  }

  edit instrument = @instruments[Int(id)]
  instrument.ticker = ticker
  instrument.status = :trading
}

fn Register.release(edit self, ticker: Ticker, day: Day) -> InstrumentId {
  id = @holder(ticker, day - 1)
  if @symbols.release(ticker, day) is none {
    fail Contradiction { message: "another notice also ends {ticker} on {days.show(day)}" }
  }

  id
}

fn Register.holder(self, ticker: Ticker, day: Int) -> InstrumentId {
  @symbols.holder(ticker, day) else {
    when = Day.of(day).map(known => days.show(known)) else "the day before"
    fail Contradiction { message: "no instrument has {ticker} on {when}" }
  }
}
