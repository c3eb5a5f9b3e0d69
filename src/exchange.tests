// A made-up exchange that knows its own true history, and calls none of the program's code. It
// files notices and prices as it goes, with mistakes that it later corrects, and says what the
// results should be.
import random

const markets: List<Text> = ["X", "Y"]
const letters: List<Text> = ["A", "B", "C"]
const last_day = 16  // Days are those of January 2024, which starts on a Monday.

// A slot is a market and a symbol.
const slots = 6
const all_slots: List<Int> = List.filled_by(slots, slot => slot)
const all_days: List<Int> = List.filled_by(last_day, at => at + 1)

fn market(slot: Int) -> Text { markets[slot / letters.size] }
fn symbol(slot: Int) -> Text { letters[slot % letters.size] }
fn date(day: Int) -> Text { "2024-01-{day.zero_pad(2)}" }

// The price has to be multiplied by top / bottom to allow for the splits so far.
type Price { day: Int, slot: Int, close: Int, top: Int = 1, bottom: Int = 1 }
type Company { name: Text, is_merged: Bool = false, prices: List<Price> = [] }

pub type Exchange {
  rng: random.Rng,
  companies: List<Company> = [],
  holders: List<List<Int?>> = [List.filled(slots, none)],  // by day and then slot
  relistings: List<(Int, Int)> = [],                       // the day and the slot
  holidays: Set<(Text, Int)> = Set(),
  pub notice_rows: List<Text> = [],
  pub price_rows: List<Text> = [],
  pub reasons: List<Text> = [],  // for the rows that should be set aside
}

pub fn Exchange.new(seed: u32) -> Exchange {
  var exchange = Exchange { rng: random.new(seed) }
  for day in 1..=last_day {
    exchange.change_symbols(day)
    for slot in 0..slots {
      exchange.maybe_split(day, slot)
      exchange.trade(day, slot)
    }
  }

  exchange.rng.shuffle(edit exchange.notice_rows)
  exchange.rng.shuffle(edit exchange.price_rows)
  exchange
}

fn Exchange.one_in(edit self, n: Int) -> Bool { @rng.below(n) == 0 }

// Returns the notice's id.
fn Exchange.announce(edit self, day: Int, slot: Int, terms: Str) -> Text {
  id = "N{@rng.below(100)}-{@notice_rows.size}"
  is_corrected = @one_in(4)
  if is_corrected { @notice_rows.push("{id},{date(1)},X,list,,A,,,") }
  issued = if is_corrected { "2024-03-01" } else { "" }
  @notice_rows.push("{id},{date(day)},{market(slot)},{terms},{issued}")
  if @one_in(6) {
    @notice_rows.push("{id}x,{date(day)},{market(slot)},delist,{symbol(slot)},,,,")
    @notice_rows.push("{id}x,,,cancel,,,,,2024-03-01")
  }

  id
}

fn Exchange.change_symbols(edit self, day: Int) {
  yesterday = copy @holders[day - 1]
  var today = copy yesterday, renaming = List<Int>(), leaving = List<Int>()
  for slot in 0..slots {
    if today[slot] is none or @one_in(2) { continue }
    today[slot] = none
    if @one_in(3) { leaving.push(slot) } else { renaming.push(slot) }
  }

  for slot in renaming {
    free = all_slots.filter(to => market(to) == market(slot) and today[to] is none)
    to = free[@rng.below(free.size)]
    today[to] = yesterday[slot]
    if to != slot {
      _ = @announce(day, slot, "rename,{symbol(slot)},{symbol(to)},,")
    }
  }

  for slot in leaving {
    buyer = all_slots.first_where(to => market(to) == market(slot) and today[to] is not none)
    if buyer is some(to) and yesterday[slot] is some(company) and @one_in(2) {
      @companies[company].is_merged = true
      _ = @announce(day, slot, "merge,{symbol(slot)},{symbol(to)},,2:3")
    } else {
      _ = @announce(day, slot, "delist,{symbol(slot)},,,")
    }
  }

  for slot in 0..slots {
    if today[slot] is not none or @one_in(2) { continue }
    company = @rng.below(@companies.size + 1)
    if company == @companies.size or @companies[company].is_merged or today.has(company) {
      today[slot] = @companies.size
      @companies.push(Company { name: @announce(day, slot, "list,,{symbol(slot)},,") })
    } else {
      today[slot] = company
      @relistings.push((day, slot))
      _ = @announce(day, slot, "relist,,{symbol(slot)},{@companies[company].name},")
    }
  }

  @holders.push(today)
  if @one_in(5) {
    @holidays.add((market(0), day))
    _ = @announce(day, 0, "holiday,,,,")
  }
}

fn Exchange.maybe_split(edit self, day: Int, slot: Int) {
  company = @holders[day][slot] else return
  if not @one_in(6) { return }
  (new, was) = (1 + @rng.below(3), 1 + @rng.below(3))
  _ = @announce(day, slot, "split,,{symbol(slot)},,{new}:{was}")
  for edit price in @companies[company].prices {
    price.top *= was
    price.bottom *= new
  }
}

fn Exchange.trade(edit self, day: Int, slot: Int) {
  if @one_in(3) { return }
  key = "{date(day)},{market(slot)},{symbol(slot)}"
  close = 10 + @rng.below(6)
  (rows, reasons, stands): (List<Text>, List<Text>, Bool) = match @rng.below(10) {
    0 => (["{close},", "{close},"], ["duplicate"], true)
    1 => (["99,", "98,2024-02-01", "{close},2024-03-01"], ["superseded", "superseded"], true)
    2 => (["{close},", "99,"], ["conflict", "conflict"], false)
    3 => (["{close},", "cancel,2024-02-01"], ["superseded", "cancellation"], false)
    else => (["{close},"], [], true)
  }

  @price_rows.append(rows.map(row => "{key},{row}"))
  @reasons.append(reasons)
  if not stands { return }
  match @holders[day][slot] {
    some(company) => @companies[company].prices.push(Price { day, slot, close })
    none => @reasons.push("unlisted")
  }
}

// This differs between two days unless they're in one assignment of the symbol. A relisting starts
// another, even if the company was delisted from the same symbol that morning.
fn Exchange.assignment(self, day: Int, slot: Int) -> (Int?, Int) {
  (@holders[day][slot], @relistings.count(((when, to)) => to == slot and when <= day))
}

pub fn Exchange.symbols(self) -> List<Text> {
  var lines = List<Text>()
  for slot in 0..slots {
    for held in all_days.chunks_by(day => @assignment(day, slot)) {
      company = @holders[held[0]][slot] else continue
      last = if held.has(last_day) { "" } else { date(held[held.size - 1]) }
      lines.push("{market(slot)},{symbol(slot)},{date(held[0])},{last},{@companies[company].name}")
    }
  }

  lines
}

// The columns as far as the factor.
pub fn Exchange.history(self) -> List<Text> {
  @companies.flat_map(company => company.prices.map(price => {
    common = price.top.gcd(price.bottom)
    "{company.name},{date(price.day)},{market(price.slot)},{symbol(price.slot)},{price.close},"
      + "{price.top / common},{price.bottom / common}"
  }))
}

// The columns before the ratio.
pub fn Exchange.jumps(self) -> List<Text> {
  var lines = List<Text>()
  for company in @companies {
    for at in 1..company.prices.size {
      (one, next) = (company.prices[at - 1], company.prices[at])
      (before, after) = (one.close * one.top * next.bottom, next.close * next.top * one.bottom)
      if 10 * max(before, after) <= 14 * min(before, after) { continue }
      ends = [one, next].map(price => "{date(price.day)},{symbol(price.slot)},{price.close}")
      lines.push("{company.name},{ends.join(",")}")
    }
  }

  lines
}

fn Exchange.has_price(self, day: Int, slot: Int) -> Bool {
  @companies.any(company => company.prices.any(price => price.day == day and price.slot == slot))
}

pub fn Exchange.gaps(self) -> List<Text> {
  var lines = List<Text>()
  for name in markets {
    its_slots = all_slots.filter(slot => market(slot) == name)
    open = all_days.filter(day => its_slots.any(slot => @has_price(day, slot)))
    if open.is_empty() { continue }

    is_listed =
      List.filled_by(last_day + 1, day => its_slots.any(slot => @holders[day][slot] is not none))
    for stretch in all_days.chunks_by(day => is_listed[day] and not open.has(day)) {
      missed = stretch.filter(day => {
        is_listed[day]
          and not open.has(day)
          and open[0] < day < open[open.size - 1]
          and day % 7 is 1..=5
          and not @holidays.has((name, day))
      })

      lines.append(gap_line("{name},,", missed))
    }

    for slot in its_slots {
      for stretch in all_days.chunks_by(day => (@assignment(day, slot), @has_price(day, slot))) {
        company = @holders[stretch[0]][slot] else continue
        if @has_price(stretch[0], slot) { continue }
        missed = stretch.filter(day => open.has(day) and not @holidays.has((name, day)))
        lines.append(gap_line("{name},{symbol(slot)},{@companies[company].name}", missed))
      }
    }
  }

  lines
}

fn gap_line(who: Str, missed: [Int]) -> List<Text> {
  if missed.is_empty() { return [] }
  ["{who},{date(missed[0])},{date(missed[missed.size - 1])},{missed.size}"]
}
