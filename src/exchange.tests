// A made-up exchange that knows its own true history, and calls none of the program's code. It
// files notices and prices as it goes, with mistakes that it later corrects, and says what the
// results should be.
import random
import ./samples { notice_header, price_header }

const markets: List<Text> = ["X", "Y"]
const letters: List<Text> = ["A.Z", "a-z", "c D"]  // The first two are alike.
const last_day = 16  // Days are those of January 2024, which starts on a Monday.

// The days on which most corrections of prices are issued.
const early = "2024-02-01"
const late = "2024-03-01"

// A slot is a market and a symbol.
const slots = 6
const all_slots: List<Int> = List.filled_by(slots, slot => slot)
const all_days: List<Int> = List.filled_by(last_day, at => at + 1)

fn market(slot: Int) -> Text { markets[slot / letters.size] }
fn symbol(slot: Int) -> Text { letters[slot % letters.size] }
fn twin(slot: Int) -> Int? { [some(slot + 1), some(slot - 1), none][slot % letters.size] }
fn date(day: Int) -> Text { "2024-01-{day.zero_pad(2)}" }

// Writes top / bottom to that many places, with a half rounded up.
fn rounded(top: i128, bottom: i128, places: Size) -> Text {
  scale = 10.pow(places)
  units = Int((2 * top * scale + bottom) / (2 * bottom))
  if places == 0 { "{units}" } else { "{units / scale}.{(units % scale).zero_pad(places)}" }
}

// The close is in thousandths. It has to be multiplied by top / bottom for the splits so far.
type Price { day: Int, slot: Int, close: i128, top: Int = 1, bottom: Int = 1 }

// `slot` is the latest that it had, and `left` is the first day on which it had none.
type Company {
  name: Text,
  listed: Int,
  slot: Int,
  left: Int? = none,
  merger: Merger? = none,
  prices: List<Price> = [],
}

type Merger { buyer: Int, ratio: Text }

// What a row was filed as. All but `true_price` are reasons for setting it aside. A row with the
// true price may still turn out to be a duplicate, or unlisted.
type Role =
  | true_price
  | superseded
  | conflict
  | cancellation
  | bad_price
  | in_doubt
  | unlisted
  | ambiguous
  | bad_issued
  | bad_csv
  | bad_date
  | no_symbol

const flaws: List<Role> = [:bad_issued, :bad_csv, :bad_date, :no_symbol]

// A row of a price file. `bar` has a cell for each of the bar's columns that its file has.
type Filing {
  day: Int,
  slot: Int,
  spelling: Text,
  true_close: Int,
  close: Text,
  issued: Text,
  role: Role,
  origin: Text = "",
  line: Text = "",
  bar: Map<Text, BarCell> = Map(),
}

// `number` is in thousandths, and is none unless the text is a plain decimal.
type BarCell { text: Text, number: Int? = none }

const bar_columns: List<Text> = ["open", "high", "low", "volume"]

pub type Exchange {
  rng: random.Rng,
  is_loose: Bool,  // whether its prices are meant for --loose-symbols
  companies: List<Company> = [],
  holders: List<List<Int?>> = [List.filled(slots, none)],  // by day and then slot
  relistings: List<(Int, Int)> = [],                       // the day and the slot
  holidays: Set<(Text, Int)> = Set(),
  doubted: Set<(Int, Int)> = Set(),  // the day and the slot of each price that's in doubt
  notice_rows: List<Text> = [],
  filings: List<Filing> = [],
  pub files: List<File> = [],
}

pub data File { option: Text, name: Text, contents: Text }

pub fn Exchange.new(seed: u32, is_loose: Bool = false) -> Exchange {
  var exchange = Exchange { rng: random.new(seed), is_loose }
  filed_days = markets.map(_ => exchange.days_filed())

  // What a spelling stands for depends on later listings too, so those come first.
  for day in 1..=last_day { exchange.change_symbols(day) }
  for day in 1..=last_day {
    for company in 0..exchange.companies.size { exchange.maybe_split(day, company) }
    for slot in 0..slots {
      if not filed_days[slot / letters.size].has(day) { continue }
      if slot % letters.size == 0 { exchange.file_ambiguous(day, slot) }
      exchange.trade(day, slot)
    }
  }

  exchange.write_notices()
  exchange.write_prices()
  exchange
}

// A market's prices may be left out, start late or stop early.
fn Exchange.days_filed(edit self) -> List<Int> {
  if @one_in(6) { return [] }
  first = if @one_in(3) { 1 + @rng.below(last_day) } else { 1 }
  last = if @one_in(3) { first + @rng.below(last_day + 1 - first) } else { last_day }
  all_days.filter(day => first <= day <= last)
}

// Returns where each of one to three files begins, and where the last ends. Some may have no rows.
fn Exchange.cuts(edit self, rows: Size) -> List<Int> {
  var cuts: List<Int> = [0, rows]
  for _ in 0..@rng.below(3) { cuts.push(@rng.below(rows + 1)) }
  cuts.sorted()
}

fn Exchange.write_notices(edit self) {
  @rng.shuffle(edit @notice_rows)
  cuts = @cuts(@notice_rows.size)
  for file in 1..cuts.size {
    contents = "{notice_header}\n{@notice_rows[cuts[file - 1]..cuts[file]].join("\n")}"
    @files.push(File { option: "--notices", name: "n{file}", contents })
  }
}

// Each file has its own columns, in its own order, and its own line ending. Some lines are empty.
fn Exchange.write_prices(edit self) {
  @rng.shuffle(edit @filings)
  cuts = @cuts(@filings.size)
  for file in 1..cuts.size {
    extra = bar_columns.filter(_ => not @one_in(4))
    names = price_header.split(',').map(name => copy name) + extra
    var order = List.filled_by(names.size, column => column)
    @rng.shuffle(edit order)
    var lines: List<Text> = [order.map(column => names[column]).join(",")]
    for at in cuts[file - 1]..cuts[file] {
      if @one_in(10) { lines.push("") }
      bar = extra.map(column => @bar_cell(column, @filings[at].true_close))
      padding = if @one_in(8) { " " } else { "" }
      edit row = @filings[at]
      var cells: List<Text> = [
        date(row.day),
        market(row.slot),
        "{padding}{row.spelling}{padding}",
        row.close,
        row.issued,
      ]
      for column, cell in bar {
        cells.push(cell.text)
        row.bar[extra[column]] = cell
      }

      if row.role is :bad_date { cells[0].add("T16:00") }
      if row.role is :no_symbol { cells[1 + @rng.below(2)] = "" }
      row.line = order.map(column => cells[column]).join(",")
      if row.role is :bad_csv { row.line.add(",extra") }
      lines.push(row.line)
      row.origin = "p{file},{lines.size}"
    }

    contents = lines.join(if @one_in(2) { "\n" } else { "\r\n" })
    @files.push(File { option: "--prices", name: "p{file}", contents })
  }
}

// Most cells have the day's true value. Others are blank, bad, zero, or at the edge of the range.
fn Exchange.bar_cell(edit self, column: Str, close: Int) -> BarCell {
  if @one_in(6) {
    return BarCell { text: ["", " ", "N/A", "-1", ".", "1e3"][@rng.below(6)] }
  }

  truth = match column {
    "open" => close + 250
    "high" => close + 500
    "low" => close - 500
    else => 100 * close
  }

  number = if @one_in(4) {
    [0, close - 1, close, close + 1, truth + 1][@rng.below(5)]
  } else {
    truth
  }

  BarCell { text: if @one_in(6) { " {@spell(number)} " } else { @spell(number) }, number }
}

// Writes a number of thousandths in any of the ways that mean the same.
fn Exchange.spell(edit self, thousandths: Int) -> Text {
  var text = "{thousandths / 1000}.{(thousandths % 1000).zero_pad(3)}0"
  while text.contains(".") and (text.ends_with("0") or text.ends_with(".")) and not @one_in(5) {
    _ = text.pop()
  }

  if @one_in(5) { "0{text}" } else { text }
}

fn Exchange.one_in(edit self, n: Int) -> Bool { @rng.below(n) == 0 }

fn Exchange.market_or_blank(edit self, slot: Int) -> Text {
  if @one_in(2) { market(slot) } else { "" }
}

// Returns the notice's id.
fn Exchange.announce(edit self, day: Int, slot: Int, terms: Str) -> Text {
  id = "N{@rng.below(100)}-{@notice_rows.size}"
  is_corrected = @one_in(4)
  if is_corrected {
    @notice_rows.push("{id},{date(1)},{@market_or_blank(slot)},list,,A,,,")
  }

  issued = if is_corrected { "2024-03-01" } else { "" }
  @notice_rows.push("{id},{date(day)},{market(slot)},{terms},{issued}")
  if @one_in(6) {
    @notice_rows.push("{id}x,{date(day)},{market(slot)},delist,{symbol(slot)},,,,")
    @notice_rows.push("{id}x,,{@market_or_blank(slot)},cancel,,,,,2024-03-01")
  }

  id
}

fn Exchange.change_symbols(edit self, day: Int) {
  yesterday = copy @holders[day - 1]
  var today = copy yesterday, renaming = List<Int>(), leaving = List<Int>()
  for slot in 0..slots {
    if today[slot] is none or @one_in(2) { continue }
    today[slot] = none
    if @one_in(3) { leaving.push(slot) } else { renaming.push(slot) }
  }

  for slot in renaming {
    free = all_slots.filter(to => market(to) == market(slot) and today[to] is none)
    to = free[@rng.below(free.size)]
    today[to] = yesterday[slot]
    if to != slot {
      _ = @announce(day, slot, "rename,{symbol(slot)},{symbol(to)},,")
    }
  }

  for slot in leaving {
    buyer = all_slots.first_where(to => market(to) == market(slot) and today[to] is not none)
    company = yesterday[slot] else panic("only a holder leaves")
    @companies[company].left = day
    if buyer is some(to) and today[to] is some(successor) and @one_in(2) {
      (written, ratio) = [("", ""), ("2:3", "2:3"), ("1.5:0.25", "6:1")][@rng.below(3)]
      @companies[company].merger = Merger { buyer: successor, ratio }
      _ = @announce(day, slot, "merge,{symbol(slot)},{symbol(to)},,{written}")
    } else {
      _ = @announce(day, slot, "delist,{symbol(slot)},,,")
    }
  }

  for slot in 0..slots {
    if today[slot] is not none or @one_in(2) { continue }
    company = @rng.below(@companies.size + 1)
    if company == @companies.size or @companies[company].merger is not none or today.has(company) {
      today[slot] = @companies.size
      name = @announce(day, slot, "list,,{symbol(slot)},,")
      @companies.push(Company { name, listed: day, slot })
    } else {
      today[slot] = company
      @relistings.push((day, slot))
      _ = @announce(day, slot, "relist,,{symbol(slot)},{@companies[company].name},")
    }
  }

  for slot, holder in today {
    company = holder else continue
    @companies[company].slot = slot
    @companies[company].left = none
  }

  @holders.push(today)
  for slot in 0..slots by letters.size {
    if not @one_in(5) { continue }
    @holidays.add((market(slot), day))
    _ = @announce(day, slot, "holiday,,,,")
  }
}

// A split names its company by yesterday's symbol, by today's or by both.
fn Exchange.maybe_split(edit self, day: Int, company: Int) {
  if not @one_in(6) { return }
  (before, after) = (@holders[day - 1].find(company), @holders[day].find(company))
  var namings = List<(Int, Text)>()
  if before is some(from) { namings.push((from, "{symbol(from)},")) }
  if after is some(to) { namings.push((to, ",{symbol(to)}")) }
  if before is some(from) and after is some(to) and market(from) == market(to) {
    namings.push((to, "{symbol(from)},{symbol(to)}"))
  }

  if namings.is_empty() { return }
  (slot, symbols) = namings[@rng.below(namings.size)]
  (new, was) = (1 + @rng.below(3), 1 + @rng.below(3))
  unit = [1000, 350, 5][@rng.below(3)]
  _ = @announce(day, slot, "split,{symbols},,{@spell(new * unit)}:{@spell(was * unit)}")
  for edit price in @companies[company].prices {
    price.top *= was
    price.bottom *= new
  }
}

fn Exchange.twin_is_listed(self, day: Int, slot: Int) -> Bool {
  twin(slot) is some(other) and @holders[day][other] is not none
}

// Says that the symbol is ever a company's that has neither it nor its twin on that day.
fn Exchange.is_reserved(self, day: Int, slot: Int) -> Bool {
  @holders.filter_map(held => held[slot]).any(owner => {
    @holders[day].find(owner) is not some(now) or (now != slot and now != twin(slot))
  })
}

// A vendor may spell a symbol its own way while it's listed, unless that could mean another
// company.
fn Exchange.spelling(edit self, day: Int, slot: Int) -> Text {
  right = symbol(slot)
  if not @is_loose or @holders[day][slot] is none or @twin_is_listed(day, slot) { return right }
  (first, last) = (@in_any_case(right[..1]), @in_any_case(right[2..]))
  own = "{first}{[".", "-", "/", " "][@rng.below(4)]}{last}"
  is_taken = twin(slot) is some(other) and own == symbol(other) and @is_reserved(day, other)
  if is_taken { right } else { own }
}

fn Exchange.in_any_case(edit self, letter: Str) -> Text {
  if @one_in(2) { letter.upper_ascii() } else { letter.lower_ascii() }
}

// Files a correction that's spelled nearly like the symbol, but mustn't count for it.
fn Exchange.file_stray(edit self, day: Int, slot: Int, close: Int) {
  is_alike_listed = @holders[day][slot] is not none or @twin_is_listed(day, slot)
  mark = if @is_loose and is_alike_listed { ["", "_", "--"][@rng.below(3)] } else { "/" }
  spelling = "{symbol(slot)[..1]}{mark}{symbol(slot)[2..]}"
  (issued, role) = [("2024-04-01", Role.unlisted), ("soon", Role.bad_issued)][@rng.below(2)]
  @filings.push(Filing { day, slot, spelling, true_close: close, close: "98", issued, role })
}

// While both twins are listed, files rows that are spelled as neither.
fn Exchange.file_ambiguous(edit self, day: Int, slot: Int) {
  if not @is_loose or @holders[day][slot] is none or not @twin_is_listed(day, slot) { return }
  while @one_in(3) {
    spelling = ["A/Z", "a.z"][@rng.below(2)]
    close = ["98", "cancel", ""][@rng.below(3)]
    issued = ["", "", "2024-01-20", "2024-04-01", "soon"][@rng.below(5)]
    role: Role = if issued == "soon" { :bad_issued } else { :ambiguous }
    @filings.push(Filing { day, slot, spelling, true_close: 98_000, close, issued, role })
    if issued != "" { @doubted.extend([(day, slot), (day, slot + 1)]) }
  }
}

// Files a slot's rows for one day, and records its price if they settle on one.
fn Exchange.trade(edit self, day: Int, slot: Int) {
  if @one_in(3) or @counts_for_twin(day, slot) { return }

  close = @draw_close()
  versions = @draw_versions(close)
  if @one_in(6) { @file_stray(day, slot, close.number) }
  while @one_in(5) { @file_unreadable(day, slot, close) }

  is_in_doubt = @doubted.has((day, slot))
  for (written, issued, role) in versions {
    @file(day, slot, close, written, issued, if is_in_doubt { :in_doubt } else { role })
  }

  has_price = not is_in_doubt and versions.any(((_, _, role)) => role is :true_price)
  if has_price and @holders[day][slot] is some(company) {
    @companies[company].prices.push(Price { day, slot, close: close.number })
  }
}

// Says that rows with this slot's spelling would be the twin's, which files its own.
fn Exchange.counts_for_twin(self, day: Int, slot: Int) -> Bool {
  is_only_twin_listed = @holders[day][slot] is none and @twin_is_listed(day, slot)
  @is_loose and is_only_twin_listed and not @is_reserved(day, slot)
}

// A true close in thousandths, two ways of writing it, and a close that's just off.
type Close { number: Int, right: Text, again: Text, wrong: Text }

fn Exchange.draw_close(edit self) -> Close {
  number = 1000 * (10 + @rng.below(6)) + if @one_in(2) { 0 } else { @rng.below(1000) }
  right = if @one_in(4) { " {@spell(number)} " } else { @spell(number) }
  Close { number, right, again: @spell(number), wrong: @spell(number + 1) }
}

// Returns the close, the day of issue and the role of each readable row for one price.
fn Exchange.draw_versions(edit self, close: Close) -> List<(Text, Text, Role)> {
  (right, again, wrong) = (close.right, close.again, close.wrong)
  missing = ["", " ", "N/A", "0", "-0.00", "canceled"][@rng.below(6)]
  garbled = ["-5", "1e3", " CANCEL", "Cancel"][@rng.below(4)]
  match @rng.below(28) {
    0 => [(right, "", :true_price), (again, "", :true_price)]
    1 => [("99", "", :superseded), (wrong, early, :superseded), (right, late, :true_price)]
    2 => [(right, "", :conflict), (wrong, "", :conflict)]
    3 => [(right, "", :superseded), ("cancel", early, :cancellation)]
    4 => [(right, "", :superseded), (right, late, :true_price), (again, late, :true_price)]
    5 => [(right, "", :superseded), (right, late, :conflict), ("cancel", late, :conflict)]
    6 => [("cancel", early, :superseded), (right, late, :true_price)]
    7 => [(right, "", :superseded), ("0.00", early, :bad_price)]
    8 => [(right, "", :superseded), ("cancel", early, :superseded), (right, late, :true_price)]
    9 => [(right, "", :superseded), ("cancel", "", :superseded), (right, late, :true_price)]
    10 => [("cancel", "", :superseded), ("n/a", early, :superseded), (right, late, :true_price)]
    11 => [(right, early, :superseded), (" cancel", early, :superseded), (right, late, :true_price)]
    12 => [(right, "", :superseded), (wrong, "", :superseded), (right, early, :true_price)]
    13 => [(right, "", :true_price), (again, "", :true_price), (right, "", :true_price)]
    14 => [(right, "", :true_price), (missing, "", :bad_price)]
    15 => [
      (right, "", :true_price),
      (again, "", :true_price),
      (missing, "", :bad_price),
      (missing, "", :bad_price),
    ]
    16 => [(missing, "", :superseded), (right, late, :true_price), (missing, late, :bad_price)]
    17 => [(right, "", :conflict), (wrong, "", :conflict), (missing, "", :bad_price)]
    18 => [(right, "", :conflict), (garbled, "", :conflict), (missing, "", :bad_price)]
    19 => [(right, "", :superseded), ("cancel", late, :conflict), (missing, late, :conflict)]
    20 => [(right, "", :superseded), (missing, "", :superseded), (missing, late, :bad_price)]
    21 => [(missing, "", :conflict), ("none", "", :conflict)]
    else => [(right, "", :true_price)]
  }
}

// Files a correction that can't be read.
fn Exchange.file_unreadable(edit self, day: Int, slot: Int, close: Close) {
  flaw = flaws[@rng.below(flaws.size)]
  is_dated = flaw is not :bad_issued and @one_in(2)
  issued = if is_dated { late } else { ["2024-02-01T10:00", "2024-02-30"][@rng.below(2)] }
  written = [close.right[..], close.wrong[..], "cancel", ""][@rng.below(4)]
  @file(day, slot, close, written, issued, flaw)
  if flaw is :bad_issued { @doubted.add((day, slot)) }
}

fn Exchange.file(edit self, day: Int, slot: Int, close: Close, text: Str, issued: Str, role: Role) {
  spelling = @spelling(day, slot)
  @filings.push(Filing { day, slot, spelling, true_close: close.number, close: text, issued, role })
}

// Of the rows that have a day's true price, the first to be read is the one that counts.
fn Exchange.first_filing(self, day: Int, slot: Int) -> read Filing {
  @filings.first_where(row => row.day == day and row.slot == slot and row.role is :true_price)
    else panic("a true price was filed")
}

fn Exchange.companies_in_order(self) -> List<Company> {
  @companies.sorted_by(company => (company.listed, company.name[..]))
}

// This differs between two days unless they're in one assignment of the symbol. A relisting starts
// another, even if the company was delisted from the same symbol that morning.
fn Exchange.assignment(self, day: Int, slot: Int) -> (Int?, Int) {
  (@holders[day][slot], @relistings.count(((when, to)) => to == slot and when <= day))
}

pub fn Exchange.symbols(self) -> List<Text> {
  var lines = List<Text>()
  for slot in 0..slots {
    for held in all_days.chunks_by(day => @assignment(day, slot)) {
      company = @holders[held[0]][slot] else continue
      last = if held.has(last_day) { "" } else { date(held[held.size - 1]) }
      lines.push("{market(slot)},{symbol(slot)},{date(held[0])},{last},{@companies[company].name}")
    }
  }

  lines
}

pub fn Exchange.instruments(self) -> List<Text> {
  @companies_in_order().map(company => {
    ending = match (company.left, company.merger) {
      (none, _) => ",trading,,"
      (some(left), none) => "{date(left - 1)},delisted,,"
      (some(left), some(merger)) =>
        "{date(left - 1)},merged,{@companies[merger.buyer].name},{merger.ratio}"
    }

    "{company.name},{market(company.slot)},{symbol(company.slot)},{date(company.listed)},{ending}"
  })
}

pub fn Exchange.history(self, places: Size, with_bars: Bool) -> List<Text> {
  @companies_in_order().flat_map(company => company.prices.map(price => {
    row = @first_filing(price.day, price.slot)
    common = price.top.gcd(price.bottom)
    adjusted = rounded(price.close * price.top, 1000 * price.bottom, places)
    "{company.name},{date(price.day)},{market(price.slot)},{symbol(price.slot)},{row.close},"
      + "{price.top / common},{price.bottom / common},{adjusted},{row.origin}"
      + if with_bars { @history_bar(price, places) } else { "" }
  }))
}

// `used` has the columns that have a value, and `problems` the end of each row of bar_problems.csv.
type Bar { used: Map<Text, (Text, Int)>, problems: List<Text> }

// Returns the latest rows for the price that have the column and that no `cancel` has withdrawn.
// Issue dates sort as text does, and an empty one comes first.
fn Exchange.deciding(self, price: Price, column: Str) -> List<Filing> {
  readable = @filings.filter(row => {
    row.day == price.day
      and row.slot == price.slot
      and not flaws.has(row.role)
      and row.role is not :unlisted | :ambiguous
  })

  cancels = readable.filter(row => row.close.trim() == "cancel")
  kept = readable.filter(row => {
    row.bar.has(column) and cancels.all(cancel => row.issued > cancel.issued)
  })

  kept.filter(row => kept.all(other => other.issued <= row.issued))
}

fn Filing.cell(self, column: Str) -> BarCell { @bar.get(column) else BarCell { text: "" } }

fn Filing.value(self, column: Str) -> Int? {
  number = try @cell(column).number
  if number == 0 and column != "volume" { none } else { number }
}

fn Exchange.bar(self, price: Price) -> Bar {
  var chosen = Map<Text, Filing>()
  for column in bar_columns {
    valued = @deciding(price, column).filter(row => row.value(column) is not none)
    if valued.first() is some(first)
        and valued.all(row => row.value(column) == first.value(column)) {
      chosen[column] = first
    }
  }

  prices = ["open", "high", "low"].filter_map(column => chosen.get(column)?.value(column))
    + [Int(price.close)]
  is_out_of_range = (chosen.get("high") is some(top) and top.value("high") != prices.max())
    or (chosen.get("low") is some(bottom) and bottom.value("low") != prices.min())

  var bar = Bar { used: Map(), problems: [] }
  for column in bar_columns {
    for row in @deciding(price, column) {
      cell = row.cell(column)
      if cell.number is none and not cell.text.is_blank() {
        bar.problems.push("{column},bad_value,{cell.text},{row.origin}")
      }

      number = row.value(column) else continue
      if not chosen.has(column) {
        bar.problems.push("{column},disputed,{cell.text},{row.origin}")
      } else if chosen.get(column)?.origin != row.origin {
        continue
      } else if is_out_of_range and column != "volume" {
        bar.problems.push("{column},out_of_range,{cell.text},{row.origin}")
      } else {
        bar.used[column] = (cell.text, number)
      }
    }
  }

  bar
}

fn Exchange.history_bar(self, price: Price, places: Size) -> Text {
  used = @bar(price).used
  var raw = "", adjusted = ""
  for column in bar_columns {
    raw.add(",")
    adjusted.add(",")
    (text, number) = used.get(column) else continue
    (top, bottom) = if column == "volume" {
      (price.bottom, price.top)
    } else {
      (price.top, price.bottom)
    }

    raw.add(text)
    adjusted.add(rounded(number * top, 1000 * bottom, places))
  }

  raw + adjusted
}

pub fn Exchange.bar_problems(self) -> List<Text> {
  @companies_in_order().flat_map(company => company.prices.flat_map(price => {
    @bar(price).problems.map(problem => "{company.name},{date(price.day)},{problem}")
  }))
}

pub fn Exchange.whole_bars(self) -> Int {
  @companies.sum(company => company.prices.count(price => @bar(price).used.size == 4))
}

pub fn Exchange.set_aside(self, with_bars: Bool) -> List<Text> {
  var lines = List<Text>()
  for row in @filings {
    if flaws.has(row.role) {
      lines.push("{row.origin},{row.role},,,,,\"{row.line}\"{if with_bars { ",,,," } else { "" }}")
      continue
    }

    reason: Str = if row.role is not :true_price {
      row.role.name
    } else if @first_filing(row.day, row.slot).origin != row.origin {
      "duplicate"
    } else if @holders[row.day][row.slot] is none {
      "unlisted"
    } else {
      continue
    }

    own_bar = bar_columns.map(column => ",{row.cell(column).text}").join("")
    lines.push(
      "{row.origin},{reason},{date(row.day)},{market(row.slot)},{row.spelling},{row.close},"
        + if with_bars { own_bar } else { "" }
    )
  }

  lines
}

pub fn Exchange.jumps(self) -> List<Text> {
  var lines = List<Text>()
  for company in @companies_in_order() {
    for at in 1..company.prices.size {
      (one, next) = (company.prices[at - 1], company.prices[at])
      (before, after) = (one.close * one.top * next.bottom, next.close * next.top * one.bottom)
      if 10 * max(before, after) <= 14 * min(before, after) { continue }
      ends = [one, next].map(price => {
        "{date(price.day)},{symbol(price.slot)},{@first_filing(price.day, price.slot).close}"
      })

      lines.push("{company.name},{ends.join(",")},{rounded(after, before, 6)}")
    }
  }

  lines
}

fn Exchange.has_price(self, day: Int, slot: Int) -> Bool {
  @companies.any(company => company.prices.any(price => price.day == day and price.slot == slot))
}

pub fn Exchange.gaps(self) -> List<Text> {
  var lines = List<Text>()
  priced_anywhere = all_days.filter(day => all_slots.any(slot => @has_price(day, slot)))
  for name in markets {
    its_slots = all_slots.filter(slot => market(slot) == name)
    open = all_days.filter(day => its_slots.any(slot => @has_price(day, slot)))
    is_listed =
      List.filled_by(last_day + 1, day => its_slots.any(slot => @holders[day][slot] is not none))
    for stretch in all_days.chunks_by(day => is_listed[day] and not open.has(day)) {
      missed = stretch.filter(day => {
        is_listed[day]
          and not open.has(day)
          and priced_anywhere.any(other => other <= day)
          and priced_anywhere.any(other => other >= day)
          and day % 7 is 1..=5
          and not @holidays.has((name, day))
      })

      lines.append(gap_line("{name},,", missed))
    }

    for slot in its_slots {
      for stretch in all_days.chunks_by(day => (@assignment(day, slot), @has_price(day, slot))) {
        company = @holders[stretch[0]][slot] else continue
        if @has_price(stretch[0], slot) { continue }
        missed = stretch.filter(day => open.has(day) and not @holidays.has((name, day)))
        lines.append(gap_line("{name},{symbol(slot)},{@companies[company].name}", missed))
      }
    }
  }

  lines
}

fn gap_line(who: Str, missed: [Int]) -> List<Text> {
  if missed.is_empty() { return [] }
  ["{who},{date(missed[0])},{date(missed[missed.size - 1])},{missed.size}"]
}
