// Reads the exchange's notices. register.stet works out what they mean together.
import csv
import ./corrections { Version }
import ./days { Day }
import ./fractions { Fraction }
import ./input { Header, Mistake, Refused, Source, refused }
import ./symbols { Ticker }

// `was` is a ticker as of the day before the notice takes effect, and `now` is one as of that day.
// That keeps a notice's meaning clear when symbols change hands on the same day. A ratio is the
// number of new shares for each old one.
pub type Event =
  | list(now: Ticker)
  | delist(was: Ticker)
  | rename(was: Ticker, now: Ticker)
  | relist(now: Ticker, instrument: Text)
  | merge(was: Ticker, now: Ticker, ratio: Fraction?)   // `now` is the successor's.
  | split(was: Ticker?, now: Ticker?, ratio: Fraction)  // It has one ticker or both.
  | holiday(market: Text)

// `day` is the first day on which the event is in effect.
pub data Notice { id: Text, day: Day, event: Event, source: Source }

pub spec fn have_distinct_ids(all: [Notice]) -> Bool { all.all_distinct(notice => notice.id) }

// A row of a notices file, before its cells are checked.
pub type Draft { id: Text, issued: Text, terms: Terms, source: Source }

type Terms {
  date: Text,
  market: Text,
  kind: Text,
  old_symbol: Text,
  new_symbol: Text,
  instrument: Text,
  ratio: Text,
}

const required_columns: List<Text> = ["id", "date", "market", "kind"]
const optional_columns: List<Text> = ["old_symbol", "new_symbol", "instrument", "ratio", "issued"]

pub fn read_drafts(name: Str, contents: [u8]) -> List<Draft> {
  file = Frozen.of(copy name)
  text = contents.utf8() else {
    damaged = contents.split('\n').list().find_where(line => line.utf8() is none)
      else panic("a line break is never part of another character")
    fail refused(Source { file, line: damaged + 1 }, "the file isn't UTF-8")
  }

  read_rows(file, text) catch csv.ParseError(e) {
    fail refused(Source { file, line: e.line }, "{e.kind.message()}")
  }
}

fn read_rows(file: Frozen<Text>, text: Str) -> List<Draft> {
  // A named_reader would refuse a repeated name even if that column isn't used.
  var reader = csv.reader(text, ','), drafts = List<Draft>()
  names: List<Text> = if reader.next() { reader.row } else { [] }
  top = Source { file, line: reader.line }
  refuse_hidden_notice(names, top)
  header = Header.read(names, required_columns, optional_columns, top)
  while reader.next() {
    source = Source { file, line: reader.line }
    if reader.row.size != header.names.size {
      fail csv.ParseError { line: reader.line, kind: :wrong_cell_count }
    }

    refuse_hidden_notice(reader.row, source)
    drafts.push(Draft.of(header, reader.row, source))
  }

  drafts
}

const separators = ascii_set(",\n")

// Two stray quotes are valid CSV, and make one cell of the rows between them. Unlike a remark of
// several lines, that cell has a whole row's worth of cells in it, and one of those is a kind.
fn refuse_hidden_notice(row: [Text], source: Source) {
  for cell in row {
    if not cell.has('\n') { continue }
    pieces = cell.split_in(separators).map(piece => piece.trim())
    has_kind = pieces.any(piece => Kind.from_name(piece) is not none or piece == corrections.cancel)
    if has_kind and pieces.size > row.size {
      fail refused(source, "a quote on this row runs on over another notice")
    }
  }
}

fn Draft.of(header: Header, row: [Text], source: Source) -> Draft {
  terms = Terms {
    date: header.cell(row, "date").trim(),
    market: header.cell(row, "market").trim(),
    kind: header.cell(row, "kind").trim(),
    old_symbol: header.cell(row, "old_symbol").trim(),
    new_symbol: header.cell(row, "new_symbol").trim(),
    instrument: header.cell(row, "instrument").trim(),
    ratio: header.cell(row, "ratio").trim(),
  }

  issued = header.cell(row, "issued").trim()
  Draft { id: header.cell(row, "id").trim(), issued, terms, source }
}

spec fn Draft.day_of_issue(self) -> Day? {
  if @issued == "" { none } else { days.parse(@issued) }
}

// No version of the same notice was issued later.
spec fn Draft.is_latest(self, drafts: [Draft]) -> Bool {
  every other in drafts {
    other.id != @id or not corrections.is_later(other.day_of_issue(), @day_of_issue())
  }
}

// A row that names no market could be any market's.
spec fn Draft.could_share_market(self, other: Draft) -> Bool {
  @terms.market == "" or other.terms.market == "" or @terms.market == other.terms.market
}

spec fn have_one_market_per_id(drafts: [Draft]) -> Bool {
  every draft in drafts {
    every other in drafts { other.id != draft.id or draft.could_share_market(other) }
  }
}

spec fn Draft.clashes_with(self, other: Draft) -> Bool {
  @id == other.id and @issued == "" and other.issued == "" and @terms != other.terms
}

spec fn have_one_original_per_id(drafts: [Draft]) -> Bool {
  every draft in drafts {
    every other in drafts { not draft.clashes_with(other) }
  }
}

// Any later row with the same id is another market's.
spec fn Draft.is_latest_on_its_market(self, drafts: [Draft]) -> Bool {
  every other in drafts {
    other.id != @id
      or not @could_share_market(other)
      or not corrections.is_later(other.day_of_issue(), @day_of_issue())
  }
}

spec fn Draft.is_read_as(self, notice: Notice) -> Bool {
  notice.id == @id and days.parse(@terms.date) == notice.day and @terms.describe(notice.event)
}

// Applies the corrections, and returns the notices that stand, or fails with one mistake for each
// id that has any.
pub fn check_all(drafts: [Draft]) -> List<Notice> {
  claim if succeeds { have_distinct_ids(result) }
  claim if succeeds { have_one_market_per_id(drafts) }

  // No correction hides a clash between original notices.
  claim if succeeds { have_one_original_per_id(drafts) }

  // Each notice is a latest version, so one that was replaced or canceled has no effect.
  claim if succeeds {
    every notice in result {
      any draft in drafts { draft.is_latest(drafts) and draft.is_read_as(notice) }
    }
  }

  // Every latest version is there, unless it's a cancellation. Only its own market's rows count as
  // later, so a notice is never replaced or withdrawn by another market's.
  claim if succeeds {
    every draft in drafts {
      if draft.is_latest_on_its_market(drafts) and draft.terms.kind != "cancel" {
        any notice in result { draft.is_read_as(notice) }
      }
    }
  }

  var notices = List<Notice>(), mistakes = List<Mistake>()
  by_id = drafts.group_by(draft => draft.id)
  for id, same_id in by_id {
    invariant have_distinct_ids(notices) and every notice in notices { not _rest.has(notice.id) }
    invariant every notice in notices {
      any draft in drafts { draft.is_latest(drafts) and draft.is_read_as(notice) }
    }

    invariant every draft in drafts {
      if mistakes.is_empty()
          and not _rest.has(draft.id)
          and draft.is_latest(drafts)
          and draft.terms.kind != "cancel" {
        any notice in notices { draft.is_read_as(notice) }
      }
    }

    invariant every draft in drafts {
      if mistakes.is_empty() and not _rest.has(draft.id) {
        every other in drafts {
          (other.id != draft.id or draft.could_share_market(other))
            and not draft.clashes_with(other)
        }
      }
    }

    prove every draft in same_id { draft.id == id and drafts.has(draft) }
    prove every draft in drafts { draft.id != id or same_id.has(draft) }
    prove every draft in same_id { draft.is_latest(same_id) == draft.is_latest(drafts) }
    notice = settle(same_id) catch Mistake(mistake) {
      mistakes.push(mistake)
      continue
    }

    if notice is some(standing) { notices.push(standing) }
  }

  if not mistakes.is_empty() { fail Refused { mistakes } }
  notices
}

// Returns the latest version of one notice, or none if that cancels it. Only that version's terms
// have to make sense, so a correction can mend a notice that couldn't be read.
fn settle(same_id: [Draft]) -> Notice? {
  proved require every draft in same_id { draft.id == same_id[0].id }
  claim if succeeds {
    have_one_market_per_id(same_id) and have_one_original_per_id(same_id)
  }

  claim if succeeds {
    any draft in same_id { draft.is_latest(same_id) }
  }

  claim if succeeds {
    every draft in same_id {
      if draft.is_latest(same_id) {
        if result is some(notice) { draft.is_read_as(notice) } else { draft.terms.kind == "cancel" }
      }
    }
  }

  if same_id[0].id.is_empty() { fail same_id[0].mistake("id is empty") }
  refuse_second_market(same_id)
  refuse_second_original(same_id)
  standings = corrections.standings(same_id.map(draft => draft.version()))
  current = standings.find(:current) else {
    first = same_id[standings.find(:conflict) else panic("with none current, some conflict")]
    fail first.mistake("notice {first.id} has differing versions, and none was issued last")
  }

  draft = same_id[current]
  if draft.terms.kind != corrections.cancel { return draft.notice() }

  // With a mistyped id, the notice that was meant would be left standing.
  if same_id.all(other => other.terms.kind == corrections.cancel) {
    fail draft.mistake("there's no notice {draft.id} to cancel")
  }

  none
}

// Two markets' notices that share an id look just like a correction of a mistyped market, so both
// are refused.
fn refuse_second_market(same_id: [Draft]) {
  first = same_id.first_where(draft => not draft.terms.market.is_empty()) else return
  for draft in same_id {
    market = draft.terms.market
    if market.is_empty() or market == first.terms.market { continue }
    both = "{market} here, and {first.terms.market} at {first.source}"
    fail draft.mistake("notice {draft.id} names more than one market: {both}")
  }
}

// Originals that differ may be two notices with a reused id, and a correction of one would erase
// the other.
fn refuse_second_original(same_id: [Draft]) {
  first = same_id.first_where(draft => draft.issued.is_empty()) else return
  other =
    same_id.first_where(draft => draft.issued.is_empty() and draft.terms != first.terms) else return
  both = "here, and at {other.source}"
  fail first.mistake("notice {first.id} has differing versions with no issue date: {both}")
}

fn Draft.mistake(self, message: Str) -> Mistake { Mistake { source: @source, message } }

fn Draft.version(self) -> Version<Terms> {
  claim if succeeds {
    result.issued == @day_of_issue() and result.content == @terms
  }

  if @issued.is_empty() { return Version { issued: none, content: @terms } }
  issued = days.parse(@issued) else fail @mistake("issued must be a real YYYY-MM-DD")
  Version { issued, content: @terms }
}

// What's wrong with a notice's cells. The caller adds where the notice is.
type BadTerms { message: Text }

fn Draft.notice(self) -> Notice {
  day = days.parse(@terms.date) else fail @mistake("date must be a real YYYY-MM-DD")
  event = @terms.event() catch BadTerms { message } { fail @mistake(message) }
  Notice { id: @id, day, event, source: @source }
}

// The columns that each kind of notice may fill in.
table Kind | columns: Str {
  list     | "new_symbol"
  delist   | "old_symbol"
  rename   | "old_symbol new_symbol"
  relist   | "new_symbol instrument"
  merge    | "old_symbol new_symbol ratio"
  split    | "old_symbol new_symbol ratio"
  holiday  | ""
}

spec fn Terms.names(self, ticker: Ticker?, symbol: Str) -> Bool {
  match ticker {
    some(named) => named.market == @market and named.symbol == symbol
    none => symbol == ""
  }
}

spec fn Terms.has_symbols(self, was: Ticker?, now: Ticker?) -> Bool {
  @names(was, @old_symbol) and @names(now, @new_symbol)
}

// The event has the kind, the symbols and exactly the ratio that were written.
spec fn Terms.describe(self, event: Event) -> Bool {
  opaque

  match event {
    :list(now) => @kind == "list" and @names(now, @new_symbol)
    :delist(was) => @kind == "delist" and @names(was, @old_symbol)
    :rename(was, now) => @kind == "rename" and @has_symbols(was, now)
    :relist(now, name) => @kind == "relist" and @names(now, @new_symbol) and name == @instrument
    :merge(was, now, ratio) => @kind == "merge"
      and @has_symbols(was, now)
      and if ratio is some(terms) { terms.is_ratio(@ratio) } else { @ratio == "" }
    :split(was, now, ratio) =>
      @kind == "split" and @has_symbols(was, now) and ratio.is_ratio(@ratio)
    :holiday(market) => @kind == "holiday" and market == @market
  }
}

fn Terms.event(self) -> Event {
  claim if succeeds { @describe(result) }

  kind = Kind.from_name(@kind) else fail BadTerms {
    message: "kind must be one of {Kind.all.map(each => each.name).join(", ")}",
  }

  @refuse_stray_cells(kind)
  match kind {
    :list => :list(@now())
    :delist => :delist(@was())
    :rename if @was() == @now() => fail BadTerms { message: "a rename needs two different symbols" }
    :rename => :rename(@was(), @now())
    :relist => :relist(@now(), needed(@instrument, "instrument"))
    :merge => :merge(@was(), @now(), if @ratio.is_empty() { none } else { @shares_ratio() })
    :split => @split()
    :holiday => :holiday(needed(@market, "market"))
  }
}

fn Terms.split(self) -> Event {
  was: Ticker? = if @old_symbol.is_empty() { none } else { @was() }
  now: Ticker? = if @new_symbol.is_empty() { none } else { @now() }
  if was is none and now is none { fail BadTerms { message: "a split needs a symbol" } }
  :split(was, now, @shares_ratio())
}

// A cell that would be ignored most likely means that the notice has the wrong kind.
fn Terms.refuse_stray_cells(self, kind: Kind) {
  cells: List<(Str, Str)> = [
    ("old_symbol", @old_symbol),
    ("new_symbol", @new_symbol),
    ("instrument", @instrument),
    ("ratio", @ratio),
  ]

  for (column, cell) in cells {
    if not cell.is_empty() and not kind.columns.words().has(column) {
      fail BadTerms { message: "a {kind.name} notice takes no {column}" }
    }
  }
}

fn Terms.was(self) -> Ticker { @ticker(needed(@old_symbol, "old_symbol")) }
fn Terms.now(self) -> Ticker { @ticker(needed(@new_symbol, "new_symbol")) }

fn Terms.ticker(self, symbol: Str) -> Ticker {
  Ticker { market: needed(@market, "market"), symbol }
}

fn Terms.shares_ratio(self) -> Fraction {
  fractions.parse_ratio(@ratio) else fail BadTerms { message: "ratio must be NEW:OLD, as in 3:2" }
}

fn needed(cell: Str, column: Str) -> Text {
  if cell.is_empty() { fail BadTerms { message: "{column} is empty" } }
  cell
}
