# rekey

An exchange files its daily prices under ticker symbols, which companies change, swap and reuse. So
one symbol's prices may belong to several unrelated companies. rekey is a command that sorts those
prices into one continuous history for each *instrument*, which is a security with a permanent identity.

It reads two kinds of CSV file. Price files have each symbol's daily close. Notice files have the
exchange's *notices*, each of which announces one event, such as a listing, a rename, a merger or a
split. From the notices, rekey works out which instrument had each symbol on each day. It then applies
late corrections, adjusts the prices for splits with exact fractions, and lists the gaps and jumps that
no notice explains. Every price row is either assigned to an instrument or set aside with a reason.

The rules that decide where each price goes and how it's adjusted are proved. Reading and writing the
files, and finding gaps and jumps, are only tested. [The last section](#whats-proved-and-whats-tested)
says just where that line falls.

## An example
These files are in the folder example. In notices.csv, ACME and BOLT are listed, and swap symbols on
January 4. The next day ACME splits and BOLT is delisted, and then CORK reuses the symbol `AAA`.

    id,date,market,kind,old_symbol,new_symbol,instrument,ratio
    ACME,2024-01-02,XNYS,list,,AAA,,
    BOLT,2024-01-02,XNYS,list,,BBB,,
    N1,2024-01-04,XNYS,rename,AAA,BBB,,
    N2,2024-01-04,XNYS,rename,BBB,AAA,,
    N3,2024-01-05,XNYS,split,BBB,,,2:1
    N4,2024-01-05,XNYS,delist,AAA,,,
    CORK,2024-01-08,XNYS,list,,AAA,,

late_notices.csv has a correction, which was issued in February. It says that the split was 3 for 1.

    id,date,market,kind,old_symbol,ratio,issued
    N3,2024-01-05,XNYS,split,BBB,3:1,2024-02-01

prices.csv has the closes. Its last row corrects the mistyped close of January 3.

    date,market,symbol,close,issued
    2024-01-02,XNYS,AAA,90.00,
    2024-01-02,XNYS,BBB,12.50,
    2024-01-03,XNYS,AAA,910.0,
    2024-01-04,XNYS,AAA,6.10,
    2024-01-04,XNYS,BBB,92.00,
    2024-01-05,XNYS,AAA,6.10,
    2024-01-05,XNYS,BBB,31.00,
    2024-01-08,XNYS,AAA,200.00,
    2024-01-08,XNYS,BBB,30.50,
    2024-01-03,XNYS,AAA,91.00,2024-02-01

From the top of the project, build the command and run it on those files:

    stet build -o tmp/rekey
    cd example
    ../tmp/rekey --notices notices.csv --notices late_notices.csv --prices prices.csv --out ../tmp/results

It saves [six files](#results) in tmp/results, and prints this summary:

    instruments: 3
    rows assigned: 8
    rows set aside: 2
    gaps: 1
    jumps: 1

The main result is history.csv. ACME's history follows it from `AAA` to `BBB`, and its closes before
the split are divided by 3. CORK's price isn't joined to those of the earlier holders of `AAA`.

    instrument,date,market,symbol,close,factor_num,factor_den,adjusted_close,file,line
    ACME,2024-01-02,XNYS,AAA,90.00,1,3,30.000000,prices.csv,2
    ACME,2024-01-03,XNYS,AAA,91.00,1,3,30.333333,prices.csv,11
    ACME,2024-01-04,XNYS,BBB,92.00,1,3,30.666667,prices.csv,6
    ACME,2024-01-05,XNYS,BBB,31.00,1,1,31.000000,prices.csv,8
    ACME,2024-01-08,XNYS,BBB,30.50,1,1,30.500000,prices.csv,10
    BOLT,2024-01-02,XNYS,BBB,12.50,1,1,12.500000,prices.csv,3
    BOLT,2024-01-04,XNYS,AAA,6.10,1,1,6.100000,prices.csv,5
    CORK,2024-01-08,XNYS,AAA,200.00,1,1,200.000000,prices.csv,9

set_aside.csv has the other two rows. One was corrected, and the other came after BOLT's delisting.

    file,line,reason,date,market,symbol,close,text
    prices.csv,4,superseded,2024-01-03,XNYS,AAA,910.0,
    prices.csv,7,unlisted,2024-01-05,XNYS,AAA,6.10,

The gap is BOLT's missing price on January 3, and the jump is its fall from 12.50 to 6.10.

## Running it
| Option | What it does |
|-|-|
| `--notices FILE` | It names a file of notices. It's required, and can be repeated. |
| `--prices FILE` | It names a file of prices. It's required, and can be repeated. |
| `--out FOLDER` | It names the folder for the results, which has to be new or empty. It's required. |
| `--places N` | It rounds the adjusted values to N decimal places. The default is 6. |
| `--jump-percent N` | It sets how large a move has to be to count as a jump. The default is 40. |
| `--loose-symbols` | It lets a price for `BRK-B` or `brk b` count for `BRK.B`. See [Spellings](#spellings). |
| `--bars` | It carries the open, high, low and volume as well as the close. See [Bars](#bars). |

A bad price row is only set aside. But notices that contradict each other stop the run, since leaving
one out could file one company's prices under another.

| Exit code | What it means |
|-|-|
| 0 | The results were written, even if some rows were set aside. |
| 1 | A header is wrong, or the notices are wrong or contradict each other. |
| 2 | An option is wrong, or a file can't be read. |
| 3 | The results can't be saved. |

## Input
Files are UTF-8 CSV with a header, and rows may come in any order. Dates are YYYY-MM-DD. Markets and
symbols are compared exactly, unless you ask for [loose spellings](#spellings).

### Notices
A notice has the columns `id`, `date`, `market` and `kind`, and those that its kind uses. `date` is
the first day on which the change is in effect. `old_symbol` always means the symbol as of the day
before, and `new_symbol` as of that day. A day's notices take effect together.

| kind | Columns | Meaning |
|-|-|-|
| `list` | `new_symbol` | It starts an instrument. **The notice's `id` is its permanent identity.** One that was trading before your data begins needs this too. |
| `rename` | `old_symbol`, `new_symbol` | It changes an instrument's symbol. Two on one day make a swap. |
| `delist` | `old_symbol` | It frees an instrument's symbol. |
| `relist` | `new_symbol`, `instrument` | It continues a delisted instrument, on any market. |
| `merge` | `old_symbol`, `new_symbol`, and `ratio` if any | It ends an instrument for good, and joins no histories. `new_symbol` is its successor's. |
| `split` | either symbol or both, `ratio` | It divides or combines an instrument's shares. A ratio is new shares to old, such as `2:1`, `1:10` or `1.05:1`. |
| `holiday` | | The market was closed. |

A new company that reuses a symbol needs its own `list` notice. Until then, that symbol's prices are set
aside as `unlisted`.

### Prices
A price file has the columns `date`, `market`, `symbol` and `close`. A price row is one line, so take
any line breaks out of quoted cells first. **A line inside a quoted cell is read as a row,** and if it
looks like a price, it's taken as one.

**Joined price files need the same columns.** A later line is a second header if its cells include at
least three of `date`, `market`, `symbol` and `close`, ignoring case, spaces around names and a leading
byte-order mark. If it has just the first header's names, in order, it's set aside as unreadable.
Otherwise the run stops with "second header". Give each such file its own `--prices`.

**A close is missing** if it has no digit from 1 to 9, such as a blank, `N/A` or `0`, unless it's `cancel`
in any letter case. If a symbol and day's latest rows include a good close, those with a missing close
are `bad_price`, and the rest are settled without them. Their bar cells still count. A missing close
that's issued later still supersedes a good one.

### Corrections
A correction is a row of either kind of file with a date in the column `issued`. It replaces the
whole of the notice with the same `id`, or the price with the same date, market and symbol. The one
that was issued last wins. To withdraw a row, give `cancel` as the `kind` or the `close`. When
corrections arrive, run again with all of the files. [Bars](#bars) are corrected a column at a time.

**An id belongs to one market,** across all of the files. Every row with that id has to name the same
market or leave it empty, even a row that was superseded or is a cancellation. Otherwise the run stops
with "more than one market".
- If your markets number their notices separately, put the market in front of each id, as in `X-7`
  and `Y-7`. Do the same in their corrections and cancellations, and in a relisting's `instrument`.
- If a notice's market was mistyped, a correction can't mend it. Edit that row in its file. Or, if
  no row with that id names another market, cancel it with an empty market and issue it again under a
  new id. For a listing, that id becomes the instrument's identity.

**An id has one original.** If rows with one id and no issue date differ, the run stops with "differing
versions", whatever corrections or cancellations follow. If your market restarts its numbers each year,
put the year in each id, as in `2024-7`. Corrections that were issued together and differ stop the run
too, unless a later one settles them.

## Results
| File | What it has |
|-|-|
| history.csv | It has each instrument's prices. The adjusted price is exactly `close` × `factor_num` / `factor_den`. `adjusted_close` is that rounded to `--places`, with a half going up. |
| symbols.csv | This is the lookup table, which says who had each symbol, from `first_day` through `last_day`. |
| instruments.csv | It has each instrument's latest symbol and its status, and after a merger its successor and the terms. |
| set_aside.csv | It has every price row that isn't in a history, with one of the reasons below. |
| gaps.csv | It has the days on which a listed instrument has no price though its market has. A row with no symbol is for weekdays on which the whole market has none, from the earliest through the latest assigned price on any market. So a market whose prices were left out, start late or stop early shows here. Holidays don't count. |
| jumps.csv | It has the consecutive adjusted closes of which one is more than `--jump-percent` above the other. |

| Reason | The row was set aside because |
|-|-|
| `unlisted` | no instrument had its symbol that day. With `--loose-symbols`, either none had an alike one or its spelling is reserved |
| `ambiguous` | with `--loose-symbols`, it could be for any of several listed symbols. This comes before any other reason for a readable row |
| `in_doubt` | a row for that symbol and day is `bad_issued`, or an ambiguous correction could be for it, so nobody knows which version is last. This comes next. A later correction doesn't lift it, so mend that row's `issued` or its symbol |
| `superseded`, `cancellation` | a later correction replaced it, or it withdraws a price |
| `duplicate`, `conflict` | another row for that symbol and day has the same price, or a different one. In a conflict, neither is used |
| `bad_price` | its close isn't a plain positive decimal |
| `bad_csv`, `bad_date`, `bad_issued`, `no_symbol` | it couldn't be read. The whole line is in `text`. Only a `bad_issued` row affects any other |

## Spellings
Two spellings are alike if they're the same once the spaces around them are dropped, the letters a to
z are made capitals, and each `-`, `/` and space is made a `.`. Nothing else is ignored, so `BRKB` and
`BRK_B` aren't alike to `BRK.B`.

With `--loose-symbols`, a price row whose symbol is alike to one that's listed on its market on its day
counts as a row for that symbol. So it can repeat, conflict with, correct or cancel a row with another
spelling, put it in doubt, or supply a bar's values. A row that's alike to no listed symbol is treated
as it is without the option. Markets and the notices' symbols are still compared exactly.

**A company's own spelling is reserved.** If the notices ever give that exact spelling, on that market,
to an instrument that has no alike symbol there on the row's day, the row counts only for its own
spelling. So after `AGM-A` is delisted, or before it's listed, its rows don't count for another
company's `AGM.A`. A company that's renamed from `BRK.B` to `BRK-B` is still matched by both.

history.csv, gaps.csv and jumps.csv show a symbol as the notices spell it on that day, and
set_aside.csv shows the row's own spelling.

**While two symbols that are alike are both listed on a market, their rows have to be spelled exactly.**
A row is ambiguous if it's alike to several listed symbols, is spelled as none of them, and its spelling
isn't reserved. It counts for none of them, supplies no bar values, and is set aside. If it has an issue
date, or is `bad_issued`, every readable row that counts for those symbols that day is `in_doubt`. It
affects no other rows.

## Bars
A *bar* is a day's open, high, low, close and volume. With `--bars`, a price file may also have any of
`open`, `high`, `low` and `volume`. Each is a plain decimal, like a close. A volume may be zero, but an
open, high or low of zero counts as blank.

The close alone decides whether a row is assigned or set aside, and what's a gap or a jump. Then each
column of an assigned price is settled separately, from the readable rows for its date, market and
symbol whose files have that column. Those that weren't issued after its last `cancel` are left out,
and of the rest the latest decide. So a correction from a file with no volume column keeps the earlier
volume, while one with a blank volume clears it. Duplicates fill in each other's blanks, and of equal
values the first that was read is used.

| File | With `--bars` |
|-|-|
| history.csv | Each row ends with the four values as written, and then adjusted. Prices are multiplied by the row's factor and **the volume is divided by it,** and then they're rounded to `--places`. `file` and `line` are still the close's. |
| set_aside.csv | Each row ends with its own four cells, if it could be read. |
| bar_problems.csv | This file is added, and has each cell that's left out for one of the reasons below. The exit code is still 0. |

| Problem | The cell was left out because |
|-|-|
| `bad_value` | it's neither blank nor a value. It then counts as blank |
| `disputed` | the deciding rows have different values, so none is used |
| `out_of_range` | the high is below, or the low is above, another of the day's prices. The open, high and low are then all left out, but the close and the volume stay |

The summary gains `whole bars`, the history rows that have all four values, and `bar problems`.

To try it, use the example's other price file, bars.csv:

    date,market,symbol,open,high,low,close,volume
    2024-01-02,XNYS,AAA,89,92,88,90.00,100
    2024-01-03,XNYS,AAA,90,93,89,910.0,120
    2024-01-04,XNYS,BBB,91,91.50,90,92.00,150
    2024-01-05,XNYS,BBB,30.75,31.25,30.50,31.00,N/A

In the folder example, run the command again with that file and the option:

    ../tmp/rekey --notices notices.csv --notices late_notices.csv --prices prices.csv --prices bars.csv \
      --out ../tmp/bars --bars

The summary then ends with `whole bars: 2` and `bar problems: 4`, and history.csv begins:

    instrument,date,market,symbol,close,factor_num,factor_den,adjusted_close,file,line,open,high,low,volume,adjusted_open,adjusted_high,adjusted_low,adjusted_volume
    ACME,2024-01-02,XNYS,AAA,90.00,1,3,30.000000,prices.csv,2,89,92,88,100,29.666667,30.666667,29.333333,300.000000
    ACME,2024-01-03,XNYS,AAA,91.00,1,3,30.333333,prices.csv,11,90,93,89,120,30.000000,31.000000,29.666667,360.000000
    ACME,2024-01-04,XNYS,BBB,92.00,1,3,30.666667,prices.csv,6,,,,150,,,,450.000000
    ACME,2024-01-05,XNYS,BBB,31.00,1,1,31.000000,prices.csv,8,30.75,31.25,30.50,,30.750000,31.250000,30.500000,

On January 4 the high is below the close, and on January 5 the volume isn't a number. So
bar_problems.csv is:

    instrument,date,column,problem,cell,file,line
    ACME,2024-01-04,open,out_of_range,91,bars.csv,4
    ACME,2024-01-04,high,out_of_range,91.50,bars.csv,4
    ACME,2024-01-04,low,out_of_range,90,bars.csv,4
    ACME,2024-01-05,volume,bad_value,N/A,bars.csv,5

## Limits
- All rows are held in memory. Five million took about 7 s and 1.2 GB, with or without
  `--loose-symbols`. With `--bars` they took 22 s and 2.0 GB.
- With `--loose-symbols`, a spelling that no notice uses goes to the day's only alike symbol, even if
  the vendor meant another company.
- A reused id with an issue date is a correction, and replaces the earlier notice. A correction with an
  unknown id is a new notice, so a split whose id is mistyped can be applied twice.
- A price correction needs its own day's symbol. Under the company's present symbol, it corrects
  whoever had that symbol then. Any readable issue date is trusted, even one in 2204.
- Only lowercase `cancel` withdraws a bar. `CANCEL` is a bad close, so a later correction can bring the
  old bar back.
- A cut-off last cell, or stray quotes around a malformed notice, can go unnoticed.
- Thousands of splits of one instrument are slow.

## What's proved and what's tested
The proofs begin once each row has been read and its cells picked out by their column names, and end
before the results are laid out as CSV. They cover every input that the program accepts.

**Proved of the notices**
- Those that take effect are exactly the latest versions that aren't cancellations, whatever their
  order. Each has the kind, the symbols and exactly the ratio that were written.
- A notice is never replaced or withdrawn by a row that names another market. The notices are refused
  if rows with one id name two markets.
- They're also refused if two rows with one id and no issue date differ, whatever other rows there are.
- A symbol identifies at most one instrument per market on any day, and an instrument has at most
  one symbol. No two instruments share a name.
- The lookup table follows the notices. A listing starts a new instrument, whoever had the symbol
  before. A rename or a swap keeps each instrument, and a relisting continues only the one that it
  names. A delisting, a merger or a rename frees the old symbol, unless another notice takes it that
  day. No symbol changes hands without a notice.
- Each split reaches the instrument that had its symbol, once. An instrument has no other splits.

**Proved of the spellings**
- With `--loose-symbols`, if a row's symbol is alike to exactly one that's listed on its market that
  day, and its own spelling isn't reserved, the row counts for that one. Otherwise it counts for its
  own. That includes a `bad_issued` row, and nothing else about a row changes.
- Exactly the readable rows that are ambiguous get that reason. An ambiguous row that has an issue date,
  or is `bad_issued`, puts each listed symbol that it's alike to in doubt for that day.
- With the option, no price is assigned if a readable row for its market and day was issued later, is
  alike to its symbol, and has a spelling that's neither listed that day nor reserved.
- Without the option, every readable row counts for its own symbol, and none is ambiguous.
- If an instrument had a price's exact symbol on that market and day, the price goes to no other. If
  none had, it can only go to the one instrument that had an alike symbol then, and to none if
  several did.
- If the notices give a readable row's spelling to any company on its market, the row never counts for
  a company that never had it there. So it can't supply, replace, cancel or dispute that one's price.

Below, a row's symbol is the one that it counts for. A row that's `bad_csv`, `bad_date` or `no_symbol`
counts for none, so **a correction that's damaged in one of those ways leaves the old values standing.**

**Proved of the prices**
- Each row is assigned once or set aside, unchanged. It's assigned only to the instrument that the
  lookup table gives for its symbol and day.
- A price is assigned only if it's a positive number, isn't in doubt, and no other row for its symbol
  and day was issued later, or was issued with it and has a different close that isn't missing. Every
  such price of a listed symbol is assigned, or a duplicate of it is.
- The reason for setting a readable row aside is true. A missing close that's among the latest rows
  along with a good one is `bad_price`, unless it's `ambiguous` or `in_doubt`. Any other bad close among
  them, such as `1,000`, is in `conflict` with the good one.
- An instrument has at most one price on a day. The histories, gaps and jumps get the prices in
  order of instrument and day, and a history never mixes instruments.
- A price's factor is exactly the product of old shares over new for its instrument's later splits.
  Its adjusted close is exactly the number that was written times that. Rounding gives the nearest
  decimal, with a half going up.
- Whether the ratio of two prices passes `--jump-percent` is decided exactly.

**Proved of the bars**
- No bar has a high below, or a low above, another of its prices.
- Each value is a cell of that column, as written, from a row for the price's own market, symbol and
  day. That row was issued after every `cancel`, no row with that column was issued later, and none
  that was issued with it has a different value. An open, high or low is never zero.
- If there's such a value, the bar has that number, unless it's an open, high or low and the day's
  prices are out of range.
- The rows that a bar is settled from are looked up in the order in which they were read. That the
  first of equal values is then used is only tested.
- An adjusted open, high or low is exactly the number that was written times the factor, and an
  adjusted volume is exactly the volume divided by it. So before rounding, each adjusted price times
  the adjusted volume is the raw price times the raw volume. They're rounded as the close is.

**Proved of the files.** Nothing is written except through one call of the library that saves a
whole folder. A run that gets past its options and doesn't crash exits with 0 if, and only if, that
call succeeded.

**Checked on every call.** Putting a fraction in lowest terms is checked to divide evenly. That the
terms are then the lowest is only tested.

**Only tested.** These jobs and rules have tests, but no proof:
- Reading every file that was named, splitting it into rows and cells, taking each cell from the
  right column, and reading dates. That includes noticing a second header, or stray quotes that hide a
  notice, and deciding that a price row can't be read, why, and which symbol and day a `bad_issued`
  one is for.
- That each proved step is handed all of the notices or rows that were read, and that `--bars`,
  `--places` and `--jump-percent` reach the steps that use them.
- That sound notices are accepted, what a refusal says, and the refusals that the rules above don't
  call for, such as relisting an instrument that ended in a merger.
- An instrument's status, last day, latest symbol and successor in instruments.csv, and holidays.
- Finding the gaps, and choosing the pairs of prices that might be jumps and dividing them.
- Writing every row to its file, with its raw close, its own factor and rounded adjusted close, the
  right word for its reason, and the right file and line.
- That `--bars` changes nothing that's written without it.
- That `--loose-symbols` changes nothing in symbols.csv or instruments.csv, and which spelling each
  file shows.
- Which of several equal values a bar uses, which cells are bar problems and their order, the
  summary's counts, and writing each bar beside its own close with its own adjusted values.
- That the results appear whole or not at all after a crash or beside another run, and never
  replace anyone's files.

One test compares every cell of all six results with those of made-up exchanges that know their true
history. They spread their rows over several files, correct them late, garble some corrections, lose
some or all of a market's prices, leave some closes missing, and spell their closes and ratios in
different ways. Another runs them with `--bars` as well, on files that lack some columns and have blank,
bad, disputed and out-of-range cells, and compares all seven results. A third runs them with
`--loose-symbols`, on prices in vendors' spellings, with two companies whose symbols are alike, and with
reserved and ambiguous spellings.
