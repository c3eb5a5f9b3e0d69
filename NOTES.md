# Notes

## Open questions
None.

## Rules that must always hold
1. A symbol identifies at most one instrument per market on any day, even when two companies swap
   symbols.
2. Every price row is assigned once or set aside, with its raw price unchanged.
3. A price only goes to the instrument that had its symbol on its day. With `--loose-symbols`, if
   none had it, the price may go to the only one that had an alike symbol on that market and day.
4. A symbol reused after delisting starts a new instrument, unless a notice links them.
5. An adjustment fraction is exactly the product of the splits after the price's day.
6. The latest correction wins, whatever order the files and rows come in.
7. The results appear whole or not at all, and never replace anyone's files.
8. An instrument has at most one symbol and one price on any day.
9. A notice is never replaced or withdrawn by another market's notice.
10. No price enters a history while an unreadable issue date, or an ambiguous correction, leaves that
    symbol and day in doubt.
11. `--bars` only adds. Unless it refuses a header, every row and cell that a run without it writes
    is the same with it.
12. No bar in a history has a high below, or a low above, another of its prices, or a value that was
    replaced, withdrawn, disputed, or filed for another symbol or day.
13. Adjusting keeps the money traded: before rounding, each adjusted price times the adjusted volume
    is exactly the raw price times the raw volume.
14. `--loose-symbols` changes nothing in symbols.csv or instruments.csv, nor which notices are
    refused. Without it, no row counts for a symbol that's spelled another way.
15. A row in one company's own spelling never supplies or replaces a price of a company that never
    had that spelling on that market.
16. No correction hides a clash between original notices.

## Other rules
- Markets, ids and the notices' symbols are compared exactly, apart from spaces around them. So are
  the prices' symbols, without `--loose-symbols`. Column names may be in any case, and unknown
  columns are ignored. A header is refused if it repeats a known column.
- With `--loose-symbols`, a row counts for the listed symbol that it's alike to under all of these
  rules. So a `bad_issued` row puts that symbol's price in doubt, and of duplicates the first is kept
  however it's spelled.
- An ambiguous row supplies no bar values, and one with no issue date affects no other row. One with
  an issue date casts doubt whatever its close is, but not on rows in a reserved spelling that's
  unlisted that day.
- A company's former or future spelling is ambiguous, and not reserved, on a day when that company and
  another both have alike symbols. A correction in it then puts both prices in doubt.
- set_aside.csv shows a row's own spelling without the spaces around it.
- A notice is refused if it fills in a symbol, an instrument or a ratio that its kind doesn't use,
  if it cancels an id that doesn't exist, or if its latest versions differ.
- Versions of a notice differ if any known cell does, as text. So `2:1` differs from `2.0:1`, an empty
  market from a named one, and a `cancel` with no issue date from the notice that it would withdraw.
- A quoted cell in a notices file may have several lines. The file is refused if such a cell holds a
  row's worth of cells and one of those is a kind, since stray quotes have then swallowed a notice.
- Contradictory notices stop the run, since leaving one out could file one company's prices under
  another. Bad price rows are only set aside.
- A reused symbol needs a `list` notice. Until then its prices are set aside as `unlisted`.
- An instrument is on one market at a time. It can move, but a second listing is a second
  instrument.
- A merger joins no histories. The absorbed instrument's history ends, and instruments.csv names its
  successor and the terms.
- Two splits of one instrument on one day are refused, since they're likely the same one.
- A merger's successor has to be trading on the same market that day. Record any other takeover as
  a delisting.
- Every split in the notices is applied, even one that's dated after the last price. The clock is
  never read.
- Only a split explains a jump. One across a relisting or on the day of a merger is reported.
- Without `--bars` only the close is carried. With it, open, high, low and volume are known columns,
  so a header that repeats one is refused. No other column is copied.
- A bar's cell that has only spaces is blank. A zero needs a digit, so `.` is a `bad_value`.
- A row with no issue date isn't issued after any `cancel`, even one that has no issue date either.
- A row that was superseded, or whose close was bad or in conflict, still decides a bar's column
  until a later row's file has that column, or a `cancel` withdraws it.
- Only the chosen cell is `out_of_range`, and not the duplicates that agree with it.
- Rows for a price that isn't assigned have no bar problems. Gaps and jumps only look at the close.
- A price row is one line, so a quoted cell in a price file can't hold a line break. An empty line
  isn't a row. A line that isn't UTF-8 is `bad_csv`, and its bad bytes are shown as U+FFFD.
- A line that's bad CSV is still a second header if three of the names can be made out as its cells,
  despite another encoding or a stray quote.
- Closes that are equal as numbers, such as 7.5 and 7.50, are duplicates, and the first is kept.
- A close is good if it's a plain positive decimal, even if its symbol is unlisted or it's in conflict.
  With no good close among the latest rows, missing closes are compared as text, so a blank and `N/A`
  are a `conflict`.
- A correction whose close is bad still supersedes the old price. A row that's `bad_csv`,
  `bad_date` or `no_symbol` affects no other row, even if its issue date is unreadable too.
- A price `cancel` that matches nothing is just set aside, as a `cancellation`.
- A whole market's gap counts only the weekdays on which it has a listed instrument. For one
  instrument, a weekend counts if the market has a price then, and a gap that spans a rename has a
  row for each symbol. A run with no assigned price has no gaps.
- A price on a holiday is assigned like any other.
- Instruments come in order of their first day and then their id, and a history in order of day.
  Rows that are set aside keep the order in which they were read.
- Rounding takes a half up.
- An empty `--out` folder is replaced by a new one, which doesn't keep its group or ACL. So `--out`
  can't be `.` or a link. A run that's killed while saving leaves `.partial-tree-of-NAME` beside it,
  which the next run removes.
- A summary that can't be printed is reported on standard error, and the exit code is still 0.
- The results are for loading into a database, so cells aren't escaped for spreadsheets.
