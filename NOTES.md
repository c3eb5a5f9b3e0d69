# Notes

## Rules that must always hold
1. On any day, a symbol identifies at most one instrument per market, even when two companies swap
   symbols, and an instrument has at most one symbol and one price.
2. A symbol reused after delisting starts a new instrument, unless a notice links them.
3. Every price row is assigned once or set aside, with its raw price unchanged.
4. A price only goes to the instrument that had its symbol on its day. With `--loose-symbols`, if
   none had it, the price may go to the only one that had an alike symbol on that market and day. But
   a row in one company's own spelling never supplies or replaces a price of a company that never had
   that spelling on that market. Without the option, no row counts for a symbol that's spelled
   another way.
5. The latest correction wins, whatever order the files and rows come in. No price enters a history
   while an unreadable issue date, or an ambiguous correction, leaves that symbol and day in doubt.
6. A notice is never replaced or withdrawn by another market's notice, and no correction hides a
   clash between original notices.
7. An adjustment fraction is exactly the product of the splits after the price's day. It keeps the
   money traded: before rounding, each adjusted price times the adjusted volume is exactly the raw
   price times the raw volume.
8. No bar in a history has a high below, or a low above, another of its prices, or a value that was
   replaced, withdrawn, disputed, or filed for another symbol or day.
9. `--bars` only adds. Unless it refuses a header, every row and cell that a run without it writes
   is the same with it.
10. `--loose-symbols` changes nothing in symbols.csv or instruments.csv, nor which notices are
    refused.
11. The results appear whole or not at all, and never replace anyone's files.

## Other rules

### Both kinds of file
- Spaces around a market, an id or a symbol are dropped, and the results don't show them. Ids are
  otherwise compared exactly.
- Column names may be in any case, and unknown columns are ignored and aren't copied. A header is
  refused if it repeats a known column. Open, high, low and volume are only known with `--bars`.

### Notices
- A notice is refused if it fills in a symbol, an instrument or a ratio that its kind doesn't use, or
  if it cancels an id that doesn't exist.
- Versions of a notice differ if any known cell does, as text. So `2:1` differs from `2.0:1`, an empty
  market from a named one, and a `cancel` with no issue date from the notice that it would withdraw.
- A quoted cell in a notices file may have several lines. The file is refused if such a cell holds a
  row's worth of cells and one of those is a kind, since stray quotes have then swallowed a notice.
- An instrument is on one market at a time. It can move, but a second listing is a second
  instrument.
- A merger's successor has to be trading on the same market that day. Record any other takeover as
  a delisting.
- Two splits of one instrument on one day are refused, since they're likely the same one.
- Every split in the notices is applied, even one that's dated after the last price. The clock is
  never read.

### Prices
- An empty line isn't a row. A line that isn't UTF-8 is `bad_csv`, and its bad bytes are shown as
  U+FFFD.
- A line that's bad CSV is still a second header if three of the names can be made out as its cells,
  despite another encoding or a stray quote.
- A row that's `bad_csv`, `bad_date` or `no_symbol` casts no doubt, even if its issue date is
  unreadable too.
- Closes that are equal as numbers, such as 7.5 and 7.50, are duplicates. The first that was read is
  kept, however its symbol is spelled.
- A close is good if it's a plain positive decimal, even if its symbol is unlisted or it's in conflict.
  With no good close among the latest rows, missing closes are compared as text, so a blank and `N/A`
  are a `conflict`.
- A correction whose close is bad still supersedes the old price, or casts doubt if it's ambiguous.
- A price `cancel` that matches nothing is just set aside, as a `cancellation`.
- A price on a holiday is assigned like any other.
- With `--loose-symbols`, a company's former or future spelling is ambiguous, and not reserved, on a
  day when that company and another both have alike symbols. A correction in it then puts both prices
  in doubt.

### Bars
- A bar's cell that has only spaces is blank. A zero needs a digit, so `.` is a `bad_value`.
- A row with no issue date isn't issued after any `cancel`, even one that has no issue date either.
- A row that was superseded, or whose close was bad or in conflict, still decides a bar's column
  until a later row's file has that column, or a `cancel` withdraws it.
- Only the chosen cell is `out_of_range`, and not the duplicates that agree with it.
- Rows for a price that isn't assigned have no bar problems.

### Results
- Instruments come in order of their first day and then their id, and a history in order of day.
  Rows that are set aside keep the order in which they were read.
- A whole market's gap counts only the weekdays on which it has a listed instrument. For one
  instrument, a weekend counts if the market has a price then, and a gap that spans a rename has a
  row for each symbol. A run with no assigned price has no gaps.
- Only a split explains a jump. One across a relisting or on the day of a merger is reported.
- The results are for loading into a database, so cells aren't escaped for spreadsheets.
- An empty `--out` folder is replaced by a new one, which doesn't keep its group or ACL. So `--out`
  can't be `.` or a link. A run that's killed while saving leaves `.partial-tree-of-NAME` beside it,
  which the next run removes.
- A summary that can't be printed is reported on standard error, and the exit code is still 0.
