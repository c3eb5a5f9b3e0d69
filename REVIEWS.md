# Reviews

## 2027-01-09, at 81dadbb
**No bug was found.**

### What was tried, on the built program
- 4,000 random exchanges against a model that was written for this review, with and without `--bars`
  and `--loose-symbols`. They had swaps, relistings, mergers, splits, contradictory notices, alike
  symbols and tied corrections. All seven results agreed.
- Byte-order marks, each kind of line ending, other encodings, stray quotes, odd numbers, the years 0
  and 9999, and the limits of the options.
- Links, pipes, odd file names, the same file twice, history.csv as input, four runs at once, and a
  run that was killed or hit a file size limit while saving.
- 5 million rows, 9,000 price files, 300,000 instruments, symbols reused 10,000 times, 500,000 rows
  for one price, and 3,000 splits of one instrument. Each took under 5 s. A price dated 9999-12-31
  with 1,000 markets took 17 s.

### For the owner to decide
None of these breaks a written rule, but each could hurt a user, and each exits with 0. The worst is
first. Price rows are shown as `date,market,symbol,close,issued`.

1. **With `--loose-symbols`, a delisted company's row can replace another company's price.** Company
   a has `BRK.B`, and b has `BRK-B` until it's delisted on 2024-01-03. Given
   `2024-01-03,X,BRK.B,401,` and `2024-01-03,X,BRK-B,5,2024-02-01`, a's history has 5, and its own
   401 is `superseded`. A `cancel` for b's stray row withdraws a's price too. Without the option, a
   keeps 401. The ticket calls for this, but SPEC.md says not to join unrelated companies. Should a
   spelling that's another instrument's on other days be left unmatched?
2. **A file that's cut short in its last cell is taken as whole.** A last close of `12.75` that's cut
   to `12` enters the history. If `ratio` is the last column, a split of `1:10` that's cut to `1:1`
   leaves every earlier price unadjusted. Only a jump could show either. CSV allows a last line with
   no line break. Should one get a warning?
3. **Joined price files are all read by the first header.** Under `date,market,symbol,close,open`, a
   second header `date,market,symbol,open,close` is set aside as `bad_date`, and the opens below it
   enter the history as closes. Should a second header that differs stop the run?
4. **With two alike symbols listed, a third spelling leaves a corrected price standing.** While
   `BRK.B` and `BRK-B` are both listed, `2024-01-02,X,BRK/B,12,2024-02-01` is `unlisted`, and the old
   10 stays. So it does after a `cancel` or a `bad_issued` row. This is NOTES.md's open question.
5. **A row with no usable close knocks out a good one.** If one file has a close of 10, and another
   has a blank, `N/A` or `0` for that symbol and day, both are `conflict` and the day has no price.
   Should the other be `bad_price`, and the 10 be kept?
6. **Stray quotes can still hide a notice that's short of cells.** Under
   `id,date,market,kind,old_symbol,new_symbol,note`, the lines `a,2024-01-01,X,list,,A,"x` and
   `b,2024-01-03,X,delist,A"` lose the delisting. So do stray quotes around a whole row whose kind
   is `Delist`. It takes both mistakes, since without the quotes either row would be refused.

Three more gaps behave as described, and the owner has already settled them: a `bad_csv` correction
leaves the old price standing, a line inside a quoted cell is read as a price, and a split that's
dated after the last price rescales the whole history.

## 2027-01-09, at 7344eb5
**No bug was found.** This review looked where the one above didn't.

### What was tried, on the built program
- 330,000 price lines, most with random damage to their bytes, against an independent reader. Each
  came out once, with the right line and cells, or the right reason for being unreadable.
- 20,000 damaged files of notices, with shuffled columns. None panicked. The 1,969 that were accepted
  lost no row, and gave the same results as when Python's reader had rewritten them.
- Reused and mistyped ids, impossible issue dates, and corrections across a rename or a swap. Several
  events on one day: a split with a move or a reuse, chained mergers, and a successor that takes the
  absorbed company's symbol.
- A price file that's replaced or rewritten as the run starts, pipes that take 150 s, interrupts at
  each stage, closed standard streams, odd `--out` paths, and someone filling `--out` during the save.
- A price file and a result of over 4 GiB each, 16,000 columns, 2.5 million gaps with as many jumps,
  300,000 contradictions, 500,000 versions of one notice, and a million prices with quarterly stock
  dividends. Each took under 25 s. Daily stock dividends were slow, as case 6 says.

### For the owner to decide
None of these breaks a written rule, but each could hurt a user, and none gets a warning. The worst
is first. Notices are shown as `id,date,market,kind,old_symbol,new_symbol,ratio,issued`, and prices as
`date,market,symbol,close,issued`. Instrument a has `A` and b has `B`, from 2024-01-01.

1. **If a market reuses an id, correcting one notice erases the other.** That happens if its numbers
   restart each year. `7,2024-01-03,X,delist,A,,,` and `7,2025-03-03,X,split,,B,2:1,` are refused
   together. But add a correction of the split, `7,2025-03-03,X,split,,B,3:1,2025-03-10`, and the run
   exits with 0. The delisting is gone, a is `trading`, and `A`'s later prices enter its history. A
   `cancel` does the same, and no result lists the notices that were replaced. This is the harm that
   was mended for two markets. Should originals that share an id and differ always be refused?
2. **A correction with a mistyped id is taken as a new notice, so a split is applied twice.** Given
   `007,2024-01-03,X,split,A,,1.05:1,` and a correction of its date whose id has lost its zeros,
   `7,2024-01-04,X,split,A,,1.05:1,2024-02-01`, a close of 105 on January 2 is adjusted to 95.238095
   and not 100. That's too small for a jump. A `cancel` with that id would be refused. Should a
   correction with no original be reported?
3. **A price correction that's filed under the company's present symbol can replace another's price.**
   `A` and `B` swap on 2024-01-04, and on January 2 a closed at 10 and b at 12. A vendor corrects a's
   close under its new symbol: `2024-01-02,X,B,10.1,2024-02-01`. Then b's 12 becomes 10.1, and a keeps
   10. Rule 3 calls for this. Should a correction be reported if its symbol changed hands between its
   date and its issue?
4. **A wrong issue date that can be read decides which price wins.** `2024-01-02,X,A,10,2204-01-05`
   supersedes every real correction and `cancel` that follows. `2024-12-30,X,A,11,2024-01-03`, with
   last year's number, loses to a correction of 2024-12-31, though it can't have been issued before its
   own day. A second correction also loses to the first if its file calls the column `issue_date`.
   Should an issue date before the price's day be `bad_issued`?
5. **With `--bars`, `CANCEL` withdraws the close but not the bar.** Take a whole bar, then
   `2024-01-02,X,A,CANCEL,2024-02-01`, and then `2024-01-02,X,A,11,2024-02-02` from a file with only
   closes. The history has the old open, high, low and volume beside the 11, with no bar problem. With
   `cancel` they're blank. Should the word be read in any case?
6. **Years of daily stock dividends take minutes.** One instrument with a price and a ratio such as
   `1.000123456:1` on every weekday took 0.8 s for 1,000 days, 11 s for 2,500 and 63 s for 5,000, which
   wrote 202 MiB. It was stopped after 150 s for 10,000. This isn't counted as a bug, since an exchange
   is unlikely to have such notices. Does yours?
