# Reviews

## 2027-01-09, at 81dadbb
**No bug was found.**

### What was tried, on the built program
- 4,000 random exchanges against a model that was written for this review, with and without `--bars`
  and `--loose-symbols`. They had swaps, relistings, mergers, splits, contradictory notices, alike
  symbols and tied corrections. All seven results agreed.
- Byte-order marks, each kind of line ending, other encodings, stray quotes, odd numbers, the years 0
  and 9999, and the limits of the options.
- Links, pipes, odd file names, the same file twice, history.csv as input, four runs at once, and a
  run that was killed or hit a file size limit while saving.
- 5 million rows, 9,000 price files, 300,000 instruments, symbols reused 10,000 times, 500,000 rows
  for one price, and 3,000 splits of one instrument. Each took under 5 s. A price dated 9999-12-31
  with 1,000 markets took 17 s.

### For the owner to decide
None of these breaks a written rule, but each could hurt a user, and each exits with 0. The worst is
first. Price rows are shown as `date,market,symbol,close,issued`.

1. **With `--loose-symbols`, a delisted company's row can replace another company's price.** Company
   a has `BRK.B`, and b has `BRK-B` until it's delisted on 2024-01-03. Given
   `2024-01-03,X,BRK.B,401,` and `2024-01-03,X,BRK-B,5,2024-02-01`, a's history has 5, and its own
   401 is `superseded`. A `cancel` for b's stray row withdraws a's price too. Without the option, a
   keeps 401. The ticket calls for this, but SPEC.md says not to join unrelated companies. Should a
   spelling that's another instrument's on other days be left unmatched?
2. **A file that's cut short in its last cell is taken as whole.** A last close of `12.75` that's cut
   to `12` enters the history. If `ratio` is the last column, a split of `1:10` that's cut to `1:1`
   leaves every earlier price unadjusted. Only a jump could show either. CSV allows a last line with
   no line break. Should one get a warning?
3. **Joined price files are all read by the first header.** Under `date,market,symbol,close,open`, a
   second header `date,market,symbol,open,close` is set aside as `bad_date`, and the opens below it
   enter the history as closes. Should a second header that differs stop the run?
4. **With two alike symbols listed, a third spelling leaves a corrected price standing.** While
   `BRK.B` and `BRK-B` are both listed, `2024-01-02,X,BRK/B,12,2024-02-01` is `unlisted`, and the old
   10 stays. So it does after a `cancel` or a `bad_issued` row. This is NOTES.md's open question.
5. **A row with no usable close knocks out a good one.** If one file has a close of 10, and another
   has a blank, `N/A` or `0` for that symbol and day, both are `conflict` and the day has no price.
   Should the other be `bad_price`, and the 10 be kept?
6. **Stray quotes can still hide a notice that's short of cells.** Under
   `id,date,market,kind,old_symbol,new_symbol,note`, the lines `a,2024-01-01,X,list,,A,"x` and
   `b,2024-01-03,X,delist,A"` lose the delisting. So do stray quotes around a whole row whose kind
   is `Delist`. It takes both mistakes, since without the quotes either row would be refused.

Three more gaps behave as described, and the owner has already settled them: a `bad_csv` correction
leaves the old price standing, a line inside a quoted cell is read as a price, and a split that's
dated after the last price rescales the whole history.
