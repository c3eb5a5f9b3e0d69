# Notes

## Open questions
SPEC.md is a brief, so these are decisions that the owner may want to change.

- **Should a merger join two histories?** Today it doesn't. The absorbed instrument's history ends,
  and instruments.csv names its successor and the terms.
- **Should contradictory notices stop the run?** Today they do, and nothing is written. Leaving one
  out could file one company's prices under another. Bad price rows are only set aside.
- **Can one instrument trade on two markets at once?** Today it can't. A second listing is a second
  instrument, though an instrument can move between markets.
- **Which notices explain a jump?** Today only a split does. A jump across a relisting or on the day
  of a merger is reported, since it may be the only sign of a wrong link.
- **Is the close the only price?** Today it is. Other columns, such as open and volume, aren't
  copied, but each row of the history names the file and line that it came from.

## Rules that must always hold
1. A symbol identifies at most one instrument per market on any day, even when two companies swap
   symbols.
2. Every price row is assigned once or set aside, with its raw price unchanged.
3. A price only goes to the instrument that had its symbol on its day.
4. A symbol reused after delisting starts a new instrument, unless a notice links them.
5. An adjustment fraction is exactly the product of the splits after the price's day.
6. The latest correction wins, whatever order the files and rows come in.
7. The results appear whole or not at all, and never replace anyone's files.
