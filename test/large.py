#!/usr/bin/env python3
"""Runs the built program, $PROGRAM, on a large exchange: large.py [INSTRUMENTS] [DAYS].

Every instrument passes its symbol to its neighbor on one day, and splits 3:2 on another. It's run
without --bars and then with it, and last with --loose-symbols on prices in a vendor's spelling.
"""
import csv
import datetime
import filecmp
import os
import subprocess
import sys
from fractions import Fraction

instruments, day_count = map(int, sys.argv[1:]) if len(sys.argv) > 1 else (1000, 500)
start = datetime.date(2000, 1, 3)
days = [str(start + datetime.timedelta(n // 5 * 7 + n % 5)) for n in range(day_count)]
rotation, split = days[day_count // 3], days[day_count // 2]


def symbol(instrument, day):
    return f"S.{(instrument + (day >= rotation)) % instruments}"


def close(instrument, day):
    return f"{(instrument + 1) * (3 if day < split else 2)}.00"


def bar(instrument, day):
    """The open, high, low and volume. The split accounts for all of the change in each."""
    size = instrument + 1
    unit, volume = (3 * size, 200) if day < split else (2 * size, 300)
    return f"{2 * unit},{3 * unit},{unit},{volume}"


with open("notices.csv", "w") as notices:
    notices.write("id,date,market,kind,old_symbol,new_symbol,ratio\n")
    for i in range(instruments):
        notices.write(f"{i},{days[0]},X,list,,S.{i},\n")
        notices.write(f"r{i},{rotation},X,rename,S.{i},{symbol(i, rotation)},\n")
        notices.write(f"s{i},{split},X,split,{symbol(i, split)},,3:2\n")

with open("prices.csv", "w") as prices:
    prices.write("date,market,symbol,close,open,high,low,volume\n")
    for day in days:
        for i in range(instruments):
            prices.write(f"{day},X,{symbol(i, day)},{close(i, day)},{bar(i, day)}\n")

command = [os.environ["PROGRAM"], *"--notices notices.csv --prices prices.csv".split()]
summary = subprocess.check_output([*command, "--out", "results"], text=True)
rows = instruments * day_count
assert summary == (
    f"instruments: {instruments}\nrows assigned: {rows}\nrows set aside: 0\ngaps: 0\njumps: 0\n"
), summary

lines_seen = set()
with open("results/history.csv") as history:
    for row in csv.DictReader(history):
        i, day = int(row["instrument"]), row["date"]
        assert (row["symbol"], row["close"]) == (symbol(i, day), close(i, day)), row
        factor = Fraction(int(row["factor_num"]), int(row["factor_den"]))
        assert factor == (Fraction(2, 3) if day < split else 1), row
        assert row["adjusted_close"] == f"{2 * (i + 1)}.000000", row
        lines_seen.add(int(row["line"]))

assert lines_seen == set(range(2, rows + 2))

bar_summary = subprocess.check_output([*command, "--out", "bars", "--bars"], text=True)
assert bar_summary == f"{summary}whole bars: {rows}\nbar problems: 0\n", bar_summary

with open("results/history.csv") as history, open("bars/history.csv") as with_bars:
    next(history), next(with_bars)
    for line, longer in zip(history, with_bars, strict=True):
        instrument, day, _ = line.split(",", 2)
        i = int(instrument)
        adjusted = bar(i, days[-1]).replace(",", ".000000,") + ".000000"
        assert longer == f"{line.rstrip()},{bar(i, day)},{adjusted}\n", longer

os.rename("prices.csv", "exact.csv")
with open("exact.csv") as exact, open("prices.csv", "w") as prices:
    prices.writelines(line.replace(",S.", ",s-") for line in exact)

loose_summary = subprocess.check_output([*command, "--out", "loose", "--loose-symbols"], text=True)
assert loose_summary == summary, loose_summary
for name in os.listdir("results"):
    assert filecmp.cmp(f"results/{name}", f"loose/{name}", shallow=False), name
