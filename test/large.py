#!/usr/bin/env python3
"""Runs the built program, $PROGRAM, on a large exchange: large.py [INSTRUMENTS] [DAYS].

Every instrument passes its symbol to its neighbor on one day, and splits 3:2 on another.
"""
import csv
import datetime
import os
import subprocess
import sys
from fractions import Fraction

instruments, day_count = map(int, sys.argv[1:]) if len(sys.argv) > 1 else (1000, 500)
start = datetime.date(2000, 1, 3)
days = [str(start + datetime.timedelta(n // 5 * 7 + n % 5)) for n in range(day_count)]
rotation, split = days[day_count // 3], days[day_count // 2]


def symbol(instrument, day):
    return f"S{(instrument + (day >= rotation)) % instruments}"


def close(instrument, day):
    return f"{(instrument + 1) * (3 if day < split else 2)}.00"


with open("notices.csv", "w") as notices:
    notices.write("id,date,market,kind,old_symbol,new_symbol,ratio\n")
    for i in range(instruments):
        notices.write(f"{i},{days[0]},X,list,,S{i},\n")
        notices.write(f"r{i},{rotation},X,rename,S{i},{symbol(i, rotation)},\n")
        notices.write(f"s{i},{split},X,split,{symbol(i, split)},,3:2\n")

with open("prices.csv", "w") as prices:
    prices.write("date,market,symbol,close\n")
    for day in days:
        prices.writelines(f"{day},X,{symbol(i, day)},{close(i, day)}\n" for i in range(instruments))

command = [os.environ["PROGRAM"], *"--notices notices.csv --prices prices.csv --out results".split()]
summary = subprocess.run(command, check=True, stdout=subprocess.PIPE, text=True).stdout
rows = instruments * day_count
assert summary == (
    f"instruments: {instruments}\nrows assigned: {rows}\nrows set aside: 0\ngaps: 0\njumps: 0\n"
), summary

lines_seen = set()
with open("results/history.csv") as history:
    for row in csv.DictReader(history):
        i, day = int(row["instrument"]), row["date"]
        assert (row["symbol"], row["close"]) == (symbol(i, day), close(i, day)), row
        factor = Fraction(int(row["factor_num"]), int(row["factor_den"]))
        assert factor == (Fraction(2, 3) if day < split else 1), row
        assert row["adjusted_close"] == f"{2 * (i + 1)}.000000", row
        lines_seen.add(int(row["line"]))

assert lines_seen == set(range(2, rows + 2))
