#!/usr/bin/env python3
"""Compares the built program, $PROGRAM, with the model's formula worked out in exact fractions."""
import itertools
import json
import random
from decimal import Decimal
from fractions import Fraction
from pathlib import Path
from typing import NamedTuple

from harness import ORDERS_HEADER, SYMBOLS_HEADER, run_replay

TOP_CENTS = 10**12


class Tie(NamedTuple):
    """The orders are all at market, so every cent in a wide collar is tied. Numbers are as written."""

    intercept: str
    close: str
    pressure: str
    previous_close: str
    buys: int
    sells: int

    def reference(self):
        lean = Fraction(self.buys - self.sells, self.buys + self.sells)
        trend = Fraction(self.close) * Fraction(self.previous_close)
        return Fraction(self.intercept) + trend + Fraction(self.pressure) * lean

    def has_price(self):
        try:
            return float(self.reference()) > 0
        except OverflowError:
            return False

    def cells(self):
        if not self.has_price():
            return "undecided,,,,no_reference"
        below, rest = divmod(self.reference() * 100, 1)
        cents = min(max(below + (rest > Fraction(1, 2)), 1), TOP_CENTS)
        return f"opened,{cents // 100}.{cents % 100:02},{min(self.buys, self.sells)},{self.buys - self.sells},reference"


def expect_day(ties):
    """Checks every row, and the whole of standard error."""
    day = {f"S{n}": tie for n, tie in enumerate(ties)}
    names = ["intercept", "close", "pressure"]
    fits = {symbol: {name: float(getattr(tie, name)) for name in names} for symbol, tie in day.items()}
    Path("model").write_text(json.dumps(fits))
    Path("symbols").write_text(
        SYMBOLS_HEADER
        + "".join(f"{symbol},0.01,0,{TOP_CENTS // 100},{tie.previous_close}\n" for symbol, tie in day.items())
    )
    Path("orders").write_text(
        ORDERS_HEADER
        + "".join(f"{symbol},buy,market,{tie.buys}\n{symbol},sell,market,{tie.sells}\n" for symbol, tie in day.items())
    )

    actual = run_replay(seconds=120)
    for row, (symbol, tie) in zip(actual.rows, day.items(), strict=True):
        assert row == f"{symbol},{tie.cells()}", f"for {tie}, expected {tie.cells()}, but got {row}"

    warnings = [
        f"uncross: {symbol} is undecided: the model's price isn't finite and positive"
        for symbol, tie in day.items()
        if not tie.has_price()
    ]
    lines = actual.stderr.splitlines()
    assert lines == warnings, f"expected {len(warnings)} warnings, but got {len(lines)} lines: {lines[:20]}"
    assert actual.exit_code == (1 if warnings else 0), actual.exit_code


# Formulas that are positive, negative, zero, or too large or too small for a float.
ORDINARY = ["-1.5", "-0.0", "0", "0.3", "1"]
EXTREME = ["-1.7e308", "-5e-324", "0", "5e-324", "1.7e308"]
expect_day(
    Tie(*fit, previous_close, buys, 4 - buys)
    for numbers in [ORDINARY, EXTREME]
    for fit in itertools.product(numbers, repeat=3)
    for previous_close in ["0.000001", "1.5", "20"]
    for buys in [1, 2, 3]
)


def halfway_tie(rng):
    """Large terms cancel to leave a small reference, so a float's error in any one of them shows."""
    close, pressure, previous_close = (Decimal(rng.randint(1, 99_999)) / 1000 for _ in range(3))
    buys = rng.randint(1, 99)
    halfway = (rng.randint(1, 200) + Decimal("0.5")) / 100
    intercept = halfway - close * previous_close - pressure * (2 * buys - 100) / 100
    tie = Tie(*map(str, [intercept, close, pressure, previous_close]), buys, 100 - buys)
    assert tie.reference() * 100 % 1 == Fraction(1, 2), tie
    return tie


rng = random.Random(2027)
expect_day(halfway_tie(rng) for _ in range(2000))
