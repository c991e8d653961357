"""A day whose symbols need the model, and the rows and warnings that it should give."""
import json
from pathlib import Path

from harness import ORDERS_HEADER, SYMBOLS_HEADER, Replay

SOLE = "SOLE,opened,10.00,5,0,volume"

# A day for `run_held_on_warnings`, with fitted symbols before and after a run of unfitted ones.
NO_FIT = "LookupError: the model file has no coefficients for this symbol"
UNFITTED = {f"UNFITTED{n}": NO_FIT for n in range(1000)}
LONG_DAY = [*(f"EARLY{n}" for n in range(50)), *UNFITTED, *(f"LATE{n}" for n in range(50))]


def write_day(tied, unfitted=()):
    """The nth tied symbol opens at 10 plus n % 100 cents, so another symbol's answer would show.

    After them comes SOLE, which needs no model.
    """
    fits = {
        symbol: {"intercept": n % 100 / 100, "close": 1, "pressure": 0}
        for n, symbol in enumerate(tied)
        if symbol not in unfitted
    }
    Path("model").write_text(json.dumps(fits))
    Path("symbols").write_text(SYMBOLS_HEADER + "".join(f"{symbol},0.01,9,11,10\n" for symbol in tied + ["SOLE"]))
    Path("orders").write_text(
        ORDERS_HEADER
        + "".join(f"{symbol},buy,11,100\n{symbol},sell,9,100\n" for symbol in tied)
        + "SOLE,buy,10,5\nSOLE,sell,10,5\n"
    )


def expected_replay(tied, undecided={}, crashes=0, at_close={}):
    """`undecided` and `at_close` give the reason for each such symbol. All others open as on a good day."""
    rows, warnings = [], []
    for n, symbol in enumerate(tied):
        if symbol in undecided:
            rows.append(f"{symbol},undecided,,,,no_reference")
            warnings.append(f"uncross: {symbol} is undecided: {undecided[symbol]}")
        elif symbol in at_close:
            rows.append(f"{symbol},opened,10.00,100,0,close")
            warnings.append(f"uncross: {symbol} falls back on its previous close: {at_close[symbol]}")
        else:
            rows.append(f"{symbol},opened,10.{n % 100:02},100,0,reference")
    return Replay(exit_code=1 if undecided else 0, rows=rows + [SOLE], warnings=warnings, crashes=crashes)
