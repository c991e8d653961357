"""A day whose symbols need the model, and the rows and warnings that it should give."""
import json
from pathlib import Path

from harness import ORDERS_HEADER, SYMBOLS_HEADER, Replay

SOLE = "SOLE,opened,10.00,5,0,volume"


def write_day(tied):
    """The nth tied symbol opens at 10 plus n cents, so another symbol's answer would show.

    After them comes SOLE, which needs no model.
    """
    fits = {symbol: {"intercept": n / 100, "close": 1, "pressure": 0} for n, symbol in enumerate(tied)}
    Path("model").write_text(json.dumps(fits))
    Path("symbols").write_text(SYMBOLS_HEADER + "".join(f"{symbol},0.01,9,11,10\n" for symbol in tied + ["SOLE"]))
    Path("orders").write_text(
        ORDERS_HEADER
        + "".join(f"{symbol},buy,11,100\n{symbol},sell,9,100\n" for symbol in tied)
        + "SOLE,buy,10,5\nSOLE,sell,10,5\n"
    )


def expected_replay(tied, undecided={}, crashes=0, at_close={}):
    """`undecided` and `at_close` give the reason for each such symbol. All others open as on a good day."""
    rows, warnings = [], []
    for n, symbol in enumerate(tied):
        if symbol in undecided:
            rows.append(f"{symbol},undecided,,,,no_reference")
            warnings.append(f"uncross: {symbol} is undecided: {undecided[symbol]}")
        elif symbol in at_close:
            rows.append(f"{symbol},opened,10.00,100,0,close")
            warnings.append(f"uncross: {symbol} falls back on its previous close: {at_close[symbol]}")
        else:
            rows.append(f"{symbol},opened,10.{n:02},100,0,reference")
    return Replay(exit_code=1 if undecided else 0, rows=rows + [SOLE], warnings=warnings, crashes=crashes)
