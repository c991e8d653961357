#!/usr/bin/env python3
"""Has the real Python crash, or give bad prices, at symbols that have coefficients."""
from faulty_model import build_with, expect_replay
from harness import FALLBACK, run_replay
from tied_day import expected_replay, write_day

KILL = "os.kill(os.getpid(), signal.SIGKILL)"
LOST = "the model crashed or couldn't be reloaded, in each of 3 tries"
INVALID = "the model's price isn't finite and positive"

# Each process answers four symbols and dies at the fifth, and no symbol is the worse for it.
for crash in [KILL, "os._exit(0)"]:
    expect_replay([f"S{n}" for n in range(21)], f"if call_number == 5: {crash}", crashes=5)

# Symbols that crash it every time get three tries each, and cost no other symbol its price.
poisoned = [f"BAD{n}" for n in range(20)]
expect_replay(
    ["A", *poisoned, "B", "C"],
    f"if symbol.startswith('BAD'): {KILL}",
    undecided=dict.fromkeys(poisoned, LOST),
    crashes=60,
)

# Nor does a run of prices that aren't finite and positive.
bad_prices = ["nan", "inf", "-inf", "0", "-0", "-1"]
expect_replay(
    ["A", *bad_prices, "B"],
    f"if symbol in {bad_prices}: return float(symbol)",
    undecided=dict.fromkeys(bad_prices, INVALID),
)

# The close stands in for a bad price, even one that follows a crash. It never stands in for a model
# that's lost, even just after a bad price, since BAD would open at 10.03 on a good day.
expect_replay(
    ["A", "B", "nan", "BAD", "-1", "C", "D"],
    f"if call_number == 3 or symbol == 'BAD': {KILL}\nif symbol in {bad_prices}: return float(symbol)",
    options=FALLBACK,
    at_close={"nan": INVALID, "-1": INVALID},
    undecided={"BAD": LOST},
    crashes=5,
)

# With --what-if, a tie on both sides still takes one call, and one symbol's tries and warning.
tied = ["A", "B", "C", "D", "E", "BAD", "F"]
write_day(tied)
program = build_with(f"if call_number == 5 or symbol == 'BAD': {KILL}")
expected = expected_replay(tied, {"BAD": LOST}, crashes=4)
expected.rows = [f"{row},{row.partition(',')[2]},{',' if 'BAD' in row else '0.00,0.00'}" for row in expected.rows]
actual = run_replay(program=program, options=["--what-if", "search=collar"])
assert actual == expected, f"expected {expected}\nbut got {actual}"
