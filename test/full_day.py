#!/usr/bin/env python3
"""Replays 5,000 symbols and a million orders with the built program, $PROGRAM.

Every row is compared with the spec's steps, followed here one price at a time, in cents.
"""
import json
import os
import random
import subprocess
from collections import Counter
from fractions import Fraction
from pathlib import Path

SYMBOLS = 5000
rng = random.Random(2027)


def dollars(cents):
    return f"{cents // 100}.{cents % 100:02}"


def expected_cells(low, high, orders, reference, prices):
    """`prices` has to reach past every limit, the collar and the reference."""
    size_at = Counter()
    for side, limit, quantity in orders:
        size_at[side, limit] += quantity

    def figures(price):
        demand = sum(size for (side, limit), size in size_at.items() if side == "buy" and (limit or price) >= price)
        supply = sum(size for (side, limit), size in size_at.items() if side == "sell" and (limit or price) <= price)
        return min(demand, supply), demand - supply

    table = {price: figures(price) for price in prices}
    most = max(volume for volume, _ in table.values())
    if most == 0:
        return "unopened,,0,,no_cross"

    by_volume = [price for price in prices if table[price][0] == most]
    least = min(abs(table[price][1]) for price in by_volume)
    tied = [price for price in by_volume if abs(table[price][1]) == least]
    nearest = min(tied, key=lambda price: (abs(price - reference), price))
    collar = [price for price in prices if low <= price <= high]
    chosen = min(max(nearest, collar[0]), collar[-1])
    volume, imbalance = table[chosen]
    if volume == 0:
        return "unopened,,0,,collar"

    if chosen != nearest or (len(tied) > 1 and len(set(tied) & set(collar)) == 1):
        rule = "collar"
    else:
        rule = "volume" if len(by_volume) == 1 else "imbalance" if len(tied) == 1 else "reference"
    return f"opened,{dollars(chosen)},{volume},{imbalance},{rule}"


symbol_rows, order_rows, model = [], [], {}
expected = ["symbol,status,price,volume,imbalance,rule"]
for number in range(SYMBOLS):
    symbol = f"S{number}"
    tick = rng.choice([1, 5, 25])
    close = tick * rng.randrange(100, 50_000)
    if number % 5 == 0:  # Up to the highest prices, where a float has few digits to spare.
        close += tick * rng.randrange(10 ** rng.randint(8, 12) // tick - 50_100)
    low, high = close - rng.randrange(6 * tick), close + rng.randrange(6 * tick)

    # Most symbols are thinly traded, which is where ties come from.
    orders = [
        (
            rng.choice(["buy", "sell"]),
            None if rng.random() < 0.05 else close + tick * rng.randint(-8, 8),
            100 * rng.randint(1, 3),
        )
        for _ in range(rng.choice([0, 2, 3, 4, 6, 10, 25, 1550]))
    ]

    # Half of the references lie exactly between two ticks.
    shift = Fraction(tick * rng.randint(-20, 20), 2)
    model[symbol] = {"intercept": float(shift / 100), "close": 1, "pressure": 0}
    symbol_rows.append(",".join([symbol, *map(dollars, [tick, low, high, close])]))
    order_rows += [f"{symbol},{side},{dollars(limit) if limit else 'market'},{size}" for side, limit, size in orders]
    prices = range(close - 12 * tick, close + 13 * tick, tick)
    expected.append(f"{symbol},{expected_cells(low, high, orders, close + shift, prices)}")

rng.shuffle(order_rows)
Path("model").write_text(json.dumps(model))
Path("symbols").write_text("\n".join(["symbol,tick,collar_low,collar_high,previous_close", *symbol_rows]))
for name, rows in [("first", order_rows[::2]), ("second", order_rows[1::2])]:
    Path(name).write_text("\n".join(["symbol,side,price,quantity", *rows]))

command = [os.environ["PROGRAM"], "--symbols", "symbols", "--model", "model", "first", "second"]
output = subprocess.run(command, stdout=subprocess.PIPE, text=True, check=True, timeout=120).stdout
for row, expected_row in zip(output.splitlines(), expected, strict=True):
    assert row == expected_row, f"expected {expected_row}, but got {row}"

outcomes = Counter((cells[1], cells[5]) for cells in (row.split(",") for row in expected[1:]))
assert len(outcomes) == 6, f"the day should have every kind of outcome, but has {outcomes}"
print(len(order_rows), "orders:", dict(outcomes))
