#!/usr/bin/env python3
"""Replays 5,000 symbols and a million orders with the built program, $PROGRAM.

Every row is compared with the spec's steps, followed here one price at a time, in cents. So is
every row and summary of --what-if, with each combination of changes. Then the same day is replayed
with --fallback close, and a model that has no price for two symbols in three.
"""
import itertools
import json
import math
import multiprocessing
import random
from collections import Counter
from concurrent.futures import ProcessPoolExecutor
from dataclasses import dataclass
from fractions import Fraction
from functools import partial
from pathlib import Path

from harness import FALLBACK, run_replay

SYMBOLS = 5000
HIGHEST_PRICE = 10**12
HEADER = "symbol,status,price,volume,imbalance,rule"
rng = random.Random(2027)


def dollars(cents):
    return f"{'-' * (cents < 0)}{abs(cents) // 100}.{abs(cents) % 100:02}"


def replay(day, *options, warnings):
    options = [*day.options, *options]
    run = run_replay(seconds=120, model=day.model, options=options, orders=["first", "second"])
    assert run.exit_code == 0, f"with {options}, it exited with {run.exit_code}: {run.stderr}"
    for warning, expected_warning in itertools.zip_longest(run.stderr.splitlines(), warnings):
        assert warning == expected_warning, f"with {options}, expected {expected_warning}, but got {warning}"
    return run.stdout.splitlines()


def expected_cells(low, high, size_at, reference, reference_rule, prices, changes):
    """`prices` has to reach past every limit, the collar and the reference."""

    def figures(price):
        demand = sum(size for (side, limit), size in size_at.items() if side == "buy" and (limit or price) >= price)
        supply = sum(size for (side, limit), size in size_at.items() if side == "sell" and (limit or price) <= price)
        return min(demand, supply), demand - supply

    table = {price: figures(price) for price in prices}
    if not any(volume for volume, _ in table.values()):
        return "unopened,,0,,no_cross"

    collar = [price for price in prices if low <= price <= high]
    if not collar:
        return "unopened,,0,,collar"

    competing = collar if "search=collar" in changes else prices
    most = max(table[price][0] for price in competing)
    by_volume = [price for price in competing if table[price][0] == most]
    least = min(abs(table[price][1]) for price in by_volume)
    tied = [price for price in by_volume if abs(table[price][1]) == least]
    if "tie=pressure" in changes and all(table[price][1] > 0 for price in tied):
        winner, tie_rule = max(tied), "pressure"
    elif "tie=pressure" in changes and all(table[price][1] < 0 for price in tied):
        winner, tie_rule = min(tied), "pressure"
    else:
        winner, tie_rule = min(tied, key=lambda price: (abs(price - reference), price)), reference_rule

    chosen = min(max(winner, collar[0]), collar[-1])
    volume, imbalance = table[chosen]
    if volume == 0:
        return "unopened,,0,,collar"

    if chosen != winner or (len(tied) > 1 and len(set(tied) & set(collar)) == 1):
        rule = "collar"
    else:
        rule = "volume" if len(by_volume) == 1 else "imbalance" if len(tied) == 1 else tie_rule
    return f"opened,{dollars(chosen)},{volume},{imbalance},{rule}"


@dataclass
class Auction:
    symbol: str
    tick: int
    low: int
    high: int
    previous_close: int
    size_at: Counter
    reference: Fraction
    prices: range


@dataclass
class Day:
    model: str
    options: list[str]
    unpriced: dict[str, str]  # Why the model has no price for each of these symbols.


def side_cells(day, auction, percent=None, changes=()):
    """Returns one side's cells, and whether it fell back on the close."""
    low, high, tick = auction.low, auction.high, auction.tick
    if percent is not None:
        low = auction.previous_close * (1 - Fraction(percent) / 100)
        high = min(auction.previous_close * (1 + Fraction(percent) / 100), HIGHEST_PRICE)

    # Far from every limit all ticks trade alike, so those at the collar's edges stand for the rest.
    first, last = max(math.ceil(Fraction(low, tick)), 1), high // tick
    edges = {tick * count for count in [first - 1, first, last, last + 1] if count > 0}
    prices = sorted({*auction.prices, *edges})

    def cells(reference, rule):
        return expected_cells(first * tick, last * tick, auction.size_at, reference, rule, prices, changes)

    if "reference=close" in changes:
        return cells(auction.previous_close, "reference"), False
    if auction.symbol not in day.unpriced:
        return cells(auction.reference, "reference"), False
    needs_reference = cells(prices[0], "close") != cells(prices[-1], "close")
    return cells(auction.previous_close, "close"), needs_reference


def fallback_warning(day, auction):
    return f"uncross: {auction.symbol} falls back on its previous close: {day.unpriced[auction.symbol]}"


def rounded(ratio):
    """Halves go away from zero."""
    size = math.floor(abs(ratio) + Fraction(1, 2))
    return size if ratio >= 0 else -size


def expect_plain(day):
    """Returns each symbol's row, and whether it fell back on the close."""
    sides = [side_cells(day, auction) for auction in auctions]
    rows = [f"{auction.symbol},{cells}" for auction, (cells, _) in zip(auctions, sides)]
    warnings = [fallback_warning(day, auction) for auction, (_, fell_back) in zip(auctions, sides) if fell_back]
    for row, expected_row in zip(replay(day, warnings=warnings), [HEADER, *rows], strict=True):
        assert row == expected_row, f"with {day.options}, expected {expected_row}, but got {row}"
    return [(row, fell_back) for row, (_, fell_back) in zip(rows, sides)]


def expect_what_if(day, plain_rows, percent, changes):
    """Returns the changed side's statuses and rules."""
    rows = [f"{HEADER},new_status,new_price,new_volume,new_imbalance,new_rule,move,move_bps"]
    counts, volume_change, sizes, seen, warnings = Counter(), 0, [], set(), []
    for auction, (today, today_fell_back) in zip(auctions, plain_rows, strict=True):
        changed, changed_fell_back = side_cells(day, auction, percent, changes)
        if today_fell_back or changed_fell_back:
            warnings.append(fallback_warning(day, auction))
        _, _, price, volume, _, _ = today.split(",")
        new_status, new_price, new_volume, _, new_rule = changed.split(",")
        seen.add((new_status, new_rule))
        volume_change += int(new_volume) - int(volume)
        if price and new_price:
            move = Fraction(new_price) - Fraction(price)
            bps_hundredths = rounded(move / Fraction(price) * 10_000 * 100)
            rows.append(f"{today},{changed},{dollars(int(move * 100))},{dollars(bps_hundredths)}")
            counts["up" if move > 0 else "down" if move < 0 else "same"] += 1
            sizes.append(abs(bps_hundredths))
        else:
            rows.append(f"{today},{changed},,")
            counts["gained" if new_price else "lost" if price else "unopened"] += 1

    options = ["--what-if", ",".join(changes if percent is None else [*changes, f"collar={percent}"])]
    for row, expected_row in zip(replay(day, *options, warnings=warnings), rows, strict=True):
        assert row == expected_row, f"with {options}, expected {expected_row}, but got {row}"

    summary = {
        "symbols": SYMBOLS,
        **{name: counts[name] for name in ["up", "down", "same", "gained", "lost", "unopened", "undecided"]},
        "volume_change": volume_change,
        "mean_bps": dollars(rounded(Fraction(sum(sizes), len(sizes)))),
        "max_bps": dollars(max(sizes)),
    }
    expected_summary = [",".join(summary), ",".join(map(str, summary.values()))]
    actual_summary = replay(day, *options, "--summary", warnings=warnings)
    assert actual_summary == expected_summary, f"with {options}, expected {expected_summary}, but got {actual_summary}"
    return seen


symbol_rows, order_rows, model, auctions = [], [], {}, []
for number in range(SYMBOLS):
    symbol = f"S{number}"
    tick = rng.choice([1, 5, 25])
    close = tick * rng.randrange(100, 50_000)
    if number % 5 == 0:  # Up to the highest prices, where a float has few digits to spare.
        close += tick * rng.randrange(10 ** rng.randint(8, 12) // tick - 50_100)
    low, high = close - rng.randrange(6 * tick), close + rng.randrange(6 * tick)

    # Most symbols are thinly traded, which is where ties come from.
    orders = [
        (
            rng.choice(["buy", "sell"]),
            None if rng.random() < 0.05 else close + tick * rng.randint(-8, 8),
            100 * rng.randint(1, 3),
        )
        for _ in range(rng.choice([0, 2, 3, 4, 6, 10, 25, 1550]))
    ]

    size_at = Counter()
    for side, limit, quantity in orders:
        size_at[side, limit] += quantity

    # Half of the references lie exactly between two ticks, and many previous closes lie off a tick.
    reference = close + Fraction(tick * rng.randint(-20, 20), 2)
    previous_close = close + number // 5 % tick
    model[symbol] = {"intercept": float((reference - previous_close) / 100), "close": 1, "pressure": 0}
    symbol_rows.append(",".join([symbol, *map(dollars, [tick, low, high, previous_close])]))
    order_rows += [f"{symbol},{side},{dollars(limit) if limit else 'market'},{size}" for side, limit, size in orders]
    prices = range(close - 12 * tick, close + 13 * tick, tick)
    auctions.append(Auction(symbol, tick, low, high, previous_close, size_at, reference, prices))

rng.shuffle(order_rows)
Path("model").write_text(json.dumps(model))
Path("symbols").write_text("\n".join(["symbol,tick,collar_low,collar_high,previous_close", *symbol_rows]))
for name, rows in [("first", order_rows[::2]), ("second", order_rows[1::2])]:
    Path(name).write_text("\n".join(["symbol,side,price,quantity", *rows]))

names = list(model)
fitted, unfitted, negative = names[::3], names[1::3], names[2::3]
patchy = {symbol: model[symbol] for symbol in fitted} | dict.fromkeys(negative, {"intercept": 0, "close": -1, "pressure": 0})
Path("patchy").write_text(json.dumps(patchy))
unpriced = {
    **dict.fromkeys(unfitted, "LookupError: the model file has no coefficients for this symbol"),
    **dict.fromkeys(negative, "the model's price isn't finite and positive"),
}

OTHER_CHANGES = ["search=collar", "tie=pressure", "reference=close"]
PERCENTS = ["0", "0.01", "100", "0.03", "2.5", "0.02", "99.99", "0.05"]
combinations = [changes for count in range(4) for changes in itertools.combinations(OTHER_CHANGES, count)]
cases = [(None, changes) for changes in combinations[1:]] + list(zip(PERCENTS, combinations, strict=True))


def expect_day(day, outcome_count):
    plain_rows = expect_plain(day)
    outcomes = Counter((cells[1], cells[5]) for cells in (row.split(",") for row, _ in plain_rows))
    assert len(outcomes) == outcome_count, f"the day should have every kind of outcome, but has {outcomes}"
    print(len(order_rows), "orders:", dict(outcomes))

    with ProcessPoolExecutor(4, multiprocessing.get_context("fork")) as pool:
        new_outcomes = set().union(*pool.map(partial(expect_what_if, day, plain_rows), *zip(*cases)))
    assert new_outcomes == {*outcomes, ("opened", "pressure")}, f"the changes should give every kind of outcome, but give {new_outcomes}"


expect_day(Day("model", [], {}), outcome_count=6)
expect_day(Day("patchy", FALLBACK, unpriced), outcome_count=7)
