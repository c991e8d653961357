"""The fair-value model: a linear fit for each symbol. It answers the port in fair_value.stet.

    reference = intercept + close * previous_close + pressure * (buys - sells) / (buys + sells)

The model file is a JSON object that gives those three coefficients for each symbol.
"""
from __future__ import annotations

import json
import math
from dataclasses import dataclass, fields
from decimal import Decimal

from stet import Answer, Features


@dataclass(frozen=True)
class Coefficients:
    intercept: float
    close: float
    pressure: float

    @staticmethod
    def read(symbol: str, entry: object) -> Coefficients:
        if not isinstance(entry, dict) or entry.keys() != set(COEFFICIENT_NAMES):
            raise ValueError(f"{symbol} must have exactly these coefficients: {', '.join(COEFFICIENT_NAMES)}")
        for name, value in entry.items():
            if not isinstance(value, float) or not math.isfinite(value):
                raise ValueError(f"{symbol}'s {name} must be a finite number")
        return Coefficients(**entry)


COEFFICIENT_NAMES = [field.name for field in fields(Coefficients)]


def without_repeats(pairs: list[tuple[str, object]]) -> dict[str, object]:
    """Builds a JSON object. Left to itself, json would keep the last of two fits for a symbol."""
    members = {}
    for name, value in pairs:
        if name in members:
            raise ValueError(f"{name} appears twice")
        members[name] = value
    return members


def as_written(number: float) -> Decimal:
    """The shortest decimal that reads back as this float, such as 0.1."""
    return Decimal(repr(number))


class Model:
    """Never changes once it's loaded, so any thread may use it, and a reload loses nothing."""

    def __init__(self, coefficients: dict[str, Coefficients]):
        self.coefficients = coefficients

    @staticmethod
    def load(contents: bytes) -> Model:
        entries = json.loads(contents, parse_int=float, object_pairs_hook=without_repeats)
        if not isinstance(entries, dict):
            raise ValueError("the model must be a JSON object with a member for each symbol")
        return Model({symbol: Coefficients.read(symbol, entry) for symbol, entry in entries.items()})

    def reference_price(self, symbol: str, features: Features) -> float | None:
        """Returns None if the formula isn't finite and positive."""
        fit = self.coefficients.get(symbol)
        if fit is None:
            raise LookupError("the model file has no coefficients for this symbol")

        # In floats, a price that's meant to lie halfway between two ticks can land beside that point,
        # and go to the higher tick. So work in decimals, and round only once.
        price = as_written(fit.intercept) + as_written(fit.close) * as_written(features.previous_close)
        total = features.buy_quantity + features.sell_quantity
        if total:
            price += as_written(fit.pressure) * (features.buy_quantity - features.sell_quantity) / total
        rounded = float(price)
        return rounded if 0 < rounded < math.inf else None


loaded: Model | None = None


def load(contents: bytes) -> None:
    global loaded
    loaded = Model.load(contents)


def reference_price(symbol: str, features: Features) -> Answer:
    if loaded is None:
        return Answer.not_loaded
    price = loaded.reference_price(symbol, features)
    return Answer.no_price if price is None else Answer.price(price)


def ping() -> None:
    pass
