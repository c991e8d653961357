// A symbol's tick and collar, and the conversions between its prices and whole ticks.
import decimal
import ./best_prices { Span }
import ./book { Ticks }

pub const max_price = 10_000_000_000

pub type Amount = Decimal(6)
pub type Price = Amount where 0 < it <= max_price
pub type PriceOrZero = Amount where 0 <= it <= max_price

// A reference has two more places than a price, so it can lie exactly between any two ticks.
pub type FineAmount = Decimal(8)
pub type Reference = FineAmount where 0 <= it <= max_price

pub type Hundredths = Decimal(2)
pub type Percent = Hundredths where 0 <= it <= 100

// Reads a number by its value. Returns none if it isn't one, or is too large or too fine for D.
pub fn read_decimal<D: Decimal>(text: Str) -> D? {
  // The first is quicker, but stops at an exponent of three digits.
  D.read(text) else (try decimal.Unbounded.read(text)).to<D>()
}

// A row of the symbols file. The collar includes its bounds, which needn't be whole ticks.
pub data Terms {
  symbol: Text,
  tick: Price,
  collar_low: PriceOrZero,
  collar_high: Price,
  previous_close: Price,
}

pub type Listing { pub readonly terms: Terms, pub readonly collar: Span }
  claim every ticks: Ticks {
    (@collar.low <= ticks <= @collar.high) == @terms.allows(ticks * @terms.tick.units)
  }

pub spec fn Terms.allows(self, units: Int) -> Bool {
  @collar_low.units <= units <= @collar_high.units
}

// Returns none if no whole tick lies inside the collar.
pub fn Listing.of(take terms: Terms) -> Listing? {
  claim if result is some(listing) { listing.terms == old terms }
  claim if result is none {
    every ticks: Ticks { not (old terms).allows(ticks * (old terms).tick.units) }
  }

  low = max(terms.collar_low.units.ceil_div(terms.tick.units), 1)
  high = terms.collar_high.units / terms.tick.units
  if low > high { return none }
  Listing { terms, collar: Span { low, high } }
}

// The same symbol, with a collar that reaches `percent` to either side of the previous close.
// Returns none if no whole tick lies inside that.
pub fn Listing.with_collar(self, percent: Percent) -> Listing? {
  claim if result is some(changed) {
    changed.terms.tick == @terms.tick and every ticks: Ticks {
      (changed.collar.low <= ticks <= changed.collar.high) == @is_near_close(ticks, percent)
    }
  }

  claim if result is none {
    every ticks: Ticks { not @is_near_close(ticks, percent) }
  }

  // Rounding down loses no tick, since the close and every tick are whole Amounts.
  close = @terms.previous_close
  reach = close.mul_div(percent.units, 10_000, :down) else never
  Listing.of(Terms {
    ..@terms,
    collar_low: close - reach,
    collar_high: min(close + reach, max_price),
  })
}

// The tick is an allowed price, and is within exactly `percent` of the previous close.
pub spec fn Listing.is_near_close(self, ticks: Int, percent: Percent) -> Bool {
  units = ticks * @terms.tick.units
  close = @terms.previous_close.units
  close * (10_000 - percent.units) <= units * 10_000 <= close * (10_000 + percent.units)
    and units <= 10_000_000_000 * 1_000_000
}

pub fn Listing.close_as_reference(self) -> Reference {
  claim result.units == @terms.previous_close.units * 100

  FineAmount.units(@terms.previous_close.units * 100)
}

// Returns none if the price isn't a whole tick.
pub fn Listing.ticks_in(self, price: Price) -> Ticks? {
  claim match result {
    some(ticks) => ticks * @terms.tick.units == price.units
    none => price.units % @terms.tick.units != 0
  }

  if price.units % @terms.tick.units != 0 { return none }
  price.units / @terms.tick.units
}

pub fn Listing.price_at(self, ticks: Ticks) -> Price {
  require @collar.low <= ticks <= @collar.high
  claim result.units == ticks * @terms.tick.units

  @terms.tick * ticks
}

// How far a tick is from a reference, in the reference's units.
pub spec fn Listing.distance(self, ticks: Int, reference: Reference) -> Int {
  (ticks * @terms.tick.units * 100 - reference.units).abs()
}

// Returns the tick in `span` that's nearest the reference, or the lower of two that are as near.
pub fn Listing.nearest(self, span: Span, reference: Reference) -> Ticks {
  claim span.low <= result <= span.high
  claim every lower in span.low..result {
    @distance(result, reference) < @distance(lower, reference)
  }

  claim every higher in result..=span.high {
    @distance(result, reference) <= @distance(higher, reference)
  }

  tick = @terms.tick.units * 100
  below = reference.units / tick
  rounded = if reference.units % tick * 2 > tick { below + 1 } else { below }
  rounded.clamp(span.low, span.high)
}

// Writes a price, or a move between two, with as many decimal places as the tick has.
pub fn Listing.price_text(self, price: Amount) -> Text {
  (_, tick_digits) = @terms.tick.text().without_trailing_zeros().cut('.')
  (whole, digits) = price.text().cut('.')
  if tick_digits is some(shown) and digits is some(all) {
    "{whole}.{all.first_bytes(shown.size)}"
  } else {
    whole
  }
}
