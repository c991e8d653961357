// Reads the prices in a row's cells, by their value.
import decimal { Unbounded }
import ./book { Ticks }
import ./csv_file { BadRow }
import ./listing { Amount, Listing, Price, PriceOrZero, max_price, read_decimal }

const well_formed = "a number with at most 6 decimal places"
const blanks = ascii_set(" \t")

// Reads a price in the symbols file.
pub fn read_price(column: Str, cell: Str) -> Price {
  if read_number(column, cell) is some(number) and Price.of(number) is some(price) { return price }
  fail must_be(column, "more than 0 and at most {max_price}")
}

pub fn read_price_or_zero(column: Str, cell: Str) -> PriceOrZero {
  read_number(column, cell) else fail must_be(column, "0 to {max_price}")
}

// Returns none for a number that's out of range, even if it also has too many places.
fn read_number(column: Str, cell: Str) -> PriceOrZero? {
  if cell.is_empty() {
    fail BadRow { message: "{column}: is empty, but must be {well_formed}" }
  }

  text = cell.trim_chars(blanks)
  if read_decimal<Amount>(text) is some(amount) { return PriceOrZero.of(amount) }

  is_out_of_range = Unbounded.read(text) is some(number)
    and (number.is_negative or number.compare(Unbounded.of_int(max_price)) > 0)
  if not is_out_of_range { fail must_be(column, well_formed) }
  none
}

fn must_be(column: Str, rule: Str) -> BadRow { BadRow { message: "{column}: must be {rule}" } }

// Reads an order's price. Returns none for a market order.
pub fn read_limit(listing: Listing, cell: Str) -> Ticks? {
  if cell == "market" { return none }
  amount = read_decimal<Amount>(cell) else fail bad_limit()
  price = Price.of(amount) else fail bad_limit()
  listing.ticks_in(price) else fail BadRow { message: "the price isn't a whole tick" }
}

fn bad_limit() -> BadRow {
  BadRow {
    message: "the price must be market, or above 0 and at most {max_price}, with up to 6 decimal places",
  }
}
