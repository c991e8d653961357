// A day's symbols and their orders, read from CSV files.
import csv
import decimal { Unbounded }
import io
import system
import ./bad_input { BadInput }
import ./book { Book, Quantity, Side, Ticks }
import ./listing { Amount, Listing, Price, PriceOrZero, Terms, read_decimal }
import ./order_file { OrderFile }

pub data Auction { listing: Listing, book: Book }

// The auctions are in the order of the symbols file.
pub type Day { pub readonly auctions: Map<Text, Auction> = Map() }

// The numbers are text, since csv's own reading of them refuses some spellings, such as 1e+05.
data SymbolRow {
  symbol: Text,
  tick: Text,
  collar_low: Text,
  collar_high: Text,
  previous_close: Text,
}

SymbolRow is csv.Csv

// The price is a limit, or the word "market". An empty one is refused, since a limit that was lost
// would otherwise trade at any price.
data OrderRow { symbol: Text, side: Side, price: Text, quantity: Quantity }

OrderRow is csv.Csv

pub table Problem | message: Str {
  no_symbol       | "the symbol is empty"
  repeated_symbol | "the symbol is already listed"
  empty_collar    | "no whole tick lies inside the collar"
  unknown_symbol  | "the symbol isn't in the symbols file"
  bad_price       | "the price must be market, or above 0 and at most 10000000000, with up to 6 decimal places"
  off_tick        | "the price isn't a whole tick"
  too_many_shares | "this side's quantities add up to more than 9223372036854775807"
}

// The message names the column.
data BadNumber { message: Text }

pub fn Day.read(symbols: Path, orders: [Path]) -> Day {
  read_files(symbols, orders) catch io.Error(e) { fail BadInput { message: e.unquoted() } }
}

fn read_files(symbols: Path, orders: [Path]) -> Day {
  var day = Day {}
  each_row<SymbolRow>(symbols, io.reader(symbols), row => day.add_symbol(row.terms()))

  for file in OrderFile.all(orders) {
    file.read(input => each_row<OrderRow>(file.path, input, row => day.add_order(row)))
  }

  day
}

fn SymbolRow.terms(self) -> Terms {
  Terms {
    symbol: @symbol,
    tick: read_price("tick", @tick),
    collar_low: read_number("collar_low", @collar_low, "0 to 10000000000"),
    collar_high: read_price("collar_high", @collar_high),
    previous_close: read_price("previous_close", @previous_close),
  }
}

fn read_price(column: Str, cell: Str) -> Price {
  range = "more than 0 and at most 10000000000"
  Price.of(read_number(column, cell, range)) else fail must_be(column, range)
}

const well_formed = "a number with at most 6 decimal places"
const blanks = ascii_set(" \t")

fn read_number(column: Str, cell: Str, range: Str) -> PriceOrZero {
  if cell.is_empty() {
    fail BadNumber { message: "{column}: is empty, but must be {well_formed}" }
  }

  text = cell.trim_chars(blanks)
  if read_decimal<Amount>(text) is some(amount) {
    return PriceOrZero.of(amount) else fail must_be(column, range)
  }

  is_out_of_range = Unbounded.read(text) is some(number)
    and (number.is_negative or number.compare(Unbounded.of_int(10_000_000_000)) > 0)
  fail must_be(column, if is_out_of_range { range } else { well_formed })
}

fn must_be(column: Str, rule: Str) -> BadNumber {
  BadNumber { message: "{column}: must be {rule}" }
}

fn Day.add_symbol(edit self, terms: Terms) {
  // The symbol starts with its own terms and no orders, and no other symbol is replaced.
  claim if succeeds {
    @auctions.get(terms.symbol) is some(auction)
      and auction.listing.terms == terms
      and auction.book.buys.is_empty()
      and auction.book.sells.is_empty()
  }

  claim every symbol, auction in old @auctions { @auctions.get(symbol) == auction }

  if terms.symbol.is_empty() { fail Problem.no_symbol }
  if @auctions.has(terms.symbol) { fail Problem.repeated_symbol }
  listing = Listing.of(terms) else fail Problem.empty_collar
  @auctions[terms.symbol] = Auction { listing, book: Book.new() }
}

fn Day.add_order(edit self, row: OrderRow) {
  // The order counts in its own symbol's book at each price that it accepts.
  claim if succeeds {
    (old @auctions).get(row.symbol) is some(was)
      and @auctions.get(row.symbol) is some(now)
      and now.listing == was.listing
      and every price: Ticks {
        units = price * was.listing.terms.tick.units
        now.book.demand(price) == was.book.demand(price) + row.shares_at(:buy, units)
          and now.book.supply(price) == was.book.supply(price) + row.shares_at(:sell, units)
      }
  }

  // No other symbol changes.
  claim every other: Text {
    other == row.symbol or @auctions.get(other) == (old @auctions).get(other)
  }

  edit auction = @auctions.get(row.symbol) else fail Problem.unknown_symbol
  limit = read_limit(auction.listing, row.price)
  auction.book.add(row.side, limit, row.quantity) catch _ { fail Problem.too_many_shares }
}

// How many shares the row offers on `side`, at a price in an Amount's units.
spec fn OrderRow.shares_at(self, side: Side, units: Int) -> Int {
  is_in_limit = read_decimal<Amount>(@price) is some(limit)
    and (if side == :buy { units <= limit.units } else { units >= limit.units })
  if @side == side and (@price == "market" or is_in_limit) { @quantity } else { 0 }
}

// Returns none for a market order.
fn read_limit(listing: Listing, text: Str) -> Ticks? {
  if text == "market" { return none }
  amount = read_decimal<Amount>(text) else fail Problem.bad_price
  price = Price.of(amount) else fail Problem.bad_price
  listing.ticks_in(price) else fail Problem.off_tick
}

fn each_row<T: csv.Csv + Owned>(
  file: Path,
  take input: io.Reader,
  handle: fn(T) fails Problem | BadNumber,
) {
  var rows = csv.named_line_reader(',')
  input.each_line(line => {
    match rows.add_line(line) {
      :row => {
        row = rows.decode<T>() catch e { fail bad_line(file, rows.line, cell_problem(e)) }
        handle(row) catch e {
          match e {
            Problem(problem) => fail bad_line(file, rows.line, problem.message)
            BadNumber(number) => fail bad_line(file, rows.line, number.message)
          }
        }
      }
      :need_input => {}
      :invalid(kind) => fail bad_line(file, rows.error_line(), kind.message().text())
    }
  })

  if rows.end() is :invalid(kind) {
    fail bad_line(file, rows.error_line(), kind.message().text())
  }

  // A file that's empty, or whose only row was taken for its header, has had no row to check.
  for column in csv.column_names<T>() {
    if not rows.names.has(column) {
      fail BadInput { message: "{file}: the header has no column named {column}" }
    }
  }
}

fn bad_line(file: Path, line: Int, message: Str) -> BadInput {
  BadInput { message: "{file}: line {line}: {message}" }
}

fn cell_problem(error: csv.RecordError) -> Text {
  hint = if error.hint.is_empty() { "" } else { " ({error.hint})" }
  "{error.column}: {error.message.text()}{hint}"
}
