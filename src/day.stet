// A day's symbols and their orders, read from CSV files.
import csv
import io
import ./bad_input { BadInput }
import ./book { Book, Quantity, Side, Ticks }
import ./csv_file { BadRow, each_row }
import ./listing { Amount, Listing, Terms, read_decimal }
import ./order_file { OrderFile }
import ./price_cells { read_limit, read_price, read_price_or_zero }

pub data Auction { listing: Listing, book: Book }

// The auctions are in the order of the symbols file.
pub type Day { pub readonly auctions: Map<Text, Auction> = Map() }

// The numbers are text, since csv's own reading of them refuses some spellings, such as 1e+05.
data SymbolRow {
  symbol: Text,
  tick: Text,
  collar_low: Text,
  collar_high: Text,
  previous_close: Text,
}

SymbolRow is csv.Csv

// The price is a limit, or the word "market". An empty one is refused, since a limit that was lost
// would otherwise trade at any price.
data OrderRow { symbol: Text, side: Side, price: Text, quantity: Quantity }

OrderRow is csv.Csv

pub fn Day.read(symbols: Path, orders: [Path]) -> Day {
  read_files(symbols, orders) catch io.Error(e) { fail BadInput { message: e.unquoted() } }
}

fn read_files(symbols: Path, orders: [Path]) -> Day {
  var day = Day {}
  each_row<SymbolRow>(symbols, io.reader(symbols), row => day.add_symbol(row.terms()))

  for file in OrderFile.all(orders) {
    file.read(input => each_row<OrderRow>(file.path, input, row => day.add_order(row)))
  }

  day
}

fn SymbolRow.terms(self) -> Terms {
  Terms {
    symbol: @symbol,
    tick: read_price("tick", @tick),
    collar_low: read_price_or_zero("collar_low", @collar_low),
    collar_high: read_price("collar_high", @collar_high),
    previous_close: read_price("previous_close", @previous_close),
  }
}

fn Day.add_symbol(edit self, terms: Terms) {
  // The symbol starts with its own terms and no orders, and no other symbol is replaced.
  claim if succeeds {
    @auctions.get(terms.symbol) is some(auction)
      and auction.listing.terms == terms
      and auction.book.buys.is_empty()
      and auction.book.sells.is_empty()
  }

  claim every symbol, auction in old @auctions { @auctions.get(symbol) == auction }

  if terms.symbol.is_empty() { fail BadRow { message: "the symbol is empty" } }
  if @auctions.has(terms.symbol) { fail BadRow { message: "the symbol is already listed" } }
  listing = Listing.of(terms) else fail BadRow { message: "no whole tick lies inside the collar" }
  @auctions[terms.symbol] = Auction { listing, book: Book.new() }
}

fn Day.add_order(edit self, row: OrderRow) {
  // The order counts in its own symbol's book at each price that it accepts.
  claim if succeeds {
    (old @auctions).get(row.symbol) is some(was)
      and @auctions.get(row.symbol) is some(now)
      and now.listing == was.listing
      and every price: Ticks {
        units = price * was.listing.terms.tick.units
        now.book.demand(price) == was.book.demand(price) + row.shares_at(:buy, units)
          and now.book.supply(price) == was.book.supply(price) + row.shares_at(:sell, units)
      }
  }

  // No other symbol changes.
  claim every other: Text {
    other == row.symbol or @auctions.get(other) == (old @auctions).get(other)
  }

  edit auction = @auctions.get(row.symbol)
    else fail BadRow { message: "the symbol isn't in the symbols file" }
  limit = read_limit(auction.listing, row.price)
  auction.book.add(row.side, limit, row.quantity) catch _ {
    fail BadRow { message: "this side's quantities add up to more than {Int.max_value()}" }
  }
}

// How many shares the row offers on `side`, at a price in an Amount's units.
spec fn OrderRow.shares_at(self, side: Side, units: Int) -> Int {
  is_in_limit = read_decimal<Amount>(@price) is some(limit)
    and (if side == :buy { units <= limit.units } else { units >= limit.units })
  if @side == side and (@price == "market" or is_in_limit) { @quantity } else { 0 }
}
