// Small generated books, and a slow version of the spec's rules to compare the program with.
import ./book { Book, Side }
import ./listing { Listing, Price, PriceOrZero, Terms }

// With so few prices and sizes, ties are common.
pub type SmallPrice = Int where 1 <= it <= 8
pub type SmallQuantity = Int where 1 <= it <= 3
pub data PlainOrder { side: Side, limit: SmallPrice?, quantity: SmallQuantity }

// Above every limit, so it stands for all higher prices.
pub const top_price = 12

pub fn buy(quantity: SmallQuantity, limit: SmallPrice?) -> PlainOrder {
  PlainOrder { side: :buy, limit, quantity }
}

pub fn sell(quantity: SmallQuantity, limit: SmallPrice?) -> PlainOrder {
  PlainOrder { side: :sell, limit, quantity }
}

pub fn book_of(orders: [PlainOrder]) -> Book {
  var book = Book.new()
  for order in orders { book.add(order.side, order.limit, order.quantity) }
  book
}

pub data Level { price: Int, volume: Int, imbalance: Int }

pub fn level_at(orders: [PlainOrder], price: Int) -> Level {
  var bought = 0, sold = 0
  for order in orders {
    limit = order.limit else price
    if order.side == :buy and limit >= price { bought += order.quantity }
    if order.side == :sell and limit <= price { sold += order.quantity }
  }

  Level { price, volume: min(bought, sold), imbalance: bought - sold }
}

pub fn most_volume(orders: [PlainOrder], low: Int = 1, high: Int = top_price) -> List<Level> {
  levels = List.filled_by(high - low + 1, index => level_at(orders, low + index))
  levels.filter(level => levels.all(other => other.volume <= level.volume))
}

pub fn least_imbalance(levels: [Level]) -> List<Level> {
  levels.filter(level => levels.all(other => other.imbalance.abs() >= level.imbalance.abs()))
}

pub fn terms(tick: Price, collar_low: PriceOrZero, collar_high: Price) -> Terms {
  Terms { symbol: "ACME", tick, collar_low, collar_high, previous_close: 1 }
}

pub fn listed(tick: Price, collar_low: PriceOrZero, collar_high: Price) -> Listing {
  Listing.of(terms(tick, collar_low, collar_high)) else panic("the collar holds no tick")
}

// The tick is 1, and today's collar is from 3 to 6.
pub fn closed_at(previous_close: Price) -> Listing {
  Listing.of(Terms { ..terms(1, 3, 6), previous_close }) else panic("the collar holds a tick")
}
