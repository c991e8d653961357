// One symbol's orders, and what they would trade at a price. Prices here are counted in ticks.

// The highest price that can be read, in the smallest tick that can.
pub const max_ticks = 10_000_000_000_000_000

pub type Ticks = Int where 1 <= it <= max_ticks
pub type Quantity = Int where it >= 1
pub type Side = buy | sell

// A market order is kept with a limit that every price meets.
pub data Order { limit: Ticks, quantity: Quantity }

pub type Book {
  pub readonly buys: List<Order> = [],
  pub readonly sells: List<Order> = [],
  pub readonly buy_total: Int = 0,
  pub readonly sell_total: Int = 0,
}
  claim @buy_total == @buys.sum(order => order.quantity)
  claim @sell_total == @sells.sum(order => order.quantity)

// One side's orders add up to more than an Int holds.
pub data TooManyShares {}

pub fn Book.new() -> Book {
  claim result.buys.is_empty() and result.sells.is_empty()

  Book {}
}

// Adds an order. One with no limit is a market order.
pub fn Book.add(edit self, side: Side, limit: Ticks?, quantity: Quantity) {
  // The order counts at each price that it accepts, and nothing else changes.
  claim every price: Ticks {
    bought = if succeeds and side == :buy and price <= (limit else price) { quantity } else { 0 }
    sold = if succeeds and side == :sell and price >= (limit else price) { quantity } else { 0 }
    @demand(price) == (old self).demand(price) + bought
      and @supply(price) == (old self).supply(price) + sold
  }

  // An order is only refused if its side's total wouldn't fit.
  claim fails
    == ((if side == :buy { old @buy_total } else { old @sell_total }) + quantity > Int.max_value())

  match side {
    :buy => {
      @buy_total = @buy_total.checked_add(quantity) else fail TooManyShares {}
      @buys.push(Order { limit: limit else max_ticks, quantity })
    }
    :sell => {
      @sell_total = @sell_total.checked_add(quantity) else fail TooManyShares {}
      @sells.push(Order { limit: limit else 1, quantity })
    }
  }
}

// What would happen at a price. The imbalance is positive if buyers are left over, and negative if
// sellers are.
pub data Cross { volume: Int, imbalance: Int }

pub fn Book.cross_at(self, price: Ticks) -> Cross {
  claim result.volume == @volume(price) and result.imbalance == @imbalance(price)

  demand = @buys.sum(order => if order.limit >= price { order.quantity } else { 0 })
  supply = @sells.sum(order => if order.limit <= price { order.quantity } else { 0 })
  Cross { volume: min(demand, supply), imbalance: demand - supply }
}

// The terms that claims use. They're kept apart from the code that they check.

pub spec fn Book.demand(self, price: Int) -> Int {
  @buys.sum(order => if price <= order.limit { order.quantity } else { 0 })
}

pub spec fn Book.supply(self, price: Int) -> Int {
  @sells.sum(order => if price >= order.limit { order.quantity } else { 0 })
}

pub spec fn Book.volume(self, price: Int) -> Int { min(@demand(price), @supply(price)) }

pub spec fn Book.imbalance(self, price: Int) -> Int { @demand(price) - @supply(price) }

// A higher price never adds a buyer, or loses a seller.
pub proof fn Book.curves_are_monotonic(self) {
  claim every low: Int, high: Int {
    if low <= high {
      0 <= @demand(high) <= @demand(low) and 0 <= @supply(low) <= @supply(high)
    }
  }
}
