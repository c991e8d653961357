// Finds the prices that execute the most volume, and of those the ones with the smallest imbalance.
//
// As the price rises, demand only falls and supply only grows. So prices get better up to where the
// imbalance changes sign, and worse after it, and the best ones form one run. Bisection finds that
// run without sorting the orders or visiting every tick.
import ./book { Book, Cross, Ticks, max_ticks }

// Every tick from low to high.
pub data Span { low: Ticks, high: Ticks } where low <= high

pub const all_prices = Span { low: 1, high: max_ticks }

pub spec fn beats(book: Book, price: Int, other: Int) -> Bool {
  book.volume(price) > book.volume(other)
    or (book.volume(price) == book.volume(other)
      and book.imbalance(price).abs() < book.imbalance(other).abs())
}

// Only the prices in `searched` compete.
pub fn find(book: Book, searched: Span = all_prices) -> Span {
  claim searched.low <= result.low and result.high <= searched.high

  // No price beats those in the result, and they beat all the others.
  claim every price in searched.low..=searched.high { not beats(book, price, result.low) }
  claim every price in searched.low..=searched.high {
    (result.low <= price <= result.high) == not beats(book, result.low, price)
  }

  proof book.curves_are_monotonic()

  // One of the two prices around the change of sign is among the best, or both are.
  turn = last_price_over(book, searched, -1)
  below = book.cross_at(max(turn, searched.low))
  above = book.cross_at(min(turn + 1, searched.high))
  lowest = if is_better(above, below) { above } else { below }
  highest = if is_better(below, above) { below } else { above }

  // Prices with the same imbalance have the same demand and supply, so they tie.
  Span {
    low: last_price_over(book, searched, lowest.imbalance) + 1,
    high: last_price_over(book, searched, highest.imbalance - 1),
  }
}

fn is_better(cross: Cross, other: Cross) -> Bool {
  (cross.volume, -cross.imbalance.abs()) > (other.volume, -other.imbalance.abs())
}

// Returns the highest price whose imbalance is over `threshold`, or the one just below `searched`
// if there's none.
fn last_price_over(book: Book, searched: Span, threshold: Int) -> Int {
  claim searched.low - 1 <= result <= searched.high
  claim every price in searched.low..=searched.high {
    (price <= result) == (book.imbalance(price) > threshold)
  }

  // The imbalance never rises with the price, so one price settles all those on one side of it.
  proof book.curves_are_monotonic()

  var over = searched.low - 1, not_over = searched.high + 1
  while not_over - over > 1 {
    invariant over < searched.low or book.imbalance(over) > threshold
    invariant not_over > searched.high or book.imbalance(not_over) <= threshold

    middle = (over + not_over) / 2
    if book.cross_at(middle).imbalance > threshold { over = middle } else { not_over = middle }
  }

  over
}
