import ./plain { PlainOrder, SmallPrice, book_of, buy, sell }

test "the most volume wins, even with a larger imbalance" {
  book = book_of([buy(1, 5), buy(3, 4), buy(3, 4), sell(2, 4)])
  expect find(book) == Span { low: 4, high: 4 }
}

test "the smallest imbalance wins among equal volumes" {
  expect find(book_of([buy(2, 6), buy(1, 4), sell(2, 3)])) == Span { low: 5, high: 6 }
}

test "imbalances of the same size tie, whichever side they're on" {
  book = book_of([buy(2, 6), buy(1, 4), sell(2, 3), sell(1, 5)])
  expect find(book) == Span { low: 3, high: 6 }
}

test "market orders alone tie at every price" {
  expect find(book_of([buy(2, none), sell(1, none)])) == Span { low: 1, high: max_ticks }
}

test "the best price can be the lowest or the highest there is" {
  price = each(1, max_ticks)
  var book = Book.new()
  book.add(:buy, price, each(1, Int.max_value()))
  book.add(:sell, price, each(1, Int.max_value()))
  expect find(book) == Span { low: price, high: price }
}

test "it agrees with trying every price" (orders: List<PlainOrder>) {
  tied = plain.least_imbalance(plain.most_volume(orders)).map(level => level.price)
  best = find(book_of(orders))
  for price in 1..=plain.top_price { expect tied.has(price) == (best.low <= price <= best.high) }
}

test "it agrees with trying every price in a span" (
  orders: List<PlainOrder>,
  bound: SmallPrice,
  other_bound: SmallPrice,
) {
  (low, high) = (min(bound, other_bound), max(bound, other_bound))
  tied = plain.least_imbalance(plain.most_volume(orders, low, high)).map(level => level.price)
  best = find(book_of(orders), Span { low, high })
  for price in 1..=plain.top_price { expect tied.has(price) == (best.low <= price <= best.high) }
}
