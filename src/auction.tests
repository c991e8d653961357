import ./listing { Amount, FineAmount }
import ./plain { PlainOrder, SmallPrice, book_of, buy, listed, sell }

// The tick is 1, and the collar is from 3 to 6.
fn outcome(orders: [PlainOrder], reference: Reference? = none, rules: Rules = Rules {}) -> Outcome {
  uncross(listed(1, 3, 6), book_of(orders), reference, rules)
}

fn opened(price: Price, volume: Int, imbalance: Int, rule: Rule) -> Outcome {
  :opened(Opening { price, volume, imbalance, rule })
}

test "volume and then imbalance decide without a reference" {
  expect outcome([buy(3, 4), sell(2, 4)]) == opened(4, 2, 1, :volume)
  expect outcome([buy(2, 5), buy(1, 4), sell(2, 3)]) == opened(5, 2, 0, :imbalance)
}

test "a tie goes to the price nearest the reference, and to the lower of two" {
  orders = [buy(2, 6), sell(2, 4)]
  expect outcome(orders) == :tied
  expect outcome(orders, 5.51) == opened(6, 2, 0, :reference)
  expect outcome(orders, 5.5) == opened(5, 2, 0, :reference)
  expect outcome(orders, 1) == opened(4, 2, 0, :reference)
}

test "the nearest tied price is clamped into the collar" {
  orders = [buy(2, none), sell(2, none)]
  expect outcome(orders, 0) == opened(3, 2, 0, :collar)
  expect outcome(orders, 10_000_000_000) == opened(6, 2, 0, :collar)
}

test "the collar is named if it leaves one tied price, even the one nearest the reference" {
  expect outcome([buy(2, 8), sell(2, 6)], each(none, 6, 8)) == opened(6, 2, 0, :collar)
  expect outcome([buy(2, 8), sell(2, 5)], 6.5) == opened(6, 2, 0, :reference)
  expect outcome([buy(2, 8), sell(2, 5)], 6.51) == opened(6, 2, 0, :collar)
}

test "a best price outside the collar opens at the edge, with the edge's figures" {
  expect outcome([buy(3, 8), sell(1, 4), sell(2, 7)]) == opened(6, 1, 2, :collar)
  expect outcome([sell(3, 1), buy(1, 5), buy(2, 1)]) == opened(3, 1, -2, :collar)
}

test "the edge wins over a tick in the collar that trades the same and is nearer the reference" {
  listing = listed(0.01, 9, 11)
  var above = Book.new()
  above.add(:buy, none, 300)
  above.add(:sell, 950, 100)
  above.add(:sell, 50_000, 1)
  expect above.cross_at(1000) == above.cross_at(1100)
  expect uncross(listing, above, each(none, 10)) == opened(11, 100, 200, :collar)

  var below = Book.new()
  below.add(:sell, none, 300)
  below.add(:buy, 1050, 100)
  below.add(:buy, 1, 1)
  expect below.cross_at(1000) == below.cross_at(900)
  expect uncross(listing, below, each(none, 10)) == opened(9, 100, -200, :collar)
}

test "a symbol stays unopened if nothing can trade" {
  expect outcome([]) == :no_cross
  expect outcome([buy(1, none)]) == :no_cross
  expect outcome([buy(1, 4), sell(1, 5)], 4) == :no_cross
  expect outcome([buy(1, 8), sell(1, 7)], 4) == :outside_collar
}

const in_collar = Rules { search: :collar }

test "if only the collar's ticks compete, the step that leaves one of them is named" {
  expect outcome([buy(3, 8), sell(1, 6), sell(1, 8)], none, in_collar) == opened(6, 1, 2, :volume)
  expect outcome([buy(3, 8), buy(1, 5), sell(1, 4), sell(1, 8)], none, in_collar)
    == opened(6, 1, 2, :imbalance)
  expect uncross(listed(1, 5, 5), book_of([buy(2, none), sell(2, none)]), none, in_collar)
    == opened(5, 2, 0, :volume)
}

test "if only the collar's ticks compete, a better price outside doesn't settle their tie" {
  orders = [buy(3, none), sell(1, 4), sell(1, 8)]
  expect outcome(orders) == opened(6, 1, 2, :collar)
  expect outcome(orders, none, in_collar) == :tied
  expect outcome(orders, 5, in_collar) == opened(5, 1, 2, :reference)
  expect outcome(orders, 8, in_collar) == opened(6, 1, 2, :reference)
}

test "if only the collar's ticks compete, a cross outside it is still reported" {
  expect outcome([buy(1, 8), sell(1, 7)], none, in_collar) == :outside_collar
  expect outcome([buy(1, 4), sell(1, 5)], none, in_collar) == :no_cross
}

const by_pressure = Rules { tie: :pressure }

test "pressure takes the highest tied price for buyers, and the lowest for sellers" {
  reference: Reference? = each(none, 1, 9)
  expect outcome([buy(3, 5), sell(1, 4)], reference, by_pressure) == opened(5, 1, 2, :pressure)
  expect outcome([buy(1, 5), sell(3, 4)], reference, by_pressure) == opened(4, 1, -2, :pressure)
}

test "a tie that's balanced, or has both sides over, goes on to the reference" {
  expect outcome([buy(1, 6), sell(1, 3)], none, by_pressure) == :tied

  // Sellers are only left over above the collar.
  orders = [buy(2, 8), buy(1, 6), sell(2, 3), sell(1, 7)]
  expect outcome(orders, 4, by_pressure) == opened(4, 2, 1, :reference)
  expect outcome(orders, 4, Rules { search: :collar, tie: :pressure }) == opened(6, 2, 1, :pressure)
}

test "the collar is named if it moves pressure's choice, or leaves one tied price" {
  expect outcome([buy(3, none), sell(1, 4)], none, by_pressure) == opened(6, 1, 2, :collar)
  expect outcome([buy(1, 8), sell(3, 6)], none, by_pressure) == opened(6, 1, -2, :collar)
}

test "a market buy presses past the highest price, unless no tick lies beyond it" {
  book = book_of([buy(3, none), sell(1, 4)])
  (tick, rule): (Price, Rule) = each((1, :collar), (0.000001, :pressure))
  expect uncross(listed(tick, 0, 10_000_000_000), book, none, by_pressure)
    == opened(10_000_000_000, 1, 2, rule)
}

// The spec's steps, in its order, over every price. The tick is 0.05.
fn by_the_spec(
  orders: [PlainOrder],
  low: Int,
  high: Int,
  reference_cents: Int,
  rules: Rules,
) -> Outcome {
  everywhere = plain.most_volume(orders)
  if everywhere[0].volume == 0 { return :no_cross }

  by_volume = if rules.search is :collar {
    plain.most_volume(orders, low, high)
  } else {
    everywhere
  }

  by_imbalance = plain.least_imbalance(by_volume)
  tied = by_imbalance.map(level => level.price)
  buyers_press = rules.tie is :pressure and by_imbalance.all(level => level.imbalance > 0)
  sellers_press = rules.tie is :pressure and by_imbalance.all(level => level.imbalance < 0)
  nearest = tied.sorted_by(price => ((price * 5 - reference_cents).abs(), price))[0]
  winner = if buyers_press {
    tied[tied.size - 1]
  } else if sellers_press {
    tied[0]
  } else {
    nearest
  }

  level = plain.level_at(orders, winner.clamp(low, high))
  if level.volume == 0 { return :outside_collar }

  rule: Rule = if level.price != winner {
    :collar
  } else if by_volume.size == 1 {
    :volume
  } else if tied.size == 1 {
    :imbalance
  } else if tied.count(price => low <= price <= high) == 1 {
    :collar
  } else if buyers_press or sellers_press {
    :pressure
  } else {
    :reference
  }

  opened(Amount.units(level.price * 50_000), level.volume, level.imbalance, rule)
}

type SmallCents = Int where 0 <= it <= 60

test "it agrees with following the spec step by step" (
  orders: List<PlainOrder>,
  bound: SmallPrice,
  other_bound: SmallPrice,
  reference_cents: SmallCents,
) {
  (low, high) = (min(bound, other_bound), max(bound, other_bound))
  listing = listed(0.05, Amount.units(low * 50_000), Amount.units(high * 50_000))
  rules = Rules { search: each(Search.all), tie: each(TieStep.all) }
  expected = by_the_spec(orders, low, high, reference_cents, rules)
  reference = FineAmount.units(reference_cents * 1_000_000)
  expect uncross(listing, book_of(orders), reference, rules) == expected

  // A reference is only asked for when it could move the price.
  if by_the_spec(orders, low, high, 0, rules) == by_the_spec(orders, low, high, 60, rules) {
    expect uncross(listing, book_of(orders), none, rules) == expected
  } else {
    expect uncross(listing, book_of(orders), none, rules) == :tied
  }
}
