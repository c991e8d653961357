test "an order trades at its limit, and at any better price" {
  var book = Book.new()
  book.add(:buy, 12, 100)
  book.add(:buy, 10, 50)
  book.add(:sell, 10, 70)

  expect book.cross_at(9) == Cross { volume: 0, imbalance: 150 }
  expect book.cross_at(10) == Cross { volume: 70, imbalance: 80 }
  expect book.cross_at(12) == Cross { volume: 70, imbalance: 30 }
  expect book.cross_at(13) == Cross { volume: 0, imbalance: -70 }
}

test "market orders trade at every price" {
  var book = Book.new()
  book.add(:buy, none, 5)
  book.add(:sell, none, 8)
  expect book.cross_at(each(1, 500, max_ticks)) == Cross { volume: 5, imbalance: -3 }
}

test "an order that would overflow its side's total is refused" {
  side = each(Side.all)
  var book = Book.new()
  book.add(side, 10, Int.max_value())
  expect book.add(side, 10, 1) fails TooManyShares {}
  expect book.cross_at(10).imbalance.abs() == Int.max_value()
}
