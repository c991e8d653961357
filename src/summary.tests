import ./auction { Opening }
import ./listing { Price }

fn opened(price: Price, volume: Int = 1) -> Outcome {
  :opened(Opening { price, volume, imbalance: 0, rule: :volume })
}

// Each pair has today's outcome, and then the changed one.
fn row(pairs: [(Outcome, Outcome)]) -> Text {
  var summary = Summary.new()
  for (today, changed) in pairs { summary.add(Comparison { today, changed }) }
  summary.columns().map(((_, cell)) => cell).join(",")
}

test "a day with no moves has no mean or largest" {
  expect row([]) == "0,0,0,0,0,0,0,0,0,,"
  expect row([(:no_cross, :no_cross), (:outside_collar, :outside_collar)]) == "2,0,0,0,0,0,2,0,0,,"
  expect row([(:outside_collar, opened(10, 7))]) == "1,0,0,0,1,0,0,0,7,,"
  expect row([(opened(10, 7), :outside_collar)]) == "1,0,0,0,0,1,0,0,-7,,"
}

test "a symbol that's undecided on either side adds no volume" {
  other = each(opened(10, 7), :outside_collar, :tied)
  expect row([(:tied, other), (other, :tied)]) == "2,0,0,0,0,0,0,2,0,,"
}

test "a move that rounds to 0.00 still counts by its sign" {
  expect row([(opened(30_000.01), opened(30_000))]) == "1,0,1,0,0,0,0,0,0,0.00,0.00"
  expect row([(opened(30_000), opened(30_000.01))]) == "1,1,0,0,0,0,0,0,0,0.00,0.00"
}

// The fall is exactly 3.125, and half of that would round to 1.56.
test "the mean is of the moves as printed, without signs and with zeros" {
  expect row([(opened(32), opened(31.99)), (opened(5), opened(5))]) == "2,0,1,1,0,0,0,0,0,1.57,3.13"
}

test "the largest totals are exact" {
  pair = (opened(0.000001, Int.max_value()), opened(10_000_000_000))
  expect row([pair, pair])
    == "2,2,0,0,0,0,0,0,-18446744073709551612,99999999999999990000.00,99999999999999990000.00"
}
