import ./auction { Opening }

fn bps(from: Price, to: Price) -> Text { bps_text(move_between(from, to).bps_hundredths) }

test "a move is measured against today's price" {
  expect move_between(10.50, 10.20) == Move { amount: -0.30, bps_hundredths: -28_571 }
  expect bps(10, 10.10) == "100.00" and bps(10.10, 10) == "-99.01"
}

test "halves round away from zero" {
  expect bps(32, 32.01) == "3.13" and bps(32, 31.99) == "-3.13"
  expect bps(2, 2.000001) == "0.01" and bps(2, 1.999999) == "-0.01"
}

test "a fall that rounds to nothing has no sign" {
  expect bps(2.000001, 2) == "0.00" and bps(10, 10) == "0.00"
}

test "the largest moves are exact" {
  expect bps(0.000001, 10_000_000_000) == "99999999999999990000.00"
  expect bps(10_000_000_000, 0.000001) == "-10000.00"
}

test "there's only a move if the symbol opens both ways" {
  opened: Outcome = :opened(Opening { price: 10, volume: 1, imbalance: 0, rule: :volume })
  other: Outcome = each(:no_cross, :outside_collar, :tied)
  expect Comparison { today: opened, changed: opened }.move() is not none
  expect Comparison { today: opened, changed: other }.move() is none
  expect Comparison { today: other, changed: opened }.move() is none
}
