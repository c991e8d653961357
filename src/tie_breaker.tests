import system { FakeDisk }
import ./auction { Opening, Rules }
import ./fair_value { FairValue }
import ./plain { PlainOrder, buy, sell }
import ./references { good_model }

with Fs, Disk, FileInfo = FakeDisk.new()

// The tick is 1, the collar is from 3 to 6, and the previous close is 1.
fn compared(orders: [PlainOrder], changes: Changes, fallback: Fallback = :off) -> Comparison {
  var tie_breaker = TieBreaker { references: good_model(), fallback }
  auction = Auction { listing: plain.listed(1, 3, 6), book: plain.book_of(orders) }
  tie_breaker.decide(auction, changes)
}

test "a tie on both sides gets one answer, though the model would change its mind" {
  FairValue.reference_price.answer_next(:ok(:price(4.0)))  // A second call would get another.
  comparison = compared([buy(1, 6), sell(1, 3)], Changes { rules: Rules { search: :collar } })
  expect comparison.today is :opened(opening) and opening.price == 4
  expect comparison.changed == comparison.today
  expect FairValue.reference_price.calls.size == 1
}

test "a model that gives no reference isn't asked again for the other side" {
  FairValue.reference_price.answer_next(:ok(:no_price))
  expect compared([buy(1, 6), sell(1, 3)], Changes { rules: Rules { search: :collar } })
    == Comparison { today: :tied, changed: :tied }
  expect FairValue.reference_price.calls.size == 1
}

test "the model isn't asked about a changed tie that the close or pressure settles" {
  changes = Changes.read("search=collar,{each("reference=close", "tie=pressure")}")
  expect not compared([buy(3, none), sell(1, 4), sell(1, 8)], changes).is_undecided()
  expect FairValue.reference_price never called
}

test "one answer with no price lets both sides fall back" {
  FairValue.reference_price.answer_next(:ok(:no_price))
  comparison = compared([buy(1, 6), sell(1, 3)], Changes.read("search=collar"), :close)
  expect comparison.today is :opened(opening) and opening.price == 3 and opening.rule is :close
  expect comparison.changed == comparison.today
  expect FairValue.reference_price.calls.size == 1
}

test "only the changed side falls back, if only it needs the model" {
  FairValue.reference_price.answer_next(:ok(:no_price))
  comparison =
    compared([buy(3, none), sell(1, 4), sell(1, 8)], Changes.read("search=collar"), :close)
  expect comparison == Comparison {
    today: :opened(Opening { price: 6, volume: 1, imbalance: 2, rule: :collar }),
    changed: :opened(Opening { price: 4, volume: 1, imbalance: 2, rule: :close }),
  }
}

test "neither side falls back if the model can't be reloaded" {
  for _ in 0..6 { FairValue.reference_price.answer_next(:ok(:not_loaded)) }
  expect compared([buy(1, 6), sell(1, 3)], Changes.read("search=collar"), :close)
    == Comparison { today: :tied, changed: :tied }
}
