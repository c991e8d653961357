import ./auction { Opening }
import ./listing { Price, Terms }
import ./plain { PlainOrder, book_of, buy, closed_at, sell }

test "each change is read, and they combine in any order" {
  expect Changes.read("collar=0") == Changes { collar: 0 }
  expect Changes.read("collar=100.00") == Changes { collar: 100 }
  expect Changes.read("collar={each("1.5", "1.500", "15e-1", "0.15e+0001")}")
    == Changes { collar: 1.5 }
  expect Changes.read("search=collar") == Changes { rules: Rules { search: :collar } }
  expect Changes.read("tie=pressure") == Changes { rules: Rules { tie: :pressure } }
  expect Changes.read("reference=close") == Changes { reference: :close }

  all_four = each(
    "collar=0.01,search=collar,tie=pressure,reference=close",
    "reference=close,tie=pressure,search=collar,collar=0.01",
  )

  expect Changes.read(all_four)
    == Changes { collar: 0.01, rules: Rules { search: :collar, tie: :pressure }, reference: :close }
}

fn expect_refusal(list: Str, change: Str, problem: Problem) {
  expect Changes.read(list) fails BadInput { message }
    and message == "--what-if: the change \"{change}\" {problem.message}"
}

test "an empty change is refused" {
  expect_refusal(each("", ",", "collar=1,", ",collar=1", "collar=1,,tie=pressure"), "", :empty)
}

test "an unknown change is quoted" {
  change = each("collar", "tie=reference", "search=", "Tie=pressure", " tie=pressure", "é=1")
  expect_refusal("reference=close,{change}", change, :unknown)
}

test "a repeated change is quoted, whatever its value" {
  change = each("collar=0", "search=collar", "tie=pressure", "reference=close")
  expect_refusal("{change},{change}", change, :repeated)
  expect_refusal("collar=1,tie=pressure,collar=2", "collar=2", :repeated)
}

test "a percentage that's out of range, or too fine, is quoted" {
  change = "collar={each("", "100.01", "-0.01", "1.001", "2%", "nan", "99999999999999999999")}"
  expect_refusal(change, change, :bad_percent)
}

fn price_of(outcome: Outcome) -> Price? {
  if outcome is :opened(opening) { opening.price } else { none }
}

test "a changed collar replaces today's, even if it's wider" {
  book = book_of([buy(2, 8), sell(1, 4), sell(1, 8)])
  expect Changes { collar: 60 }.outcome(closed_at(5), book, none)
    == :opened(Opening { price: 8, volume: 2, imbalance: 0, rule: :volume })
  expect Changes { collar: 0 }.outcome(closed_at(5), book, none)
    == :opened(Opening { price: 5, volume: 1, imbalance: 1, rule: :collar })
}

test "a collar that holds no tick is only blamed if orders cross" {
  changes = Changes { collar: 2, rules: Rules { search: each(:everywhere, :collar) } }
  expect changes.outcome(closed_at(4.5), book_of([buy(1, 5), sell(1, 4)]), none) == :outside_collar
  expect changes.outcome(closed_at(4.5), book_of([buy(1, 4), sell(1, 5)]), none) == :no_cross
}

test "the previous close replaces the model's reference, and halfway goes to the lower tick" {
  book = book_of([buy(1, 6), sell(1, 3)])
  changes = Changes { reference: :close }
  expect price_of(changes.outcome(closed_at(4.5), book, each(none, 6))) == 4
  expect price_of(changes.outcome(closed_at(4.500001), book, each(none, 6))) == 5
}

test "the previous close keeps digits that a float would lose" {
  terms = Terms { ..plain.terms(0.000001, 0, 10_000_000_000), previous_close: 9999999999.999997 }
  listing = Listing.of(terms) else panic("the collar holds a tick")
  book = book_of([buy(1, none), sell(1, none)])
  expect price_of(Changes { reference: :close }.outcome(listing, book, none)) == 9999999999.999997
}

test "changes that come to today's rules move nothing" (orders: List<PlainOrder>) {
  (listing, book) = (closed_at(4.5), book_of(orders))
  expect Changes { collar: 33.34, reference: :close }.outcome(listing, book, none)
    == uncross(listing, book, 4.5)
}
