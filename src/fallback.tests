import ./auction { Rule, Rules, Search, TieStep }
import ./changes { ReferenceSource }
import ./listing { Amount, Percent, Price }
import ./plain { PlainOrder, book_of, buy, closed_at, sell }

// Each tie here trades one share, and leaves none over.
fn opened(price: Price, rule: Rule) -> Outcome {
  :opened(Opening { price, volume: 1, imbalance: 0, rule })
}

test "the tied price nearest the close wins, and the lower of two" {
  book = book_of([buy(1, 6), sell(1, 4)])
  expect outcome_at_close(closed_at(4.5), book) == opened(4, :close)
  expect outcome_at_close(closed_at(4.500001), book) == opened(5, :close)
  expect outcome_at_close(closed_at(0.000001), book) == opened(4, :close)
  expect outcome_at_close(closed_at(10_000_000_000), book) == opened(6, :close)
}

test "the collar is named if it moves the close's choice" {
  book = book_of([buy(1, 8), sell(1, 1)])
  expect outcome_at_close(closed_at(6.5), book) == opened(6, :close)
  expect outcome_at_close(closed_at(6.500001), book) == opened(6, :collar)
  expect outcome_at_close(closed_at(2.5), book) == opened(3, :collar)
}

test "the changed side falls back in its own collar" {
  book = book_of([buy(1, 8), sell(1, 1)])
  expect outcome_at_close(closed_at(7), book, Changes { collar: 20 }) == opened(7, :close)
  expect outcome_at_close(closed_at(7), book, Changes.read("search=collar")) == opened(6, :close)
}

test "with reference=close, the rule is still the reference" {
  expect outcome_at_close(closed_at(5), book_of([buy(1, 6), sell(1, 4)]), Changes {
    reference: :close,
  }) == opened(5, :reference)
}

type Quarters = Int where 1 <= it <= 40

test "the close settles every tie, and changes nothing else" (
  orders: List<PlainOrder>,
  close: Quarters,
  collar: Percent?,
) {
  (listing, book) = (closed_at(Amount.units(close * 250_000)), book_of(orders))
  rules = Rules { search: each(Search.all), tie: each(TieStep.all) }
  changes = Changes { collar, rules, reference: each(ReferenceSource.all) }
  unaided = changes.outcome(listing, book, none)
  outcome = outcome_at_close(listing, book, changes)
  if unaided is :tied {
    expect outcome is :opened(opening) and opening.rule is :close | :collar
  } else {
    expect outcome == unaided
  }
}
