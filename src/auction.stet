// The uncrossing rules, which choose one symbol's opening price.
import ./best_prices { Span, beats }
import ./book { Book, Ticks }
import ./listing { Listing, Price, Reference }

pub type Rule = volume | imbalance | reference | collar

pub data Opening { price: Price, volume: Int, imbalance: Int, rule: Rule }

pub type Outcome =
  | opened(Opening)
  | no_cross        // Nothing trades at any price.
  | outside_collar  // Orders cross, but nothing trades at a price inside the collar.
  | tied            // It takes a reference to choose, and none was given.

pub fn uncross(listing: Listing, book: Book, reference: Reference?) -> Outcome {
  spec collar = listing.collar

  // No book, however large its orders, can end the day.
  claim never panics
  claim terminates

  // The price is a whole tick inside the collar, and the figures beside it are that price's.
  claim if result is :opened(opening) {
    listing.terms.collar_low <= opening.price <= listing.terms.collar_high
      and opening.price.units == ticks_of(listing, opening) * listing.terms.tick.units
      and opening.volume == book.volume(ticks_of(listing, opening))
      and opening.imbalance == book.imbalance(ticks_of(listing, opening))
  }

  // Something trades, and no other price in the collar would have done better.
  claim if result is :opened(opening) {
    opening.volume > 0 and every other in collar.low..=collar.high {
      book.volume(other) <= opening.volume and not beats(book, other, ticks_of(listing, opening))
    }
  }

  // If any of the best prices lies in the collar, the symbol opens at one of those.
  claim if result is :opened(opening) {
    every best in collar.low..=collar.high {
      if is_best(book, best) { is_best(book, ticks_of(listing, opening)) }
    }
  }

  // If none does, the symbol opens at the edge that's nearer to them, whatever the reference.
  claim if result is :opened(opening) and not is_best(book, ticks_of(listing, opening)) {
    every best: Ticks {
      if is_best(book, best) {
        (best < collar.low and ticks_of(listing, opening) == collar.low)
          or (best > collar.high and ticks_of(listing, opening) == collar.high)
      }
    }
  }

  // Of the best prices in the collar, it's the nearest to the reference, or the lower of two.
  claim if result is :opened(opening) {
    every other in collar.low..=collar.high {
      if is_best(book, other) and other != ticks_of(listing, opening) {
        reference is some(target)
          and is_preferred(listing, target, ticks_of(listing, opening), other)
      }
    }
  }

  // The rule that's named is the one that decided the price.
  claim if result is :opened(opening) {
    opening.rule == deciding_rule(listing, book, reference, ticks_of(listing, opening))
  }

  // A symbol is unopened exactly when nothing can trade inside its collar.
  claim (result is :no_cross) == every price: Ticks { book.volume(price) == 0 }
  claim (result is :no_cross | :outside_collar)
    == every price in collar.low..=collar.high { book.volume(price) == 0 }

  // A reference settles every tie, and is only needed if two prices in the collar are tied.
  claim if result is :tied {
    reference is none
      and any price in collar.low..collar.high { is_best(book, price) and is_best(book, price + 1) }
  }

  proof book.curves_are_monotonic()

  best = best_prices.find(book)
  if book.cross_at(best.low).volume == 0 { return :no_cross }

  allowed = Span { low: clamped(best.low, listing), high: clamped(best.high, listing) }
  if book.cross_at(allowed.low).volume == 0 { return :outside_collar }

  // If clamping leaves one price, no reference could change it.
  if allowed.low == allowed.high {
    rule = if allowed == best { rule_for_sole_best(book, best.low) } else { :collar }
    return :opened(opening_at(listing, book, allowed.low, rule))
  }

  target = reference else return :tied
  nearest = listing.nearest(best, target)
  price = clamped(nearest, listing)
  :opened(opening_at(listing, book, price, if price == nearest { :reference } else { :collar }))
}

// Whatever the model says, or if it says nothing, only the choice among tied prices can change.
pub proof fn reference_only_breaks_ties(
  listing: Listing,
  book: Book,
  one: Reference,
  other: Reference,
) {
  claim uncross(listing, book, none) is :tied
    or uncross(listing, book, none) == uncross(listing, book, one)
  claim if uncross(listing, book, one) is :opened(first) {
    uncross(listing, book, other) is :opened(second)
      and first.volume == second.volume
      and first.imbalance.abs() == second.imbalance.abs()
  }
}

fn clamped(price: Ticks, listing: Listing) -> Ticks {
  price.clamp(listing.collar.low, listing.collar.high)
}

// The prices with the most volume form one run, so a price has a rival only if a neighbor is one.
fn rule_for_sole_best(book: Book, price: Ticks) -> Rule {
  claim if is_best(book, price) {
    result == if has_most_volume_alone(book, price) { :volume } else { :imbalance }
  }

  volume = book.cross_at(price).volume
  has_rival = [price - 1, price + 1].any(
    next => Ticks.of(next) is some(rival) and book.cross_at(rival).volume == volume
  )
  if has_rival { :imbalance } else { :volume }
}

fn opening_at(listing: Listing, book: Book, price: Ticks, rule: Rule) -> Opening {
  cross = book.cross_at(price)
  Opening { price: listing.price_at(price), volume: cross.volume, imbalance: cross.imbalance, rule }
}

spec fn ticks_of(listing: Listing, opening: Opening) -> Int {
  opening.price.units / listing.terms.tick.units
}

// No price beats it, whether inside the collar or outside.
spec fn is_best(book: Book, price: Int) -> Bool {
  every other: Ticks { not beats(book, other, price) }
}

// The first rule that singles out `price`, as README.md's table describes them.
spec fn deciding_rule(listing: Listing, book: Book, reference: Reference?, price: Int) -> Rule {
  if has_most_volume_alone(book, price) {
    :volume
  } else if every other: Ticks { other == price or beats(book, price, other) } {
    :imbalance
  } else if reference is some(target) and wins_tie(listing, book, target, price) {
    :reference
  } else {
    :collar
  }
}

spec fn has_most_volume_alone(book: Book, price: Int) -> Bool {
  every other: Ticks { other == price or book.volume(other) < book.volume(price) }
}

// It's one of several best prices in the collar, and none is preferred to it, even outside.
spec fn wins_tie(listing: Listing, book: Book, reference: Reference, price: Int) -> Bool {
  is_best(book, price)
    and any other in listing.collar.low..=listing.collar.high {
      other != price and is_best(book, other)
    }
    and every other: Ticks {
      if other != price and is_best(book, other) { is_preferred(listing, reference, price, other) }
    }
}

spec fn is_preferred(listing: Listing, reference: Reference, price: Int, other: Int) -> Bool {
  listing.distance(price, reference) < listing.distance(other, reference)
    or (listing.distance(price, reference) == listing.distance(other, reference) and price < other)
}
