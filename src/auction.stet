// The uncrossing rules, which choose one symbol's opening price.
import ./best_prices { Span, all_prices, beats }
import ./book { Book, Side, Ticks, max_ticks }
import ./listing { Listing, Price, Reference }

// Which ticks compete.
pub type Search = everywhere | collar

// The step that comes after the imbalance. A tie that pressure leaves goes on to the reference.
pub type TieStep = reference | pressure

// The defaults are today's rules.
pub data Rules { search: Search = :everywhere, tie: TieStep = :reference }

pub type Rule = volume | imbalance | pressure | reference | close | collar

pub data Opening { price: Price, volume: Int, imbalance: Int, rule: Rule }

pub type Outcome =
  | opened(Opening)
  | no_cross        // Nothing trades at any price.
  | outside_collar  // Orders cross, but nothing trades at a price inside the collar.
  | tied            // It takes a reference to choose, and none was given.

pub fn uncross(
  listing: Listing,
  book: Book,
  reference: Reference?,
  rules: Rules = Rules {},
) -> Outcome {
  spec collar = listing.collar
  spec rivals = competing(listing, rules)

  // No book, however large its orders, can end the day.
  claim never panics
  claim terminates

  // The price is a whole tick inside the collar, and the figures beside it are that price's.
  claim if result is :opened(opening) {
    listing.terms.collar_low <= opening.price <= listing.terms.collar_high
      and opening.price.units == ticks_of(listing, opening) * listing.terms.tick.units
      and opening.volume == book.volume(ticks_of(listing, opening))
      and opening.imbalance == book.imbalance(ticks_of(listing, opening))
  }

  // Something trades, and no other price in the collar would have done better.
  claim if result is :opened(opening) {
    opening.volume > 0 and every other in collar.low..=collar.high {
      book.volume(other) <= opening.volume and not beats(book, other, ticks_of(listing, opening))
    }
  }

  // If any of the best prices lies in the collar, the symbol opens at one of those.
  claim if result is :opened(opening) {
    every best in collar.low..=collar.high {
      if is_best(book, rivals, best) { is_best(book, rivals, ticks_of(listing, opening)) }
    }
  }

  // If none does, the symbol opens at the edge that's nearer to them, whatever the reference.
  claim if result is :opened(opening) and not is_best(book, rivals, ticks_of(listing, opening)) {
    every best in rivals.low..=rivals.high {
      if is_best(book, rivals, best) {
        (best < collar.low and ticks_of(listing, opening) == collar.low)
          or (best > collar.high and ticks_of(listing, opening) == collar.high)
      }
    }
  }

  // Of the best prices in the collar, it's the highest or the lowest if pressure decides. Otherwise
  // it's the nearest to the reference, or the lower of two.
  claim if result is :opened(opening) {
    every other in collar.low..=collar.high {
      if is_best(book, rivals, other) and other != ticks_of(listing, opening) {
        is_preferred(listing, book, reference, rules, ticks_of(listing, opening), other)
      }
    }
  }

  // The rule that's named is the one that decided the price.
  claim if result is :opened(opening) {
    opening.rule == deciding_rule(listing, book, reference, rules, ticks_of(listing, opening))
  }

  // If only the collar's ticks compete, nothing is clamped.
  claim if rules.search is :collar and result is :opened(opening) { opening.rule is not :collar }

  // A symbol is unopened exactly when nothing can trade inside its collar.
  claim (result is :no_cross) == every price: Ticks { book.volume(price) == 0 }
  claim (result is :no_cross | :outside_collar)
    == every price in collar.low..=collar.high { book.volume(price) == 0 }

  // A reference settles every tie, and is only needed if two prices in the collar are tied and
  // pressure doesn't choose.
  claim if result is :tied {
    reference is none
      and pressing_side(listing, book, rules) is none
      and any price in collar.low..collar.high {
        is_best(book, rivals, price) and is_best(book, rivals, price + 1)
      }
  }

  proof book.curves_are_monotonic()

  searched = if rules.search is :collar { listing.collar } else { all_prices }
  best = best_prices.find(book, searched)
  prove searched == rivals
  prove every price in rivals.low..=rivals.high {
    is_best(book, rivals, price) == (best.low <= price <= best.high)
  }

  prove is_best(book, rivals, best.low) and is_best(book, rivals, best.high)
  if book.cross_at(best.low).volume == 0 {
    return if searched == all_prices { :no_cross } else { unopened(book) }
  }

  allowed = Span { low: clamped(best.low, listing), high: clamped(best.high, listing) }
  if book.cross_at(allowed.low).volume == 0 { return :outside_collar }

  // If clamping leaves one price, no reference could change it.
  if allowed.low == allowed.high {
    rule = if allowed == best { rule_for_sole_best(book, searched, best.low) } else { :collar }
    return :opened(opening_at(listing, book, allowed.low, rule))
  }

  proof pressure_shows_at_the_ends(listing, book, rules, best)
  prove is_best(book, rivals, allowed.low) and is_best(book, rivals, allowed.low + 1)
  if rules.tie is :pressure and pressed_price(book, best) is some(winner) {
    return :opened(clamped_opening(listing, book, winner, :pressure))
  }

  target = reference else return :tied
  :opened(clamped_opening(listing, book, listing.nearest(best, target), :reference))
}

// Says why a symbol is unopened, when nothing trades inside its collar.
pub fn unopened(book: Book) -> Outcome {
  claim result is :no_cross | :outside_collar
  claim (result is :no_cross) == every price: Ticks { book.volume(price) == 0 }

  if book.cross_at(best_prices.find(book).low).volume == 0 { :no_cross } else { :outside_collar }
}

// Whatever the model says, or if it says nothing, only the choice among tied prices can change.
pub proof fn reference_only_breaks_ties(
  listing: Listing,
  book: Book,
  one: Reference,
  other: Reference,
  rules: Rules,
) {
  claim uncross(listing, book, none, rules) is :tied
    or uncross(listing, book, none, rules) == uncross(listing, book, one, rules)
  claim if uncross(listing, book, one, rules) is :opened(first) {
    uncross(listing, book, other, rules) is :opened(second)
      and first.volume == second.volume
      and first.imbalance.abs() == second.imbalance.abs()
  }
}

fn clamped(price: Ticks, listing: Listing) -> Ticks {
  price.clamp(listing.collar.low, listing.collar.high)
}

// The prices with the most volume form one run, so a price has a rival only if a neighbor is one.
fn rule_for_sole_best(book: Book, searched: Span, price: Ticks) -> Rule {
  claim if searched.low <= price <= searched.high and is_best(book, searched, price) {
    result == if has_most_volume_alone(book, searched, price) { :volume } else { :imbalance }
  }

  volume = book.cross_at(price).volume
  has_rival = [price - 1, price + 1].any(
    next => searched.low <= next <= searched.high and book.cross_at(next).volume == volume
  )
  if has_rival { :imbalance } else { :volume }
}

// The imbalance never rises with the price, so one end of the tie speaks for all of it.
fn pressed_price(book: Book, tied: Span) -> Ticks? {
  if book.cross_at(tied.high).imbalance > 0 { return tied.high }
  if book.cross_at(tied.low).imbalance < 0 { return tied.low }
  none
}

proof fn pressure_shows_at_the_ends(listing: Listing, book: Book, rules: Rules, tied: Span) {
  spec rivals = competing(listing, rules)

  require rivals.low <= tied.low and tied.high <= rivals.high
  require every price in rivals.low..=rivals.high {
    is_best(book, rivals, price) == (tied.low <= price <= tied.high)
  }

  claim (pressing_side(listing, book, rules) is some(:buy))
    == (rules.tie is :pressure and book.imbalance(tied.high) > 0)
  claim (pressing_side(listing, book, rules) is some(:sell))
    == (rules.tie is :pressure and book.imbalance(tied.low) < 0)
}

// Opens at the price that `rule` chose from a tie, unless the collar moves it.
fn clamped_opening(listing: Listing, book: Book, winner: Ticks, rule: Rule) -> Opening {
  price = clamped(winner, listing)
  opening_at(listing, book, price, if price == winner { rule } else { :collar })
}

fn opening_at(listing: Listing, book: Book, price: Ticks, rule: Rule) -> Opening {
  cross = book.cross_at(price)
  Opening { price: listing.price_at(price), volume: cross.volume, imbalance: cross.imbalance, rule }
}

spec fn ticks_of(listing: Listing, opening: Opening) -> Int {
  opening.price.units / listing.terms.tick.units
}

spec fn competing(listing: Listing, rules: Rules) -> Span {
  match rules.search {
    :everywhere => Span { low: 1, high: max_ticks }
    :collar => listing.collar
  }
}

// No price that competes beats it.
spec fn is_best(book: Book, rivals: Span, price: Int) -> Bool {
  every other in rivals.low..=rivals.high { not beats(book, other, price) }
}

// The first rule that singles out `price`, as README.md's table describes them.
spec fn deciding_rule(
  listing: Listing,
  book: Book,
  reference: Reference?,
  rules: Rules,
  price: Int,
) -> Rule {
  rivals = competing(listing, rules)
  if has_most_volume_alone(book, rivals, price) {
    :volume
  } else if every other in rivals.low..=rivals.high {
    other == price or beats(book, price, other)
  } {
    :imbalance
  } else if not wins_tie(listing, book, reference, rules, price) {
    :collar
  } else if pressing_side(listing, book, rules) is none {
    :reference
  } else {
    :pressure
  }
}

spec fn has_most_volume_alone(book: Book, rivals: Span, price: Int) -> Bool {
  every other in rivals.low..=rivals.high {
    other == price or book.volume(other) < book.volume(price)
  }
}

// It's one of several best prices in the collar, and none is preferred to it, even outside.
spec fn wins_tie(
  listing: Listing,
  book: Book,
  reference: Reference?,
  rules: Rules,
  price: Int,
) -> Bool {
  rivals = competing(listing, rules)
  is_best(book, rivals, price)
    and any other in listing.collar.low..=listing.collar.high {
      other != price and is_best(book, rivals, other)
    }
    and every other in rivals.low..=rivals.high {
      if other != price and is_best(book, rivals, other) {
        is_preferred(listing, book, reference, rules, price, other)
      }
    }
}

// Whether `price` wins a tie with `other`.
spec fn is_preferred(
  listing: Listing,
  book: Book,
  reference: Reference?,
  rules: Rules,
  price: Int,
  other: Int,
) -> Bool {
  match pressing_side(listing, book, rules) {
    some(:buy) => price > other
    some(:sell) => price < other
    none => reference is some(target) and is_nearer(listing, target, price, other)
  }
}

// The side that's left over at every one of the best prices, if the rules look at that.
spec fn pressing_side(listing: Listing, book: Book, rules: Rules) -> Side? {
  rivals = competing(listing, rules)
  buyers_press = every price in rivals.low..=rivals.high {
    if is_best(book, rivals, price) { book.demand(price) > book.supply(price) }
  }

  sellers_press = every price in rivals.low..=rivals.high {
    if is_best(book, rivals, price) { book.supply(price) > book.demand(price) }
  }

  if rules.tie is not :pressure {
    none
  } else if buyers_press {
    :buy
  } else if sellers_press {
    :sell
  } else {
    none
  }
}

// Of two that are equally near, the lower counts as nearer.
spec fn is_nearer(listing: Listing, reference: Reference, price: Int, other: Int) -> Bool {
  listing.distance(price, reference) < listing.distance(other, reference)
    or (listing.distance(price, reference) == listing.distance(other, reference) and price < other)
}
