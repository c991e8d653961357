// The changes of rule that --what-if asks for, and a symbol's outcome under them.
import ./auction { Outcome, Rules, uncross, unopened }
import ./bad_input { BadInput }
import ./book { Book, Ticks }
import ./listing { Hundredths, Listing, Percent, Reference, read_decimal }

pub type ReferenceSource = model | close

// The defaults change nothing.
pub data Changes {
  collar: Percent? = none,
  rules: Rules = Rules {},
  reference: ReferenceSource = :model,
}

table Problem | message: Str {
  empty       | "is empty"
  unknown     | "isn't collar=P, search=collar, tie=pressure or reference=close"
  repeated    | "repeats an earlier one"
  bad_percent | "must have a percentage from 0 to 100, with up to 2 decimal places"
}

// Reads changes that are separated by commas, such as "collar=2.5,tie=pressure".
pub fn Changes.read(list: Str) -> Changes {
  var changes = Changes {}
  for change in list.split(',') {
    changes.add(change) catch problem {
      fail BadInput { message: "--what-if: the change \"{change}\" {problem.message}" }
    }
  }

  changes
}

fn Changes.add(edit self, change: Str) {
  if change.strip_prefix("collar=") is some(number) {
    if @collar is not none { fail Problem.repeated }
    hundredths = read_decimal<Hundredths>(number) else fail Problem.bad_percent
    @collar = Percent.of(hundredths) else fail Problem.bad_percent
    return
  }

  earlier = self
  match change {
    "search=collar" => @rules.search = :collar
    "tie=pressure" => @rules.tie = :pressure
    "reference=close" => @reference = :close
    "" => fail Problem.empty
    else => fail Problem.unknown
  }

  if self == earlier { fail Problem.repeated }
}

// `listing` is today's. The outcome is only a tie if it needs the model's reference.
pub fn Changes.outcome(self, listing: Listing, book: Book, from_model: Reference?) -> Outcome {
  spec tick = listing.terms.tick.units

  claim never panics
  claim terminates

  // A new price is a whole tick inside its own collar, and no other price there executes more.
  claim if result is :opened(opening) {
    ticks = opening.price.units / tick
    opening.price.units == ticks * tick
      and @allows(listing, ticks)
      and opening.volume == book.volume(ticks)
      and opening.imbalance == book.imbalance(ticks)
      and opening.volume > 0
      and every other: Ticks {
        if @allows(listing, other) { book.volume(other) <= opening.volume }
      }
  }

  // A symbol is unopened exactly when nothing can trade inside that collar.
  claim (result is :no_cross) == every price: Ticks { book.volume(price) == 0 }
  claim (result is :no_cross | :outside_collar) == every price: Ticks {
    if @allows(listing, price) { book.volume(price) == 0 }
  }

  // It's only undecided for want of the model's reference.
  claim if result is :tied { @reference is :model and from_model is none }

  // The auction is run with the changes that were asked for, and no others.
  spec target = if @reference is :close { listing.close_as_reference() } else { from_model }
  claim match @collar {
    none => result == uncross(listing, book, target, @rules)
    some(percent) => if listing.with_collar(percent) is some(changed) {
      result == uncross(changed, book, target, @rules)
    }
  }

  reference = if @reference is :close { listing.close_as_reference() } else { from_model }
  percent = @collar else return uncross(listing, book, reference, @rules)
  recollared = listing.with_collar(percent) else return unopened(book)
  uncross(recollared, book, reference, @rules)
}

// Whatever the model says, it changes no outcome that was decided without it.
pub proof fn Changes.model_only_breaks_ties(
  self,
  listing: Listing,
  book: Book,
  reference: Reference,
) {
  claim @outcome(listing, book, none) is :tied
    or @outcome(listing, book, reference) == @outcome(listing, book, none)
}

// The tick lies inside the changed side's collar.
pub spec fn Changes.allows(self, listing: Listing, ticks: Int) -> Bool {
  match @collar {
    some(percent) => listing.is_near_close(ticks, percent)
    none => listing.terms.allows(ticks * listing.terms.tick.units)
  }
}
