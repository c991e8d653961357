// The changes of rule that --what-if asks for, and a symbol's outcome under them.
import ./auction { Outcome, Rules, uncross, unopened }
import ./book { Book }
import ./day { BadInput }
import ./listing { Hundredths, Listing, Percent, Reference }

pub type ReferenceSource = model | close

// The defaults change nothing.
pub data Changes {
  collar: Percent? = none,
  rules: Rules = Rules {},
  reference: ReferenceSource = :model,
}

table Problem | message: Str {
  empty       | "is empty"
  unknown     | "isn't collar=P, search=collar, tie=pressure or reference=close"
  repeated    | "repeats an earlier one"
  bad_percent | "must have a percentage from 0 to 100, with up to 2 decimal places"
}

// Reads changes that are separated by commas, such as "collar=2.5,tie=pressure".
pub fn Changes.read(list: Str) -> Changes {
  var changes = Changes {}
  for change in list.split(',') {
    changes.add(change) catch problem {
      fail BadInput { message: "--what-if: the change \"{change}\" {problem.message}" }
    }
  }

  changes
}

fn Changes.add(edit self, change: Str) {
  if change.strip_prefix("collar=") is some(number) {
    if @collar is not none { fail Problem.repeated }
    hundredths = Hundredths.read(number) else fail Problem.bad_percent
    @collar = Percent.of(hundredths) else fail Problem.bad_percent
    return
  }

  earlier = self
  match change {
    "search=collar" => @rules.search = :collar
    "tie=pressure" => @rules.tie = :pressure
    "reference=close" => @reference = :close
    "" => fail Problem.empty
    else => fail Problem.unknown
  }

  if self == earlier { fail Problem.repeated }
}

// `listing` is today's. The outcome is only a tie if it needs the model's reference.
pub fn Changes.outcome(self, listing: Listing, book: Book, from_model: Reference?) -> Outcome {
  reference = if @reference is :close { listing.close_as_reference() } else { from_model }
  percent = @collar else return uncross(listing, book, reference, @rules)
  recollared = listing.with_collar(percent) else return unopened(book)
  uncross(recollared, book, reference, @rules)
}
