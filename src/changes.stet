// The changes of rule that --what-if asks for, and a symbol's outcome under them.
import ./auction { Outcome, Rules, uncross, unopened }
import ./book { Book }
import ./listing { Listing, Percent, Reference }

pub type ReferenceSource = model | close

// The defaults change nothing.
pub data Changes {
  collar: Percent? = none,
  rules: Rules = Rules {},
  reference: ReferenceSource = :model,
}

// `listing` is today's. The outcome is only a tie if it needs the model's reference.
pub fn Changes.outcome(self, listing: Listing, book: Book, from_model: Reference?) -> Outcome {
  reference = if @reference is :close { listing.close_as_reference() } else { from_model }
  percent = @collar else return uncross(listing, book, reference, @rules)
  recollared = listing.with_collar(percent) else return unopened(book)
  uncross(recollared, book, reference, @rules)
}
