// --fallback close, which lets the previous close settle a tie that the model has no price for.
import ./auction { Opening, Outcome }
import ./book { Book }
import ./changes { Changes }
import ./listing { Listing }

// One side's outcome, with the previous close in place of the model's reference. Today's side has
// no changes.
pub fn outcome_at_close(listing: Listing, book: Book, changes: Changes = Changes {}) -> Outcome {
  outcome = changes.outcome(listing, book, listing.close_as_reference())

  // With reference=close, the close is that side's own reference, and stands in for nothing.
  if changes.reference is :model and outcome is :opened(opening) and opening.rule is :reference {
    return :opened(Opening { ..opening, rule: :close })
  }

  outcome
}
