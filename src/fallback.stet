// --fallback close, which lets the previous close settle a tie that the model has no price for.
import ./auction { Opening, Outcome }
import ./book { Book }
import ./changes { Changes }
import ./day { BadInput }
import ./listing { Listing }
import ./references { NoReference }

pub type Fallback = off | close

// Reads the values of all the --fallback options.
pub fn Fallback.read(values: [Text]) -> Fallback {
  for value in values {
    if value != "close" {
      fail BadInput { message: "--fallback: \"{value}\" isn't close" }
    }
  }

  if values.is_empty() { :off } else { :close }
}

// Whether the close stands in for a reference that's missing for this reason. A model that's lost
// may have had a price, so the close could open the symbol at another one than on a good day.
pub table Fallback.covers(self, reason: NoReference) -> Bool {
  :off   | _                                => false
  :close | :refused(_) or :invalid          => true
  :close | :no_answer or :given_up or :lost => false
}

// One side's outcome, with the previous close in place of the model's reference. Today's side has
// no changes.
pub fn outcome_at_close(listing: Listing, book: Book, changes: Changes = Changes {}) -> Outcome {
  outcome = changes.outcome(listing, book, listing.close_as_reference())

  // With reference=close, the close is that side's own reference, and stands in for nothing.
  if changes.reference is :model and outcome is :opened(opening) and opening.rule is :reference {
    return :opened(Opening { ..opening, rule: :close })
  }

  outcome
}
