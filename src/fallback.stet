// --fallback close, which lets the previous close settle a tie that the model has no price for.
import ./auction { Opening, Outcome }
import ./bad_input { BadInput }
import ./book { Book, Ticks }
import ./changes { Changes }
import ./listing { Listing }
import ./references { NoReference }

pub type Fallback = off | close

// Reads the values of all the --fallback options.
pub fn Fallback.read(values: [Text]) -> Fallback {
  for value in values {
    if value != "close" {
      fail BadInput { message: "--fallback: \"{value}\" isn't close" }
    }
  }

  if values.is_empty() { :off } else { :close }
}

// Whether the close stands in for a reference that's missing for this reason. A model that's lost
// may have had a price, so the close could open the symbol at another one than on a good day.
pub table Fallback.covers(self, reason: NoReference) -> Bool {
  :off   | _                                     => false
  :close | :fault(:refused(_) | :invalid)        => true
  :close | :fault(:late | :crashed) or :given_up => false
}

// One side's outcome, with the previous close in place of the model's reference. Today's side has
// no changes.
pub fn outcome_at_close(listing: Listing, book: Book, changes: Changes = Changes {}) -> Outcome {
  spec alone = changes.outcome(listing, book, none)
  spec tick = listing.terms.tick.units

  claim never panics
  claim terminates

  // Only a result that would be undecided changes.
  claim alone is :tied or result == alone

  // That one opens as if the model had given the close, and `close` replaces the rule `reference`.
  claim if alone is :tied {
    changes.outcome(listing, book, listing.close_as_reference()) is :opened(usual)
      and usual.rule is :reference | :collar
      and result
        == :opened(Opening { ..usual, rule: if usual.rule is :collar { :collar } else { :close } })
  }

  // The price is a whole tick inside that side's collar, and no other price there executes more.
  claim if result is :opened(opening) {
    ticks = opening.price.units / tick
    opening.price.units == ticks * tick
      and changes.allows(listing, ticks)
      and opening.volume == book.volume(ticks)
      and every other: Ticks {
        if changes.allows(listing, other) { book.volume(other) <= opening.volume }
      }
  }

  outcome = changes.outcome(listing, book, listing.close_as_reference())

  // With reference=close, the close is that side's own reference, and stands in for nothing.
  if changes.reference is :model and outcome is :opened(opening) and opening.rule is :reference {
    return :opened(Opening { ..opening, rule: :close })
  }

  outcome
}
