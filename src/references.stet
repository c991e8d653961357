// Gets reference prices from the fair-value model, which may crash or answer badly.
import runtime
import tasks
import ./day { Auction }
import ./fair_value { Features, Model }
import ./listing { FineAmount, Reference }

// A symbol that crashes the model every time mustn't hold up the rest of the day.
const max_tries = 3

// A frozen model can't be restarted, and waiting for it at every tie would take hours.
const max_timeouts_in_a_row = 3

pub type NoReference =
  | refused(Text)  // The model's own message.
  | invalid
  | no_answer
  | given_up
  | lost

pub fn NoReference.message(self) -> Text {
  match self {
    :refused(message) => message
    :invalid => "the model's price isn't finite and positive"
    :no_answer => "the model didn't answer in time"
    :given_up => "the model has stopped answering"
    :lost => "the model crashed or couldn't be reloaded, in each of {max_tries} tries"
  }
}

pub type References { model: Model, timeouts_in_a_row: Int = 0 }

// The model has to come from `reopen.after_crash`, or a crash would end the program.
pub fn References.new(take model: Model) -> References { References { model } }

pub fn References.ask(edit self, auction: Auction) -> Reference {
  if @timeouts_in_a_row == max_timeouts_in_a_row { fail NoReference.given_up }

  reference = ask_with_retries(@model, auction) catch e {
    @timeouts_in_a_row = if e is :no_answer { @timeouts_in_a_row + 1 } else { 0 }
    fail e
  }

  @timeouts_in_a_row = 0
  reference
}

// After a crash, the next try reloads the model.
fn ask_with_retries(model: Model, auction: Auction) -> Reference {
  features = Features {
    previous_close: F64(auction.listing.terms.previous_close),
    buy_quantity: auction.book.buy_total,
    sell_quantity: auction.book.sell_total,
  }

  for _ in 0..max_tries {
    return ask_once(model, auction.listing.terms.symbol, features) catch :lost { continue }
  }

  fail NoReference.lost
}

fn ask_once(model: Model, symbol: Str, features: Features) -> Reference {
  // A crash panics, and so does a price that breaks the operation's guarded claim.
  answer = tasks.isolated(() => model.reference_price(symbol, features)) catch _ {
    broke_claim = runtime.last_stop() is some(stop) and stop.kind == "Ensures"
    fail if broke_claim { NoReference.invalid } else { NoReference.lost }
  }

  match answer {
    :ok(price) => to_reference(price)
    :failed(error) => fail NoReference.refused(error.message)
    :malformed => fail NoReference.invalid
    :timed_out | :canceled => fail NoReference.no_answer
  }
}

// Rounding drops the float's error, so that a price that's meant to lie halfway between two ticks
// does. No collar reaches past the highest reference, so a higher one would choose the same price.
fn to_reference(price: F64) -> Reference {
  require price.is_finite() and price > 0.0

  FineAmount.from_float(min(price, 10_000_000_000.0), :half_even) else panic("it's in range")
}
