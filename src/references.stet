// Gets reference prices from the fair-value model.
import ./day { Auction }
import ./fair_value { Features, Model }
import ./listing { FineAmount, Reference }

pub type NoReference =
  | refused(Text)  // The model's own message.
  | invalid
  | no_answer

pub fn NoReference.message(self) -> Text {
  match self {
    :refused(message) => message
    :invalid => "the model's price isn't finite and positive"
    :no_answer => "the model didn't answer in time"
  }
}

pub fn ask(model: Model, auction: Auction) -> Reference {
  features = Features {
    previous_close: F64(auction.listing.terms.previous_close),
    buy_quantity: auction.book.buy_total,
    sell_quantity: auction.book.sell_total,
  }

  match model.reference_price(auction.listing.terms.symbol, features) {
    :ok(price) => to_reference(price)
    :failed(error) => fail NoReference.refused(error.message)
    :malformed => fail NoReference.invalid
    :timed_out | :canceled => fail NoReference.no_answer
  }
}

// Rounding drops the float's error, so that a price that's meant to lie halfway between two ticks
// does. No collar reaches past the highest reference, so a higher one would choose the same price.
fn to_reference(price: F64) -> Reference {
  require price.is_finite() and price > 0.0

  FineAmount.from_float(min(price, 10_000_000_000.0), :half_even) else panic("it's in range")
}
