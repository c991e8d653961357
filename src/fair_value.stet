// The fair-value model, which runs in Python. fair_value.py answers the port.
//
// Python keeps the loaded model itself. A handle would have to be made in main's own task, where a
// crash ends the program, or be copied out of another, which waits for a process that's frozen.
import glue

// What the model is told about a symbol. The quantities are those of all its orders.
pub data Features { previous_close: F64, buy_quantity: Int, sell_quantity: Int }

pub type Answer =
  | price(F64)
  | no_price    // The formula isn't finite and positive.
  | not_loaded  // This process has replaced one that crashed or froze.

// Give a load or a price its time limit with `model_process.in_time`.
pub port FairValue {
  // Takes the model file's bytes, and fails if they're malformed.
  load(contents: [u8]) within forever -> ok(()) | failed(glue.LibraryError)

  reference_price(symbol: Str, features: Features) readonly within forever
    -> ok(Answer) | failed(glue.LibraryError)
    // Breaking this is a bug in the Python, so it panics and prints a stack trace.
    guarded claim if result is :ok(:price(price)) { price.is_finite() and price > 0.0 }

  // Does nothing.
  ping() readonly within 100ms -> ok(()) | failed(glue.LibraryError)
}
