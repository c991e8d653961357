// The fair-value model, which runs in Python. fair_value.py answers the port.
import glue
import grants

// The loaded model, with every symbol's coefficients.
pub foreign type Model

// What the model is told about a symbol. The quantities are those of all its orders.
pub data Features { previous_close: F64, buy_quantity: Int, sell_quantity: Int }

pub port FairValue {
  // Fails unless the file has this SHA-256, in hex.
  Model.load(file: grants.Readable, sha256: Str) -> Model fails glue.LibraryError

  // Call this inside `model_process.in_time`.
  Model.reference_price(self, symbol: Str, features: Features) readonly within forever
    -> ok(F64) | failed(glue.LibraryError)
    guarded claim if result is :ok(price) { price.is_finite() and price > 0.0 }
}
