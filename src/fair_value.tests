// These tests call the real Python, in its sandbox.

const models: [(Str, [u8])] = embed "../testdata/models/"

fn contents_of(name: Str) -> List<u8> {
  (_, contents) = models.first_where(model => model.0 == name) else panic("there's no such model")
  contents
}

fn load_good_model() { expect FairValue.load(contents_of("good.json")) is :ok(_) }

fn features(buy_quantity: Int, sell_quantity: Int) -> Features {
  Features { previous_close: 10.0, buy_quantity, sell_quantity }
}

test "the reference leans toward the heavier side" {
  load_good_model()
  expect FairValue.reference_price("ACME", features(300, 100)) == :ok(:price(10.625))
  expect FairValue.reference_price("ACME", features(100, 300)) == :ok(:price(10.375))
  expect FairValue.reference_price("ACME", features(0, 0)) == :ok(:price(10.5))
}

test "a symbol without coefficients has no reference" {
  load_good_model()
  expect FairValue.reference_price("ZINC", features(1, 1)) is :failed(error)
    and error.message == "LookupError: the model file has no coefficients for this symbol"
}

fn refusal(name: Str) -> Text {
  if FairValue.load(contents_of(name)) is :failed(error) { error.message } else { "accepted" }
}

test "a malformed model is refused" {
  expect refusal("list.json")
    == "ValueError: the model must be a JSON object with a member for each symbol"
  expect refusal("incomplete.json")
    == "ValueError: ACME must have exactly these coefficients: intercept, close, pressure"
  expect refusal("not_finite.json") == "ValueError: ACME's intercept must be a finite number"
  expect refusal("not_number.json") == "ValueError: ACME's close must be a finite number"
  expect refusal("repeated.json") == "ValueError: ACME appears twice"
}
