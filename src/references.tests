import codec
import grants
import sha256
import sim
import ./fair_value { FairValue }
import ./listing { Listing, Terms }
import ./plain

const good: [u8] = embed "../testdata/models/good.json"

fn good_model() -> References {
  digest = codec.hex(sha256.sha256(good))
  References(Model.load(grants.readable("testdata/models/good.json"), digest))
}

fn auction_of(symbol: Str) -> Auction {
  terms = Terms { ..plain.terms(1, 1, 20), symbol, previous_close: 10 }
  listing = Listing.of(terms) else panic("the collar holds a tick")
  Auction { listing, book: plain.book_of([plain.buy(3, 6), plain.sell(1, none)]) }
}

test "the model is told the previous close and each side's quantity" {
  var references = good_model()
  expect references.ask(auction_of("ACME")) == 10.625
}

test "a price that isn't finite and positive is refused, and isn't asked for again" {
  sim.allow_panics(1)
  var references = good_model()
  expect references.ask(auction_of(each("NEGATIVE", "ZERO", "INFINITE"))) fails :invalid
  expect FairValue.reference_price.calls.size == 1
}

test "a price that's not a number is refused" {
  sim.allow_panics(1)
  var references = good_model()
  FairValue.reference_price.answer_next(:ok(F64.infinity() - F64.infinity()))
  expect references.ask(auction_of("ACME")) fails :invalid
}

test "a model that's too slow gives no reference, and is given up on at the third time in a row" {
  var references = good_model()
  for _ in 0..2 { expect_timeout(edit references) }
  expect references.ask(auction_of("ACME")) == 10.625
  for _ in 0..3 { expect_timeout(edit references) }
  expect references.ask(auction_of("ACME")) fails :given_up
}

fn expect_timeout(edit references: References) {
  FairValue.reference_price.answer_next(:timed_out)
  expect references.ask(auction_of("ACME")) fails :no_answer
}

test "a float's error doesn't move a reference off the halfway point" {
  expect 0.1 + 0.005 != 0.105 and to_reference(0.1 + 0.005) == 0.105
}

test "every finite, positive price makes a reference" {
  expect to_reference(F64.max_value()) == 10_000_000_000
  expect to_reference(F64.from_bits(1)) == 0
}
