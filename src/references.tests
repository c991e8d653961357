import glue
import sim
import system { FakeDisk }
import ./auction { uncross }
import ./fair_value { Features }
import ./listing { Amount, FineAmount, Listing, Price, Terms }
import ./model_process { ModelProcess }
import ./plain

const good: [u8] = embed "../testdata/models/good.json"

type SparedProcess {}

SparedProcess is ModelProcess {
  fn kill(self) -> ModelProcess.kill { :done }
}

with ModelProcess = SparedProcess {}, Fs, Disk, FileInfo = FakeDisk.new()

pub fn good_model() -> References {
  Fs.files["testdata/models/good.json"] = good
  References.start(ModelFile.read("testdata/models/good.json"))
}

fn auction_of(symbol: Str, previous_close: Price = 10) -> Auction {
  terms = Terms { ..plain.terms(1, 1, 20), symbol, previous_close }
  listing = Listing.of(terms) else panic("the collar holds a tick")
  Auction { listing, book: plain.book_of([plain.buy(3, 6), plain.sell(1, none)]) }
}

test "the model is told the previous close and each side's quantity" {
  var references = good_model()
  expect references.ask(auction_of("ACME")) == 10.625
}

test "a price that isn't finite and positive is refused, and isn't asked for again" {
  var references = good_model()
  expect references.ask(auction_of(each("NEGATIVE", "ZERO", "INFINITE"))) fails :fault(:invalid)
  expect FairValue.reference_price.calls.size == 1
}

test "bad prices and refusals don't cost later symbols their model" {
  var references = good_model()
  symbol = each("NEGATIVE", "ZERO", "INFINITE")
  for _ in 0..4 {
    expect references.ask(auction_of(symbol)) fails :fault(:invalid)
  }

  for _ in 0..4 {
    expect references.ask(auction_of("UNFITTED")) fails :fault(:refused(_))
  }

  expect references.ask(auction_of("ACME")) == 10.625
}

test "every price is checked, even if Python lets a bad one through" {
  sim.allow_panics(1)
  var references = good_model()
  price = each(F64.infinity() - F64.infinity(), F64.infinity(), 0.0, -1.0)
  FairValue.reference_price.answer_next(:ok(:price(price)))
  expect references.ask(auction_of("ACME")) fails :fault(:invalid)
}

test "a model that's too slow gives no reference, and is given up on at the third symbol in a row" {
  var references = good_model()
  for _ in 0..2 { expect_timeout(edit references) }
  expect references.ask(auction_of("ACME")) == 10.625
  for _ in 0..3 { expect_timeout(edit references) }
  expect references.ask(auction_of("ACME")) fails :given_up
}

fn expect_timeout(edit references: References) {
  for _ in 0..3 { FairValue.reference_price.answer_next(:timed_out) }
  expect references.ask(auction_of("ACME")) fails :fault(:late)
}

test "a float's error doesn't move a reference off the halfway point" {
  var references = good_model()
  expect 0.14 - 0.035 != 0.105 and references.ask(auction_of("HALFWAY", 0.14)) == 0.105
}

test "a large reference that's halfway between two ticks stays there" {
  var references = good_model()
  expect references.ask(auction_of("HALFWAY", 63_579_265.84)) == 63_579_265.805
  expect references.ask(auction_of("HALFWAY", 9_999_999_999.99)) == 9_999_999_999.955
}

type Digits = Int where 1 <= it <= 999_999_999_999_999

test "a price of up to 15 digits becomes exactly that reference" (digits: Digits) {
  reference = FineAmount.units(digits * each(1, 10, 100, 1000))
  expect to_reference(F64(reference)) == reference
}

// With these, a point halfway between two ticks has at most 15 digits, so a float tells it apart.
type TickUnits = Int where 1 <= it <= 1_000_000
type TickCount = Int where 1 <= it <= 99_999_998
type Doublings = Int where 0 <= it <= 24

test "a tie goes to the tick nearest the model's price, however close the other is" (
  tick: TickUnits,
  lower: TickCount,
  doublings: Doublings,
) {
  // The price is halfway between two ticks, or some floats to either side.
  halfway = F64(FineAmount.units((2 * lower + 1) * tick * 50))
  side = each(-1, 0, 1)
  price = F64.from_bits(u64(Int(halfway.bits()) + side * (1 << doublings)))
  FairValue.reference_price.answer_next(:ok(:price(price)))

  listing = plain.listed(Amount.units(tick), 0, 10_000_000_000)
  book = plain.book_of([plain.buy(1, none), plain.sell(1, none)])
  var references = good_model()
  reference = references.ask(Auction { listing, book })

  nearest = if price > halfway { lower + 1 } else { lower }
  expect uncross(listing, book, reference) is :opened(opening)
    and opening.price.units == nearest * tick
}

test "every finite, positive price makes a reference" {
  expect to_reference(F64.max_value()) == 10_000_000_000
  expect to_reference(F64.from_bits(1)) == 0.00000001
}

// What a fake model does with one call.
type Behavior = answer | answer_slowly | refuse | garble | crash | freeze

// The script is kept apart from the fake model, since a panic in a shared value can't be contained.
port Script {
  next() -> Behavior
}

shared type Behaviors { left: Deque<Behavior> = Deque() }

Behaviors is Script {
  fn next(edit self) -> Behavior {
    @left.pop_front() else panic("the model was asked too often")
  }
}

with Script = Behaviors {}

fn plan(behaviors: [Behavior]) {
  for behavior in behaviors { Script.left.push_back(behavior) }
}

type FakeModel {}

FakeModel is FairValue {
  forward load, ping

  fn reference_price(self, _symbol: Str, _features: Features) -> FairValue.reference_price {
    match Script.next() {
      :answer => :ok(:price(7.0))
      :answer_slowly => answer_after(9_990, 8.0)
      :refuse => :failed(glue.LibraryError { message: "no" })
      :garble => :malformed
      :crash => panic("the model crashed")
      :freeze => answer_after(10_010, 9.0)
    }
  }
}

fn answer_after(delay_ms: Int, price: F64) -> FairValue.reference_price {
  Sim.delay(delay_ms)
  :ok(:price(price))
}

test "the model has 10 seconds for each answer" with FairValue = FakeModel {} {
  sim.allow_panics(1)
  var references = good_model()
  plan([:crash, :freeze, :answer_slowly, :freeze, :freeze, :freeze])
  expect references.ask(auction_of("ACME")) == 8
  expect references.ask(auction_of("ACME")) fails :fault(:late)
  expect ModelProcess.kill.calls.size == 4
}

test "each symbol gets three tries at a model that crashes" with FairValue = FakeModel {} {
  sim.allow_panics(7)
  var references = good_model()
  plan([:crash, :crash, :answer])
  expect references.ask(auction_of("ACME")) == 7
  plan([:crash, :crash, :crash])
  expect references.ask(auction_of("ACME")) fails :fault(:crashed)
  plan([:crash, :crash, :answer])
  expect references.ask(auction_of("ACME")) == 7
}

// The model crashes or freezes at a symbol some times, and then does `next` unless the tries have
// run out.
type Silence = Behavior where it is :crash | :freeze
type FaultCount = Int where 0 <= it <= 3
type Ending = Behavior where it is not :crash | :freeze
data Tie { faults: [Silence; 3], fault_count: FaultCount, next: Ending }
type Ties = List<Tie> where it.size <= 20

test "whatever the model does, a day's ties go as NOTES.md says" (ties: Ties)
    with FairValue = FakeModel {} {
  sim.allow_panics(3 * ties.size)
  var references = good_model(), missed = List<Bool>()
  for tie in ties {
    if missed.last_items(3) == [true, true, true] {
      expect references.ask(auction_of("ACME")) fails :given_up
      continue
    }

    var behaviors = List<Behavior>()
    for fault in tie.faults.first_items(tie.fault_count) { behaviors.push(fault) }
    if behaviors.size < 3 { behaviors.push(tie.next) }
    is_missed = tie.fault_count == 3 and tie.faults.has(:freeze)
    plan(behaviors)
    match behaviors[behaviors.size - 1] {
      :answer => expect references.ask(auction_of("ACME")) == 7
      :answer_slowly => expect references.ask(auction_of("ACME")) == 8
      :refuse => expect references.ask(auction_of("ACME")) fails :fault(:refused("no"))
      :garble => expect references.ask(auction_of("ACME")) fails :fault(:invalid)
      :crash | :freeze if is_missed => expect references.ask(auction_of("ACME")) fails :fault(:late)
      :crash | :freeze => expect references.ask(auction_of("ACME")) fails :fault(:crashed)
    }

    expect Script.left.is_empty()
    missed.push(is_missed)
  }
}

test "a reload that's late or refused uses one of the symbol's tries" {
  var references = good_model()
  for _ in 0..3 { FairValue.reference_price.answer_next(:ok(:not_loaded)) }
  for _ in 0..2 { FairValue.load.answer_next(:timed_out) }
  expect references.ask(auction_of("ACME")) == 10.625
  expect ModelProcess.kill.calls.size == 2

  for _ in 0..3 { FairValue.reference_price.answer_next(:ok(:not_loaded)) }
  for _ in 0..3 {
    FairValue.load.answer_next(:failed(glue.LibraryError { message: "MemoryError" }))
  }

  expect references.ask(auction_of("ACME")) fails :fault(:crashed)
  expect references.ask(auction_of("ACME")) == 10.625
}

type Outage = Int where 3 <= it <= 6

test "after a symbol has crashed the model, it gets three more loads, over a second" (
  failed: Outage,
) {
  var references = good_model()
  for _ in 0..3 { FairValue.reference_price.answer_next(:ok(:not_loaded)) }
  for _ in 0..failed { FairValue.load.answer_next(:malformed) }
  start = Clock.monotonic()
  expect references.ask(auction_of("ACME")) fails :fault(:crashed)
  if failed < 6 {
    expect references.ask(auction_of("ACME")) == 10.625
  } else {
    expect Clock.monotonic() - start >= 1s
    expect references.ask(auction_of("ACME")) fails :given_up
  }
}

// A new process that never loads the model. Each load goes wrong in the script's next way.
type BrokenModel {}

BrokenModel is FairValue {
  forward ping

  fn load(self, _contents: [u8]) -> FairValue.load {
    match Script.next() {
      :answer | :answer_slowly => :ok(())
      :refuse => :failed(glue.LibraryError { message: "no" })
      :garble => :malformed
      :crash => panic("the model crashed")
      :freeze => :timed_out
    }
  }

  fn reference_price(self, _symbol: Str, _features: Features) -> FairValue.reference_price {
    :ok(:not_loaded)
  }
}

type LoadFault = Behavior where it is not :answer | :answer_slowly

test "a model that can't come back gets at most 12 loads, however they fail" (
  faults: [LoadFault; 12],
) with FairValue = BrokenModel {} {
  sim.allow_panics(12)
  plan([:answer])
  var references = good_model()
  for _ in 0..10 {
    for fault in faults { plan([fault]) }
  }

  for _ in 0..20 {
    expect references.ask(auction_of("ACME")) fails :fault(:crashed | :late) | :given_up
  }

  expect FairValue.load.calls.size <= 1 + 12
}

test "a calm day loads the model once" {
  var references = good_model()
  for _ in 0..3 { expect references.ask(auction_of("ACME")) == 10.625 }
  expect references.ask(auction_of("UNFITTED")) fails :fault(:refused(_))
  expect references.ask(auction_of("ACME")) == 10.625
  expect FairValue.load.calls.size == 1
}
