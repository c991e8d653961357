// Gets reference prices from the fair-value model, which may crash, freeze or answer badly.
import runtime
import system
import tasks
import ./bad_input { BadInput }
import ./day { Auction }
import ./fair_value { FairValue, Features }
import ./listing { FineAmount, Reference, max_price }
import ./model_file { ModelFile }
import ./model_process { ModelProcess, in_time }

// A symbol that crashes or stalls the model every time mustn't hold up the rest of the day.
const max_tries = 3

// Waiting at every tie for a model that always freezes would take hours. This counts symbols that
// have timed out, and not their tries.
const max_timeouts_in_a_row = 3

// A load that fails takes milliseconds, so without this a brief outage would look like a lasting
// one.
const pause_between_loads = 500ms

pub type NoReference =
  | refused(Text)  // The model's own message.
  | invalid
  | no_answer
  | given_up
  | lost

pub fn NoReference.message(self) -> Text {
  match self {
    :refused(message) => message
    :invalid => "the model's price isn't finite and positive"
    :no_answer => "the model didn't answer in time"
    :given_up => "the model has stopped answering"
    :lost => "the model crashed or couldn't be reloaded, in each of {max_tries} tries"
  }
}

pub type References { file: ModelFile, timeouts_in_a_row: Int = 0, is_gone: Bool = false }
  claim 0 <= @timeouts_in_a_row <= 3

// Makes the first load, so that a bad model is refused before the day begins.
pub fn References.load(take file: ModelFile) -> References {
  claim if succeeds { FairValue.load returned :ok(_) }

  // The load gets three tries, and only a model that was refused gets fewer.
  claim FairValue.load.calls.size <= 3
  claim if fails {
    FairValue.load returned :failed(_) or attempt.calls.size == 3
  }

  claim before attempt {
    every attempt failed reason { reason is not :refused(_) }
  }

  for _ in 0..max_tries {
    attempt(() => load(file)) catch e {
      if e is :refused(message) { fail BadInput { message: "{file.path}: {message}" } }
      continue
    }

    return References { file }
  }

  fail BadInput {
    message: "{file.path}: the model crashed or froze while loading, in each of {max_tries} tries",
  }
}

pub fn References.ask(edit self, auction: Auction) -> Reference {
  // The model is asked about this symbol, and its orders.
  claim before FairValue.reference_price(symbol, features) {
    symbol == auction.listing.terms.symbol
      and identical(features.previous_close, F64(auction.listing.terms.previous_close))
      and features.buy_quantity == auction.book.buy_total
      and features.sell_quantity == auction.book.sell_total
  }

  // A reference is always a price that the model gave, and one that's finite and positive.
  claim if succeeds {
    any FairValue.reference_price returned :ok(:price(price)) {
      price.is_finite() and price > 0.0 and result == to_reference(price)
    }
  }

  // A reference that a try got isn't thrown away.
  claim every ask_once returned reference { succeeds and result == reference }

  // The model is given up on after three timeouts in a row or once it's gone, and for nothing else.
  // The limits in these claims are those of NOTES.md, so they don't use the constants above.
  claim (fails NoReference.given_up) == (old @timeouts_in_a_row == 3 or old @is_gone)
  claim if fails NoReference.given_up {
    FairValue.reference_price never called and FairValue.load never called
  }

  claim if fails NoReference.no_answer {
    FairValue.reference_price returned :timed_out | :canceled
      or FairValue.load returned :timed_out | :canceled
  }

  claim @timeouts_in_a_row
    == if fails NoReference.given_up {
      old @timeouts_in_a_row
    } else if fails NoReference.no_answer {
      old @timeouts_in_a_row + 1
    } else {
      0
    }

  // It's gone just if a symbol lost it, and it then failed to load by itself.
  claim (comes_back called) == (fails NoReference.lost)
  claim @is_gone == (old @is_gone or comes_back returned false)

  // A symbol only goes without a reference if the model answered, or had all three tries to.
  claim if fails {
    (fails NoReference.refused(_) | NoReference.invalid | NoReference.given_up)
      or ask_once.calls.size == 3
  }

  // The model is only blamed for what a call to it did. `last_stop` is only called after a panic.
  claim if fails NoReference.refused(_) { FairValue.reference_price returned :failed(_) }
  claim if fails NoReference.invalid {
    FairValue.reference_price returned :ok(:no_price) | :malformed or runtime.last_stop called
  }

  claim if fails NoReference.lost {
    every ask_once failed reason { reason is :lost }
  }

  // A symbol gets three tries, and only one that got no answer is followed by another.
  claim ask_once.calls.size <= 3
  claim before ask_once {
    not ask_once returned _ and every ask_once failed reason { reason is :lost | :no_answer }
  }

  if @is_gone or @timeouts_in_a_row == max_timeouts_in_a_row { fail NoReference.given_up }

  reference = ask_with_retries(@file, auction) catch e {
    @timeouts_in_a_row = if e is :no_answer { @timeouts_in_a_row + 1 } else { 0 }
    if e is :lost { @is_gone = not comes_back(@file) }
    fail e
  }

  @timeouts_in_a_row = 0
  reference
}

// A crash doesn't say whether the symbol was to blame, or Python can no longer start or load. A
// load with no symbol tells them apart.
fn comes_back(file: ModelFile) -> Bool {
  claim FairValue.reference_price never called

  // The answer is no only after three tries, in each of which the load failed or a call panicked.
  claim FairValue.load.calls.size <= 3
  claim result or (attempt.calls.size == 3 and not attempt returned _)
  claim if result { FairValue.load returned :ok(_) }
  claim result or runtime.last_stop called or not FairValue.load returned :ok(_)

  for earlier_tries in 0..max_tries {
    if earlier_tries > 0 { _ = tasks.sleep(pause_between_loads) }
    attempt(() => load(file)) catch _ { continue }
    return true
  }

  false
}

// After a crash or a freeze, the next try reloads the model.
fn ask_with_retries(file: ModelFile, auction: Auction) -> Reference {
  features = Features {
    previous_close: F64(auction.listing.terms.previous_close),
    buy_quantity: auction.book.buy_total,
    sell_quantity: auction.book.sell_total,
  }

  var has_timed_out = false
  for _ in 0..max_tries {
    return ask_once(file, auction.listing.terms.symbol, features) catch e {
      match e {
        :lost => {}
        :no_answer => has_timed_out = true
        :refused(_) | :invalid | :given_up => fail e
      }

      continue
    }
  }

  fail if has_timed_out { NoReference.no_answer } else { NoReference.lost }
}

fn ask_once(file: ModelFile, symbol: Str, features: Features) -> Reference {
  // Unless a call panics, the model is asked, and a price that it gives is used.
  claim runtime.last_stop called or FairValue.reference_price called
  claim runtime.last_stop called or succeeds == (FairValue.reference_price returned :ok(:price(_)))

  // It's only reloaded, and asked a second time, if its process is new.
  claim before FairValue.load { FairValue.reference_price returned :ok(:not_loaded) }
  claim FairValue.reference_price.calls.size <= 2
  claim before FairValue.reference_price {
    every FairValue.reference_price returned earlier { earlier is :ok(:not_loaded) }
  }

  claim if fails NoReference.lost {
    runtime.last_stop called or FairValue.reference_price returned :ok(:not_loaded)
  }

  // The model is killed if it doesn't answer in time, and for nothing else.
  claim (ModelProcess.kill called) == (fails NoReference.no_answer)

  attempt(() => {
    var answer = FairValue.reference_price(symbol, features)
    if answer is :ok(:not_loaded) {
      reload(file)
      answer = FairValue.reference_price(symbol, features)
    }

    match answer {
      :ok(:price(price)) => to_reference(price)
      :ok(:not_loaded) => fail NoReference.lost
      :failed(error) => fail NoReference.refused(error.message)
      :ok(:no_price) | :malformed => fail NoReference.invalid
      :timed_out | :canceled => fail NoReference.no_answer
    }
  })
}

// Makes one try at the model. If Python crashes or freezes, the next try gets a new process.
fn attempt<R: Copy + Owned>(work: concurrent fn() -> R fails NoReference) -> R {
  tasks.isolated(() => in_time(work)) catch e {
    match e {
      // A crash panics, and so does a price that breaks the operation's guarded claim.
      tasks.StopReport(_) => {
        broke_claim = runtime.last_stop() is some(stop) and stop.kind == "Ensures"
        fail if broke_claim { NoReference.invalid } else { NoReference.lost }
      }
      NoReference(reason) => {
        if reason is :no_answer { _ = ModelProcess.kill() }
        fail reason
      }
    }
  }
}

fn load(file: ModelFile) {
  match file.load() {
    :ok(_) => {}
    :failed(error) => fail NoReference.refused(error.message)
    :malformed => fail NoReference.lost
    :timed_out | :canceled => fail NoReference.no_answer
  }
}

// These bytes loaded at first, so a refusal now is Python's own failure, and not a symbol's answer.
fn reload(file: ModelFile) {
  load(file) catch :refused(message) {
    Log.line("uncross: {file.path}: {system.unquoted_line(message)}")
    fail NoReference.lost
  }
}

// This rounds up because a reference that's halfway between two ticks goes to the lower. A price
// just past halfway then stays past it, and one just short of it still goes to the lower tick.
// No collar reaches past the highest reference, so a higher one would choose the same price.
fn to_reference(price: F64) -> Reference {
  require price.is_finite() and price > 0.0

  FineAmount.from_float(min(price, F64(max_price)), :ceiling) else panic("it's in range")
}
