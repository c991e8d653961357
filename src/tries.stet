// Gives the model three tries at a load or at a symbol, since it may crash or freeze.
import runtime
import system
import tasks
import ./day { Auction }
import ./fair_value { FairValue, Features }
import ./listing { FineAmount, Reference, max_price }
import ./model_file { ModelFile }
import ./model_process { ModelProcess, in_time }

// A symbol that crashes or stalls the model every time mustn't hold up the rest of the day.
pub const max_tries = 3

// A load that fails takes milliseconds, so without this a brief outage would look like a lasting
// one.
const pause_between_loads = 500ms

pub type Fault =
  | refused(Text)  // The model answered with this error.
  | invalid        // It answered with a price that isn't finite and positive.
  | late
  | crashed  // This includes a reload that failed.

pub type Occasion =
  | start_of_day   // A refusal means that the file is malformed, so it ends the tries.
  | after_crashes  // The file is known to be good, so any failure may pass after a pause.

pub type LoadResult = loaded | refused(Text) | out_of_tries

pub fn load_with_retries(file: ModelFile, occasion: Occasion) -> LoadResult {
  for earlier_tries in 0..max_tries {
    if occasion is :after_crashes and earlier_tries > 0 { _ = tasks.sleep(pause_between_loads) }
    attempt(() => load_once(file)) catch fault {
      if occasion is :start_of_day and fault is :refused(message) { return :refused(message) }
      continue
    }

    return :loaded
  }

  :out_of_tries
}

// After a crash or a freeze, the next try reloads the model.
pub fn ask_with_retries(file: ModelFile, auction: Auction) -> Reference {
  features = Features {
    previous_close: F64(auction.listing.terms.previous_close),
    buy_quantity: auction.book.buy_total,
    sell_quantity: auction.book.sell_total,
  }

  var has_timed_out = false
  for _ in 0..max_tries {
    return ask_once(file, auction.listing.terms.symbol, features) catch fault {
      match fault {
        :crashed => {}
        :late => has_timed_out = true
        :refused(_) | :invalid => fail fault
      }

      continue
    }
  }

  fail if has_timed_out { Fault.late } else { Fault.crashed }
}

fn ask_once(file: ModelFile, symbol: Str, features: Features) -> Reference {
  // Unless a call panics, the model is asked, and a price that it gives is used.
  claim runtime.last_stop called or FairValue.reference_price called
  claim runtime.last_stop called or succeeds == (FairValue.reference_price returned :ok(:price(_)))

  // It's only reloaded, and asked a second time, if its process is new.
  claim before FairValue.load { FairValue.reference_price returned :ok(:not_loaded) }
  claim FairValue.reference_price.calls.size <= 2
  claim before FairValue.reference_price {
    every FairValue.reference_price returned earlier { earlier is :ok(:not_loaded) }
  }

  claim if fails Fault.crashed {
    runtime.last_stop called or FairValue.reference_price returned :ok(:not_loaded)
  }

  // The model is killed if it doesn't answer in time, and for nothing else.
  claim (ModelProcess.kill called) == (fails Fault.late)

  attempt(() => {
    var answer = FairValue.reference_price(symbol, features)
    if answer is :ok(:not_loaded) {
      reload_for_symbol(file)
      answer = FairValue.reference_price(symbol, features)
    }

    match answer {
      :ok(:price(price)) => to_reference(price)
      :ok(:not_loaded) => fail Fault.crashed
      :failed(error) => fail Fault.refused(error.message)
      :ok(:no_price) | :malformed => fail Fault.invalid
      :timed_out | :canceled => fail Fault.late
    }
  })
}

// Makes one try at the model. If Python crashes or freezes, the next try gets a new process.
fn attempt<R: Copy + Owned>(work: concurrent fn() -> R fails Fault) -> R {
  tasks.isolated(() => in_time(work)) catch e {
    match e {
      // A crash panics, and so does a price that breaks the operation's guarded claim.
      tasks.StopReport(_) => {
        broke_claim = runtime.last_stop() is some(stop) and stop.kind == "Ensures"
        fail if broke_claim { Fault.invalid } else { Fault.crashed }
      }
      Fault(fault) => {
        if fault is :late { _ = ModelProcess.kill() }
        fail fault
      }
    }
  }
}

fn load_once(file: ModelFile) {
  match FairValue.load(file.contents) {
    :ok(_) => {}
    :failed(error) => fail Fault.refused(error.message)
    :malformed => fail Fault.crashed
    :timed_out | :canceled => fail Fault.late
  }
}

// This is part of a try at a symbol. The same bytes loaded at first, so a refusal now is Python's
// own failure, and mustn't be taken for its answer about that symbol.
fn reload_for_symbol(file: ModelFile) {
  load_once(file) catch :refused(message) {
    Log.line("uncross: {file.path}: {system.unquoted_line(message)}")
    fail Fault.crashed
  }
}

// This rounds up because a reference that's halfway between two ticks goes to the lower. A price
// just past halfway then stays past it, and one just short of it still goes to the lower tick.
// No collar reaches past the highest reference, so a higher one would choose the same price.
pub fn to_reference(price: F64) -> Reference {
  require price.is_finite() and price > 0.0

  FineAmount.from_float(min(price, F64(max_price)), :ceiling) else panic("it's in range")
}
