// Gets a day's reference prices from the fair-value model, and decides when to give up on it.
import runtime
import ./bad_input { BadInput }
import ./day { Auction }
import ./fair_value { FairValue }
import ./listing { Reference }
import ./model_file { ModelFile }
import ./tries { Fault, ask_with_retries, load_with_retries, max_tries, to_reference }

// Waiting at every tie for a model that always freezes would take hours. This counts symbols that
// have timed out, and not their tries.
const max_timeouts_in_a_row = 3

// The model is *lost* if it was late, crashed or has been given up on, and so never answered.
pub type NoReference = fault(Fault) | given_up

pub fn NoReference.message(self) -> Text {
  match self {
    :fault(:refused(message)) => message
    :fault(:invalid) => "the model's price isn't finite and positive"
    :fault(:late) => "the model didn't answer in time"
    :fault(:crashed) => "the model crashed or couldn't be reloaded, in each of {max_tries} tries"
    :given_up => "the model has stopped answering"
  }
}

type Standing = in_use(timeouts_in_a_row: Int) | given_up

// The limits in this module's claims are those of NOTES.md, so they don't use the constants.
pub type References { file: ModelFile, standing: Standing = :in_use(0) }
  claim if @standing is :in_use(timeouts) { 0 <= timeouts < 3 }

// Makes the first load, so that a bad model is refused before the day begins.
pub fn References.start(take file: ModelFile) -> References {
  claim if succeeds {
    FairValue.load returned :ok(_) and result.standing == :in_use(0)
  }

  // The load gets three tries, and only a model that was refused gets fewer.
  claim FairValue.load.calls.size <= 3
  claim if fails {
    FairValue.load returned :failed(_) or tries.attempt.calls.size == 3
  }

  claim before tries.attempt {
    every tries.attempt failed fault { fault is not :refused(_) }
  }

  match load_with_retries(file, :start_of_day) {
    :loaded => References { file }
    :refused(message) => fail BadInput { message: "{file.path}: {message}" }
    :out_of_tries => fail BadInput {
      message: "{file.path}: the model crashed or froze while loading, in each of {max_tries} tries",
    }
  }
}

pub fn References.ask(edit self, auction: Auction) -> Reference {
  // The model is asked about this symbol, and its orders.
  claim before FairValue.reference_price(symbol, features) {
    symbol == auction.listing.terms.symbol
      and identical(features.previous_close, F64(auction.listing.terms.previous_close))
      and features.buy_quantity == auction.book.buy_total
      and features.sell_quantity == auction.book.sell_total
  }

  // A reference is always a price that the model gave, and one that's finite and positive.
  claim if succeeds {
    any FairValue.reference_price returned :ok(:price(price)) {
      price.is_finite() and price > 0.0 and result == to_reference(price)
    }
  }

  // A reference that a try got isn't thrown away.
  claim every tries.ask_once returned reference { succeeds and result == reference }

  // The model is given up on at the third timeout in a row, or if a symbol crashed it and it didn't
  // come back, and for nothing else.
  claim (comes_back called) == (fails NoReference.fault(:crashed))
  claim @standing == match old @standing {
    :given_up => :given_up
    :in_use(timeouts) => if fails NoReference.fault(:late) {
      if timeouts + 1 == 3 { :given_up } else { :in_use(timeouts + 1) }
    } else if comes_back returned false {
      :given_up
    } else {
      :in_use(0)
    }
  }

  // From then on, and only then, it's left alone.
  claim (fails NoReference.given_up) == (old @standing is :given_up)
  claim if fails NoReference.given_up {
    FairValue.reference_price never called and FairValue.load never called
  }

  // A symbol only goes without a reference if the model answered, or had all three tries to.
  claim if fails {
    (fails NoReference.fault(:refused(_) | :invalid) | NoReference.given_up)
      or tries.ask_once.calls.size == 3
  }

  // The model is only blamed for what a call to it did. `last_stop` is only called after a panic.
  claim if fails NoReference.fault(:refused(_)) { FairValue.reference_price returned :failed(_) }
  claim if fails NoReference.fault(:invalid) {
    FairValue.reference_price returned :ok(:no_price) | :malformed or runtime.last_stop called
  }

  claim if fails NoReference.fault(:late) {
    FairValue.reference_price returned :timed_out | :canceled
      or FairValue.load returned :timed_out | :canceled
  }

  claim if fails NoReference.fault(:crashed) {
    every tries.ask_once failed fault { fault is :crashed }
  }

  // A symbol gets three tries, and only one that got no answer is followed by another.
  claim tries.ask_once.calls.size <= 3
  claim before tries.ask_once {
    not tries.ask_once returned _
      and every tries.ask_once failed fault { fault is :crashed | :late }
  }

  :in_use(timeouts_in_a_row) = @standing else fail NoReference.given_up

  reference = ask_with_retries(@file, auction) catch fault {
    @standing = match fault {
      :late if timeouts_in_a_row + 1 == max_timeouts_in_a_row => :given_up
      :late => :in_use(timeouts_in_a_row + 1)
      :crashed => if comes_back(@file) { :in_use(0) } else { :given_up }
      :refused(_) | :invalid => :in_use(0)
    }

    fail NoReference.fault(fault)
  }

  @standing = :in_use(0)
  reference
}

// A crash doesn't say whether the symbol was to blame, or Python can no longer start or load. A
// load with no symbol tells them apart.
fn comes_back(file: ModelFile) -> Bool {
  claim FairValue.reference_price never called

  // The answer is no only after three tries, in each of which the load failed or a call panicked.
  claim FairValue.load.calls.size <= 3
  claim result or (tries.attempt.calls.size == 3 and not tries.attempt returned _)
  claim if result { FairValue.load returned :ok(_) }
  claim result or runtime.last_stop called or not FairValue.load returned :ok(_)

  load_with_retries(file, :after_crashes) is :loaded
}
