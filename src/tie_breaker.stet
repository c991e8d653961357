// Decides one symbol's auction, and turns to the model or the previous close if it's tied.
import system
import ./auction { Outcome, uncross }
import ./changes { Changes }
import ./comparison { Comparison }
import ./day { Auction }
import ./fallback { Fallback, outcome_at_close }
import ./listing { Reference }
import ./references { References }

pub data TieBreaker { references: References, fallback: Fallback }

// What settles a symbol's ties.
type Basis = model(Reference) | close | nothing

// A side is still tied only if the model gave no reference, and the close didn't stand in.
pub fn TieBreaker.decide(edit self, auction: Auction, changes: Changes) -> Comparison {
  spec today_alone = uncross(auction.listing, auction.book, none)
  spec changed_alone = changes.outcome(auction.listing, auction.book, none)

  // The model is asked once if either side needs it, and otherwise never.
  claim References.ask.calls.size
    == if today_alone is :tied or changed_alone is :tied { 1 } else { 0 }
  claim before References.ask(_, asked) { identical(asked, auction) }

  // Both sides get the same orders and the same answer.
  claim every References.ask returned reference {
    result.today == uncross(auction.listing, auction.book, reference)
      and result.changed == changes.outcome(auction.listing, auction.book, reference)
  }

  // The close settles the ties just if that was asked for, and the model said that it has no price.
  // So a model that's lost can leave a tie undecided, but can't lead to a guess.
  claim @fallback == old @fallback
  claim every References.ask failed reason {
    if @fallback is :close and reason is :fault(:refused(_) | :invalid) {
      result.today == outcome_at_close(auction.listing, auction.book)
        and result.changed == outcome_at_close(auction.listing, auction.book, changes)
    } else {
      result.today == today_alone and result.changed == changed_alone
    }
  }

  // Asking for one side's sake can't touch the other, whatever the model does.
  claim today_alone is :tied or result.today == today_alone
  claim changed_alone is :tied or result.changed == changed_alone

  // With no changes, the other side has no tie of its own to ask about or leave undecided.
  claim if changes == Changes {} {
    changed_alone == today_alone and result.changed == result.today
  }

  unaided = both_ways(auction, changes, :nothing)
  if not unaided.is_undecided() { return unaided }

  basis = @ask_or_warn(auction)
  if basis is :model(reference) {
    proof changes.model_only_breaks_ties(auction.listing, auction.book, reference)
  }

  if basis is :nothing { unaided } else { both_ways(auction, changes, basis) }
}

fn TieBreaker.ask_or_warn(edit self, auction: Auction) -> Basis {
  reference = @references.ask(auction) catch e {
    symbol = auction.listing.terms.symbol
    reason = system.unquoted_line(e.message())
    if @fallback.covers(e) {
      Log.line("uncross: {symbol} falls back on its previous close: {reason}")
      return :close
    }

    Log.line("uncross: {symbol} is undecided: {reason}")
    return :nothing
  }

  :model(reference)
}

fn both_ways(auction: Auction, changes: Changes, basis: Basis) -> Comparison {
  today = one_side(auction, Changes {}, basis)

  // This saves a run without --what-if from doing each auction twice.
  if changes == Changes {} { return Comparison { today, changed: today } }
  Comparison { today, changed: one_side(auction, changes, basis) }
}

fn one_side(auction: Auction, changes: Changes, basis: Basis) -> Outcome {
  match basis {
    :model(reference) => changes.outcome(auction.listing, auction.book, reference)
    :close => outcome_at_close(auction.listing, auction.book, changes)
    :nothing => changes.outcome(auction.listing, auction.book, none)
  }
}
