// Runs each of a day's auctions, and writes the results as CSV.
import csv
import system
import ./auction { Outcome, uncross }
import ./changes { Changes }
import ./comparison { Comparison, bps_text }
import ./day { Auction, Day }
import ./fallback { Fallback, outcome_at_close }
import ./listing { Listing, Reference }
import ./references { References }
import ./summary { Summary }

pub data Report { csv: Text, undecided: Int }

const outcome_columns: List<Text> = ["status", "price", "volume", "imbalance", "rule"]

pub fn replay(day: Day, fallback: Fallback, take references: References) -> Report {
  // Each symbol is decided once, whatever happens to the model.
  claim decide.calls.size == day.auctions.size
  claim (result.undecided > 0) == (decide returned :tied)
  claim every _, auction in day.auctions {
    any decide(asked, used, _) returned _ { identical(asked, auction) and used == fallback }
  }

  var rows = csv.Writer.for_programs(',', line_ending: :lf), undecided = 0
  rows.write_row(["symbol"] + outcome_columns)
  for _, auction in day.auctions {
    outcome = decide(auction, fallback, edit references)
    if outcome is :tied { undecided += 1 }
    rows.write_row(cells(auction.listing, outcome))
  }

  Report { csv: rows.take_text(), undecided }
}

// The outcome is still a tie only if the model gave no reference, and the close didn't stand in.
fn decide(auction: Auction, fallback: Fallback, edit references: References) -> Outcome {
  spec alone = uncross(auction.listing, auction.book, none)

  // The model is asked once about a tie, and never about any other symbol.
  claim References.ask.calls.size == if alone is :tied { 1 } else { 0 }
  claim before References.ask(_, asked) { identical(asked, auction) }

  // The outcome is the auction's own, with the model's reference if it gave one.
  claim every References.ask returned reference {
    result == uncross(auction.listing, auction.book, reference)
  }

  claim alone is :tied or result == alone

  // The close settles the tie just if that was asked for, and the model said that it has no price.
  claim every References.ask failed reason {
    if fallback is :close and reason is :refused(_) | :invalid {
      result == outcome_at_close(auction.listing, auction.book)
    } else {
      result is :tied
    }
  }

  // A model that's lost can leave a tie undecided, but can't lead to a guess.
  claim if References.ask failed :lost | :no_answer | :given_up { result is :tied }

  outcome = uncross(auction.listing, auction.book, none)
  if outcome is not :tied { return outcome }

  match ask_or_warn(auction, fallback, edit references) {
    :model(reference) => uncross(auction.listing, auction.book, reference)
    :close => outcome_at_close(auction.listing, auction.book)
    :nothing => :tied
  }
}

// Writes each symbol's outcome by today's rules and by the changed ones, and how its price moves.
pub fn replay_both_ways(
  day: Day,
  changes: Changes,
  fallback: Fallback,
  take references: References,
) -> Report {
  claim compare.calls.size == day.auctions.size
  claim (result.undecided > 0) == any compare returned comparison { comparison.is_undecided() }
  claim every _, auction in day.auctions {
    any compare(asked, used_changes, used_fallback, _) returned _ {
      identical(asked, auction) and used_changes == changes and used_fallback == fallback
    }
  }

  var rows = csv.Writer.for_programs(',', line_ending: :lf), undecided = 0
  new_columns = outcome_columns.map(name => "new_{name}")
  rows.write_row(["symbol"] + outcome_columns + new_columns + ["move", "move_bps"])
  for _, auction in day.auctions {
    comparison = compare(auction, changes, fallback, edit references)
    if comparison.is_undecided() { undecided += 1 }
    rows.write_row(comparison_cells(auction.listing, comparison))
  }

  Report { csv: rows.take_text(), undecided }
}

// Writes one row, which adds up those that `replay_both_ways` would write.
pub fn summarize(
  day: Day,
  changes: Changes,
  fallback: Fallback,
  take references: References,
) -> Report {
  claim compare.calls.size == day.auctions.size
  claim (result.undecided > 0) == any compare returned comparison { comparison.is_undecided() }
  claim every _, auction in day.auctions {
    any compare(asked, used_changes, used_fallback, _) returned _ {
      identical(asked, auction) and used_changes == changes and used_fallback == fallback
    }
  }

  var summary = Summary.new()
  for _, auction in day.auctions {
    summary.add(compare(auction, changes, fallback, edit references))
  }

  columns = summary.columns()
  var rows = csv.Writer.for_programs(',', line_ending: :lf)
  rows.write_row(columns.map(((name, _)) => name))
  rows.write_row(columns.map(((_, cell)) => cell))
  Report { csv: rows.take_text(), undecided: summary.undecided }
}

fn compare(
  auction: Auction,
  changes: Changes,
  fallback: Fallback,
  edit references: References,
) -> Comparison {
  spec today_alone = uncross(auction.listing, auction.book, none)
  spec changed_alone = changes.outcome(auction.listing, auction.book, none)

  // The model is asked once if either side needs it, and otherwise never.
  claim References.ask.calls.size
    == if today_alone is :tied or changed_alone is :tied { 1 } else { 0 }
  claim before References.ask(_, asked) { identical(asked, auction) }

  // Both sides get the same orders and the same answer.
  claim every References.ask returned reference {
    result.today == uncross(auction.listing, auction.book, reference)
      and result.changed == changes.outcome(auction.listing, auction.book, reference)
  }

  // Without one, both sides fall back on the close or neither does, as in `decide`.
  claim every References.ask failed reason {
    if fallback is :close and reason is :refused(_) | :invalid {
      result.today == outcome_at_close(auction.listing, auction.book)
        and result.changed == outcome_at_close(auction.listing, auction.book, changes)
    } else {
      result.today == today_alone and result.changed == changed_alone
    }
  }

  // A model that's lost can't lead to a guess on either side.
  claim if References.ask failed :lost | :no_answer | :given_up {
    result.today == today_alone and result.changed == changed_alone
  }

  // Asking for one side's sake can't touch the other, whatever the model does.
  claim today_alone is :tied or result.today == today_alone
  claim changed_alone is :tied or result.changed == changed_alone

  unaided = both_ways(auction, changes, none)
  if not unaided.is_undecided() { return unaided }

  match ask_or_warn(auction, fallback, edit references) {
    :model(reference) => both_ways(auction, changes, reference)
    :close => Comparison {
      today: outcome_at_close(auction.listing, auction.book),
      changed: outcome_at_close(auction.listing, auction.book, changes),
    }
    :nothing => unaided
  }
}

fn both_ways(auction: Auction, changes: Changes, reference: Reference?) -> Comparison {
  Comparison {
    today: uncross(auction.listing, auction.book, reference),
    changed: changes.outcome(auction.listing, auction.book, reference),
  }
}

// What settles a symbol's ties.
type TieBreaker = model(Reference) | close | nothing

fn ask_or_warn(auction: Auction, fallback: Fallback, edit references: References) -> TieBreaker {
  reference = references.ask(auction) catch e {
    symbol = auction.listing.terms.symbol
    reason = system.unquoted_line(e.message())
    if fallback.covers(e) {
      Log.line("uncross: {symbol} falls back on its previous close: {reason}")
      return :close
    }

    Log.line("uncross: {symbol} is undecided: {reason}")
    return :nothing
  }

  :model(reference)
}

fn cells(listing: Listing, outcome: Outcome) -> List<Text> {
  claim result.size == 6 and result[0] == listing.terms.symbol

  symbol = listing.terms.symbol
  match outcome {
    :opened(opening) => [
      symbol,
      "opened",
      listing.price_text(opening.price),
      "{opening.volume}",
      "{opening.imbalance}",
      opening.rule.name,
    ]
    :no_cross => [symbol, "unopened", "", "0", "", "no_cross"]
    :outside_collar => [symbol, "unopened", "", "0", "", "collar"]
    :tied => [symbol, "undecided", "", "", "", "no_reference"]
  }
}

fn comparison_cells(listing: Listing, comparison: Comparison) -> List<Text> {
  claim result.size == 13 and result[0] == listing.terms.symbol

  var row = cells(listing, comparison.today)
  row.extend(cells(listing, comparison.changed)[1..])
  row.append(match comparison.move() {
    some(move) => [listing.price_text(move.amount), bps_text(move.bps_hundredths)]
    none => ["", ""]
  })

  row
}
