// Runs each of a day's auctions, and writes the results as CSV.
import csv
import system
import ./auction { Outcome, uncross }
import ./day { Auction, Day }
import ./listing { Listing }
import ./references { References }

pub data Report { csv: Text, undecided: Int }

pub fn replay(day: Day, take references: References) -> Report {
  // Each symbol is decided once, whatever happens to the model.
  claim decide.calls.size == day.auctions.size
  claim (result.undecided > 0) == (decide returned :tied)
  claim every _, auction in day.auctions {
    any decide(asked, _) returned _ { identical(asked, auction) }
  }

  var rows = csv.Writer.for_programs(',', line_ending: :lf), undecided = 0
  rows.write_row(["symbol", "status", "price", "volume", "imbalance", "rule"])
  for _, auction in day.auctions {
    outcome = decide(auction, edit references)
    if outcome is :tied { undecided += 1 }
    rows.write_row(cells(auction.listing, outcome))
  }

  Report { csv: rows.take_text(), undecided }
}

// The outcome is still a tie only if the model gave no reference.
fn decide(auction: Auction, edit references: References) -> Outcome {
  // The model is asked once about a tie, and never about any other symbol.
  claim References.ask.calls.size
    == if uncross(auction.listing, auction.book, none) is :tied { 1 } else { 0 }
  claim before References.ask(_, asked) { identical(asked, auction) }

  // The outcome is the auction's own, with the model's reference if it gave one. So a model that's
  // lost can leave a tie undecided, but can't lead to a guess.
  claim every References.ask returned reference {
    result == uncross(auction.listing, auction.book, reference)
  }

  claim References.ask returned _ or result == uncross(auction.listing, auction.book, none)

  outcome = uncross(auction.listing, auction.book, none)
  if outcome is not :tied { return outcome }

  reference = references.ask(auction) catch e {
    symbol = auction.listing.terms.symbol
    Log.line("uncross: {symbol} is undecided: {system.unquoted_line(e.message())}")
    return :tied
  }

  uncross(auction.listing, auction.book, reference)
}

fn cells(listing: Listing, outcome: Outcome) -> List<Text> {
  claim result.size == 6 and result[0] == listing.terms.symbol

  symbol = listing.terms.symbol
  match outcome {
    :opened(opening) => [
      symbol,
      "opened",
      listing.price_text(opening.price),
      "{opening.volume}",
      "{opening.imbalance}",
      opening.rule.name,
    ]
    :no_cross => [symbol, "unopened", "", "0", "", "no_cross"]
    :outside_collar => [symbol, "unopened", "", "0", "", "collar"]
    :tied => [symbol, "undecided", "", "", "", "no_reference"]
  }
}
