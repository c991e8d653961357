// Runs each of a day's auctions. A run without --what-if is a comparison with no changes.
import ./changes { Changes }
import ./day { Day }
import ./report { Layout, Report }
import ./tie_breaker { TieBreaker }

pub data Results { csv: Text, undecided: Int }

pub fn replay(day: Day, changes: Changes, layout: Layout, edit tie_breaker: TieBreaker) -> Results {
  // Each symbol is decided once, whatever happens to the model.
  claim TieBreaker.decide.calls.size == day.auctions.size
  claim (result.undecided > 0)
    == any TieBreaker.decide returned comparison { comparison.is_undecided() }
  claim every _, auction in day.auctions {
    any TieBreaker.decide(used, asked, used_changes) returned _ {
      identical(asked, auction)
        and used_changes == changes
        and used.fallback == old tie_breaker.fallback
    }
  }

  var report = Report.new(layout), undecided = 0
  for _, auction in day.auctions {
    comparison = tie_breaker.decide(auction, changes)
    if comparison.is_undecided() { undecided += 1 }
    report.add(auction.listing, comparison)
  }

  Results { csv: report.finish(), undecided }
}
