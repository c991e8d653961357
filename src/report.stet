// Writes a day's results as CSV.
import csv
import ./auction { Outcome }
import ./comparison { Comparison, bps_text }
import ./listing { Listing }
import ./summary { Summary }

pub type Layout =
  | today      // Each symbol's outcome by today's rules.
  | both_ways  // That, its outcome by the changed ones, and how its price moves.
  | summary    // One row, which adds up those of `both_ways`.

pub type Report { layout: Layout, rows: csv.Writer, summary: Summary }

const outcome_columns: List<Text> = ["status", "price", "volume", "imbalance", "rule"]

pub fn Report.new(layout: Layout) -> Report {
  var rows = csv.Writer.for_programs(',', line_ending: :lf)
  match layout {
    :today => rows.write_row(["symbol"] + outcome_columns)
    :both_ways => {
      new_columns = outcome_columns.map(name => "new_{name}")
      rows.write_row(["symbol"] + outcome_columns + new_columns + ["move", "move_bps"])
    }
    :summary => {}
  }

  Report { layout, rows, summary: Summary.new() }
}

pub fn Report.add(edit self, listing: Listing, comparison: Comparison) {
  match @layout {
    :today => write_today_row(edit @rows, listing, comparison.today)
    :both_ways => write_both_ways_row(edit @rows, listing, comparison)
    :summary => @summary.add(comparison)
  }
}

pub fn Report.finish(take self) -> Text {
  var rows = take @rows
  if @layout is :summary {
    columns = @summary.columns()
    rows.write_row(columns.map(((name, _)) => name))
    rows.write_row(columns.map(((_, cell)) => cell))
  }

  rows.take_text()
}

fn write_today_row(edit rows: csv.Writer, listing: Listing, outcome: Outcome) {
  claim csv.Writer.write_cell.calls.size == 6
  claim before csv.Writer.write_cell(_, cell) {
    csv.Writer.write_cell called or cell == listing.terms.symbol
  }

  rows.write_cell(listing.terms.symbol)
  write_outcome(edit rows, listing, outcome)
  rows.end_row()
}

fn write_both_ways_row(edit rows: csv.Writer, listing: Listing, comparison: Comparison) {
  claim csv.Writer.write_cell.calls.size == 13
  claim before csv.Writer.write_cell(_, cell) {
    csv.Writer.write_cell called or cell == listing.terms.symbol
  }

  rows.write_cell(listing.terms.symbol)
  write_outcome(edit rows, listing, comparison.today)
  write_outcome(edit rows, listing, comparison.changed)
  for cell in move_cells(listing, comparison) { rows.write_cell(cell) }
  rows.end_row()
}

fn write_outcome(edit rows: csv.Writer, listing: Listing, outcome: Outcome) {
  match outcome {
    :opened(opening) => write_cells(edit rows, [
      "opened",
      listing.price_text(opening.price),
      "{opening.volume}",
      "{opening.imbalance}",
      opening.rule.name,
    ])
    :no_cross => write_cells(edit rows, ["unopened", "", "0", "", "no_cross"])
    :outside_collar => write_cells(edit rows, ["unopened", "", "0", "", "collar"])
    :tied => write_cells(edit rows, ["undecided", "", "", "", "no_reference"])
  }
}

fn write_cells(edit rows: csv.Writer, cells: [Str; 5]) {
  for cell in cells { rows.write_cell(cell) }
}

fn move_cells(listing: Listing, comparison: Comparison) -> [Text; 2] {
  match comparison.move() {
    some(move) => [listing.price_text(move.amount), bps_text(move.bps_hundredths)]
    none => ["", ""]
  }
}
