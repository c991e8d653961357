// Writes a day's results as CSV.
import csv
import ./auction { Outcome }
import ./comparison { Comparison, bps_text }
import ./listing { Listing }
import ./summary { Summary }

pub type Layout =
  | today      // Each symbol's outcome by today's rules.
  | both_ways  // That, its outcome by the changed ones, and how its price moves.
  | summary    // One row, which adds up those of `both_ways`.

pub type Report { layout: Layout, rows: csv.Writer, summary: Summary }

const outcome_columns: List<Text> = ["status", "price", "volume", "imbalance", "rule"]

pub fn Report.new(layout: Layout) -> Report {
  var rows = csv.Writer.for_programs(',', line_ending: :lf)
  match layout {
    :today => rows.write_row(["symbol"] + outcome_columns)
    :both_ways => {
      new_columns = outcome_columns.map(name => "new_{name}")
      rows.write_row(["symbol"] + outcome_columns + new_columns + ["move", "move_bps"])
    }
    :summary => {}
  }

  Report { layout, rows, summary: Summary.new() }
}

pub fn Report.add(edit self, listing: Listing, comparison: Comparison) {
  match @layout {
    :today => write_today_row(edit @rows, listing, comparison.today)
    :both_ways => write_both_ways_row(edit @rows, listing, comparison)
    :summary => @summary.add(comparison)
  }
}

pub fn Report.finish(take self) -> Text {
  var rows = take @rows
  if @layout is :summary {
    columns = @summary.columns()
    rows.write_row(columns.map(((name, _)) => name))
    rows.write_row(columns.map(((_, cell)) => cell))
  }

  rows.take_text()
}

fn write_today_row(edit rows: csv.Writer, listing: Listing, outcome: Outcome) {
  claim csv.Writer.write_cell.calls.size == 6
  claim before csv.Writer.write_cell(_, cell) {
    csv.Writer.write_cell called or cell == listing.terms.symbol
  }

  rows.write_cell(listing.terms.symbol)
  for cell in outcome_cells(listing, outcome) { rows.write_cell(cell) }
  rows.end_row()
}

fn write_both_ways_row(edit rows: csv.Writer, listing: Listing, comparison: Comparison) {
  claim csv.Writer.write_cell.calls.size == 13
  claim before csv.Writer.write_cell(_, cell) {
    csv.Writer.write_cell called or cell == listing.terms.symbol
  }

  rows.write_cell(listing.terms.symbol)
  for cell in outcome_cells(listing, comparison.today) { rows.write_cell(cell) }
  for cell in outcome_cells(listing, comparison.changed) { rows.write_cell(cell) }
  for cell in move_cells(listing, comparison) { rows.write_cell(cell) }
  rows.end_row()
}

fn outcome_cells(listing: Listing, outcome: Outcome) -> [Text; 5] {
  match outcome {
    :opened(opening) => [
      "opened",
      listing.price_text(opening.price),
      "{opening.volume}",
      "{opening.imbalance}",
      opening.rule.name,
    ]
    :no_cross => ["unopened", "", "0", "", "no_cross"]
    :outside_collar => ["unopened", "", "0", "", "collar"]
    :tied => ["undecided", "", "", "", "no_reference"]
  }
}

fn move_cells(listing: Listing, comparison: Comparison) -> [Text; 2] {
  match comparison.move() {
    some(move) => [listing.price_text(move.amount), bps_text(move.bps_hundredths)]
    none => ["", ""]
  }
}
