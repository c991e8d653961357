// Adds up a day's comparisons, for --summary.
import ./auction { Outcome }
import ./comparison { Comparison, bps_text }

pub type Summary {
  symbols: Int = 0,
  up: Int = 0,
  down: Int = 0,
  same: Int = 0,
  gained: Int = 0,
  lost: Int = 0,
  unopened: Int = 0,
  undecided: Int = 0,
  volume_change: i128 = 0,
  // These two are of the moves' sizes, in hundredths of a basis point.
  total_move: i128 = 0,
  largest_move: i128 = 0,
}
  claim @symbols == @up + @down + @same + @gained + @lost + @unopened + @undecided

pub fn Summary.new() -> Summary { Summary {} }

pub fn Summary.add(edit self, comparison: Comparison) {
  spec was = old self
  spec today = comparison.today
  spec changed = comparison.changed

  // The symbol counts once, under its own heading.
  claim @symbols == was.symbols + 1
  claim @undecided == was.undecided + one_if(today is :tied or changed is :tied)
  claim @gained == was.gained + one_if(is_unopened(today) and changed is :opened(_))
  claim @lost == was.lost + one_if(today is :opened(_) and is_unopened(changed))
  claim @unopened == was.unopened + one_if(is_unopened(today) and is_unopened(changed))
  claim @up == was.up + one_if(is_rise(today, changed))
  claim @down == was.down + one_if(is_rise(changed, today))

  @symbols += 1
  if comparison.is_undecided() {
    @undecided += 1
    return
  }

  @volume_change += i128(volume(comparison.changed)) - volume(comparison.today)
  if comparison.move() is some(move) {
    if move.amount > 0 { @up += 1 } else if move.amount < 0 { @down += 1 } else { @same += 1 }
    @total_move += move.bps_hundredths.abs()
    @largest_move = max(@largest_move, move.bps_hundredths.abs())
  } else if comparison.changed is :opened(_) {
    @gained += 1
  } else if comparison.today is :opened(_) {
    @lost += 1
  } else {
    @unopened += 1
  }
}

fn volume(outcome: Outcome) -> Int {
  if outcome is :opened(opening) { opening.volume } else { 0 }
}

// Returns none if no symbol opens both ways.
fn Summary.mean_move(self) -> i128? { @total_move.div_round(@up + @down + @same, :half_up) }

// Each column's name and its cell.
pub fn Summary.columns(self) -> List<(Text, Text)> {
  (mean_bps, max_bps): (Text, Text) = match @mean_move() {
    some(mean) => (bps_text(mean), bps_text(@largest_move))
    none => ("", "")
  }

  [
    ("symbols", "{@symbols}"),
    ("up", "{@up}"),
    ("down", "{@down}"),
    ("same", "{@same}"),
    ("gained", "{@gained}"),
    ("lost", "{@lost}"),
    ("unopened", "{@unopened}"),
    ("undecided", "{@undecided}"),
    ("volume_change", "{@volume_change}"),
    ("mean_bps", mean_bps),
    ("max_bps", max_bps),
  ]
}

spec fn one_if(is_counted: Bool) -> Int {
  if is_counted { 1 } else { 0 }
}

spec fn is_unopened(outcome: Outcome) -> Bool { outcome is :no_cross | :outside_collar }

spec fn is_rise(from: Outcome, to: Outcome) -> Bool {
  from is :opened(first) and to is :opened(second) and second.price > first.price
}
