// One symbol's outcomes by today's rules and by changed ones, and how far its price moves.
import ./auction { Outcome }
import ./listing { Amount, Price }

pub data Comparison { today: Outcome, changed: Outcome }

// A move is measured in hundredths of a basis point. From the lowest price to the highest is 10^22
// of those, which is more than an Int or a Decimal holds.
pub data Move { amount: Amount, bps_hundredths: i128 }

pub fn Comparison.is_undecided(self) -> Bool { @today is :tied or @changed is :tied }

// Returns none unless the symbol opens both ways.
pub fn Comparison.move(self) -> Move? {
  claim if @today is :opened(today) and @changed is :opened(changed) {
    result == move_between(today.price, changed.price)
  } else {
    result is none
  }

  (:opened(today), :opened(changed)) = (@today, @changed) else return none
  move_between(today.price, changed.price)
}

fn move_between(from: Price, to: Price) -> Move {
  claim never panics
  claim result.amount.units == to.units - from.units
  claim is_rounded(result.bps_hundredths, (to.units - from.units) * 10_000 * 100, from.units)

  amount = to - from
  bps_hundredths = (i128(amount.units) * 1_000_000).div_round(from.units, :half_up) else never
  Move { amount, bps_hundredths }
}

pub fn bps_text(hundredths: i128) -> Text {
  sign = if hundredths < 0 { "-" } else { "" }
  size = hundredths.abs()
  "{sign}{size / 100}.{Int(size % 100).zero_pad(2)}"
}

// `rounded` is the whole number nearest the ratio, or the further from zero of two.
spec fn is_rounded(rounded: Int, numerator: Int, denominator: Int) -> Bool {
  twice_error = 2 * (rounded * denominator - numerator)
  if numerator >= 0 {
    -denominator < twice_error <= denominator
  } else {
    -denominator <= twice_error < denominator
  }
}
