// uncross --symbols FILE --model FILE [--fallback close] [--what-if CHANGES [--summary]] ORDERS...
//
// Replays a day's opening auctions, and prints each symbol's result as CSV.
import cli
import io
import system
import tasks
import ./changes { Changes }
import ./day { Day }
import ./fair_value { FairValue }
import ./fallback { Fallback }
import ./model_file { ModelFile }
import ./references { References }
import ./replay { Results, replay }
import ./report { Layout }
import ./tie_breaker { TieBreaker }

// Replays a day's opening auctions, and prints each symbol's opening price.
data Options {
  symbols: cli.File,  // CSV with symbol, tick, collar_low, collar_high and previous_close
  model: cli.File,    // JSON with each symbol's fitted coefficients
  // settle a tie by the previous close if the model has no price for it
  fallback: List<Text>,
  // also uncross with collar=P, search=collar, tie=pressure or reference=close, separated by commas
  what_if: List<Text>,
  summary: Bool,       // with --what-if, print the day's totals in place of its rows
  orders: OrderFiles,  // CSV with symbol, side, price and quantity
} where not summary or what_if.size > 0, "--summary needs --what-if"

type OrderFiles = List<cli.File> where it.size > 0

Options is cli.Cli {
  fallback as "--fallback close", what_if as "--what-if CHANGES", orders as "ORDERS"
}

fn Options.layout(self) -> Layout {
  if @what_if.is_empty() { :today } else if @summary { :summary } else { :both_ways }
}

const some_undecided: u8 = 1
const bad_input: u8 = 2
const output_lost: u8 = 3

fn run(options: Options) -> Results {
  // Only a regular file is taken as the model.
  claim before FairValue.load {
    any io.stat(path) returned some(stat) { path == options.model.path() and stat.kind is :file }
  }

  // A day is never priced by two models: the file is read once, and every load gets those bytes.
  claim ModelFile.read.calls.size <= 1
  claim before FairValue.load(contents) {
    any ModelFile.read(path) returned file {
      path == options.model.path() and file.contents == contents
    }
  }

  // A second --what-if adds to the first, so that no change is dropped unnoticed.
  changes = if options.what_if.is_empty() {
    Changes {}
  } else {
    Changes.read(options.what_if.join(","))
  }

  fallback = Fallback.read(options.fallback)
  references = References.start(ModelFile.read(options.model.path()))
  day = Day.read(options.symbols.path(), options.orders.map(file => file.path()))
  var tie_breaker = TieBreaker { references, fallback }
  replay(day, changes, options.layout(), edit tie_breaker)
}

// Returning would wait for Python to end, and exit with 101 if it had frozen since its last call.
// It has nothing to save.
fn main() -> u8 { tasks.quit(run_and_print()) }

fn run_and_print() -> u8 {
  options = cli.read<Options>("uncross", reject_repeats: true) catch e { return cli.report(e) }
  results = run(options) catch e {
    return io.report(bad_input, "uncross: {system.unquoted_line(e.message)}")
  }

  io.write_stdout(results.csv) catch e {
    return io.report(output_lost, "uncross: the output is incomplete: {e}")
  }

  if results.undecided > 0 { some_undecided } else { 0 }
}
