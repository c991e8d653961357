// Tests the whole command, as do command_*.tests, which share the helpers here. These tests run the
// real main and the real Python, with the files on a simulated machine.
import server/scenarios { CommandResult, run_command, start_command, write_file }

const symbols_header = "symbol,tick,collar_low,collar_high,previous_close\n"
const orders_header = "symbol,side,price,quantity\n"

const results_header = "symbol,status,price,volume,imbalance,rule\n"

const what_if_header = "symbol,status,price,volume,imbalance,rule,new_status,new_price,new_volume,new_imbalance,new_rule,move,move_bps\n"

const summary_header =
  "symbols,up,down,same,gained,lost,unopened,undecided,volume_change,mean_bps,max_bps\n"

// The whole contents of the files that are named symbols, model and orders, and of any others.
pub data Files { symbols: Text, model: Text, orders: Text, others: List<(Text, Text)> = [] }

// This is README.md's example.
pub const sample_day = Files {
  symbols: sample_symbols.utf8_lossy(),
  model: sample_model.utf8_lossy(),
  orders: sample_orders.utf8_lossy(),
}

pub const sample_results = """
  symbol,status,price,volume,imbalance,rule
  ACME,opened,10.02,200,100,volume
  BOLT,opened,20.02,500,0,imbalance
  CORK,opened,30.03,400,0,reference
  DYNE,opened,42.00,200,700,collar
  ELMS,unopened,,0,,no_cross
  FERN,unopened,,0,,collar

  """

const sample_symbols: [u8] = embed "../testdata/day/symbols.csv"
const sample_model: [u8] = embed "../testdata/day/model.json"
const sample_orders: [u8] = embed "../testdata/day/orders.csv"

// The rows have no header, and each of `fits` comes from `fit`.
pub fn day_of(symbol_rows: Str, fits: [Text], order_rows: Str) -> Files {
  Files {
    symbols: csv_of(symbols_header, symbol_rows),
    model: "\{{fits.join(", ")}}",
    orders: csv_of(orders_header, order_rows),
  }
}

// The reference is intercept + close * previous_close + pressure * (buys - sells) / (buys + sells).
// So with the defaults, it's the previous close.
pub fn fit(symbol: Str, intercept: F64 = 0.0, close: F64 = 1.0, pressure: F64 = 0.0) -> Text {
  "\"{symbol}\": \{\"intercept\": {intercept}, \"close\": {close}, \"pressure\": {pressure}}"
}

pub fn Files.with_order_file(self, name: Str, order_rows: Str) -> Files {
  var files = copy self
  files.others.push((name, csv_of(orders_header, order_rows)))
  files
}

pub fn Files.run(self, options: Str = "", orders: Str = "orders") -> CommandResult {
  @run_exactly("--symbols symbols --model model {options} {orders}")
}

pub fn Files.run_exactly(self, arguments: Str) -> CommandResult {
  var outcome = CommandResult {}
  @in_scene(() => { outcome = run_command(arguments) })
  outcome
}

fn Files.in_scene(self, scene: fn()) {
  scenarios.run(main, autostart: false, () => {
    write_file("symbols", @symbols)
    write_file("model", @model)
    write_file("orders", @orders)
    for (name, contents) in @others { write_file(name, contents) }
    scene()
  })
}

pub fn plain_results(rows: Str) -> Text { csv_of(results_header, rows) }
pub fn what_if_results(rows: Str) -> Text { csv_of(what_if_header, rows) }
pub fn summary_results(row: Str) -> Text { csv_of(summary_header, row) }

fn csv_of(header: Str, rows: Str) -> Text {
  if rows.is_empty() { header } else { "{header}{rows}\n" }
}

pub const no_fit = "LookupError: the model file has no coefficients for this symbol"
pub const no_price = "the model's price isn't finite and positive"

pub fn undecided(symbol: Str, reason: Str = no_fit) -> Text {
  "uncross: {symbol} is undecided: {reason}\n"
}

pub fn fell_back(symbols: [Str], reason: Str = no_fit) -> Text {
  symbols.map(symbol => "uncross: {symbol} falls back on its previous close: {reason}\n").join("")
}

pub fn refusal(message: Str) -> CommandResult {
  CommandResult { exit_code: 2, stderr: "uncross: {message}\n" }
}

const models: [(Str, [u8])] = embed "../testdata/models/"

const inputs = "--symbols symbols --model testdata/day/model.json"

fn with_day(scene: fn()) {
  scenarios.run(
    main,
    autostart: false,
    files: [
      ("symbols", sample_symbols),
      ("orders", sample_orders),
      ("testdata/day/model.json", sample_model),
    ],
    scene,
  )
}

test "each rule decides a price" with scenarios {
  with_day(() => {
    expect run_command("{inputs} orders") == CommandResult { stdout: sample_results }
  })
}

test "the orders of several files meet in one book" with scenarios {
  with_day(() => {
    write_file("late", orders_header + "ELMS,sell,49.90,150\n")
    expect run_command("{inputs} orders late") == CommandResult {
      stdout: sample_results.replace(
        "ELMS,unopened,,0,,no_cross",
        "ELMS,opened,49.90,100,-50,volume",
      ),
    }
  })
}

// One more share to buy takes CORK's reference from 30.035 to 30.0350000012.
test "a reference that's just past halfway goes to the higher tick" with scenarios {
  with_day(() => {
    write_file("large", orders_header + "CORK,buy,market,50000001\nCORK,sell,market,50000000\n")
    expect run_command("{inputs} orders large") == CommandResult {
      stdout: sample_results.replace("CORK,opened,30.03,400,0,", "CORK,opened,30.04,50000400,1,"),
    }
  })
}

test "a tie without coefficients is undecided, and the rest of the day goes on" with scenarios {
  with_day(() => {
    write_file("symbols", sample_day.symbols.replace("ACME,", "NEW,1,1,9,5\nSOLE,1,1,9,5\nACME,"))
    write_file("new", orders_header + "NEW,buy,6,1\nNEW,sell,4,1\nSOLE,buy,5,1\nSOLE,sell,5,1\n")
    expect run_command("{inputs} orders new") == CommandResult {
      exit_code: 1,
      stdout: sample_results.replace(
        "ACME,",
        "NEW,undecided,,,,no_reference\nSOLE,opened,5,1,0,volume\nACME,",
      ),
      stderr: "uncross: NEW is undecided: LookupError: the model file has no coefficients for this symbol\n",
    }
  })
}

test "bad input stops the replay before any result" with scenarios {
  with_day(() => {
    write_file("bad", orders_header + "ACME,buy,10.005,1\n")
    expect run_command("{inputs} orders bad") == CommandResult {
      exit_code: 2,
      stderr: "uncross: bad: line 2: the price isn't a whole tick\n",
    }

    expect run_command("--symbols symbols --model nowhere orders")
      == CommandResult { exit_code: 2, stderr: "uncross: nowhere: no such file or folder\n" }
    expect run_command(inputs).exit_code == 2
  })
}

test "lost output is reported" with scenarios {
  with_day(() => {
    process = start_command("{inputs} orders")
    process.close_output()
    expect process.wait_for_exit(1m) == 3
  })
}

// Runs the command with these rows of the symbols file, and a model from testdata/models/.
fn run_with(symbol_rows: Str, model_name: Str, order_files: Str) -> CommandResult {
  for (name, contents) in models { write_file("testdata/models/{name}", contents) }
  write_file("symbols", symbols_header + symbol_rows)
  run_command("--symbols symbols --model testdata/models/{model_name} {order_files}")
}

test "an order file that's named twice is refused, but a copy of it counts" with scenarios {
  with_day(() => {
    aaa = "AAA,0.01,9,11,10\n"
    write_file("a.csv", orders_header + "AAA,buy,10.05,300\nAAA,sell,10.00,100\n")
    for name in ["b.csv", "c.csv"] {
      write_file(name, orders_header + "AAA,sell,10.00,100\nAAA,sell,10.05,100\n")
    }

    expect run_with(aaa, "at_close.json", "a.csv b.csv")
      == CommandResult { stdout: results_header + "AAA,opened,10.05,300,0,volume\n" }
    expect run_with(aaa, "at_close.json", "a.csv b.csv c.csv")
      == CommandResult { stdout: results_header + "AAA,opened,10.00,300,0,reference\n" }
    expect run_with(aaa, "at_close.json", "a.csv b.csv b.csv")
      == CommandResult { exit_code: 2, stderr: "uncross: b.csv: the order file is named twice\n" }
    expect run_with(aaa, "at_close.json", "b.csv a.csv ./b.csv")
      == CommandResult { exit_code: 2, stderr: "uncross: ./b.csv: the order file is named twice\n" }
  })
}

test "a negative reference gets one warning, and the rest of the day goes on" with scenarios {
  with_day(() => {
    write_file(
      "o.csv",
      orders_header + "BBB,buy,0.22,100\nBBB,sell,0.18,100\nAAA,buy,10.05,200\nAAA,sell,9.95,200\n",
    )

    expect run_with("BBB,0.01,0.10,0.30,0.20\nAAA,0.01,9,11,10\n", "negative.json", "o.csv")
      == CommandResult {
        exit_code: 1,
        stdout: results_header
          + "BBB,undecided,,,,no_reference\nAAA,opened,10.02,200,0,reference\n",
        stderr: "uncross: BBB is undecided: the model's price isn't finite and positive\n",
      }
  })
}

const penn = "PENN,0.01,1,2,1.15\n"
const penn_orders = "PENN,buy,1.30,100\nPENN,sell,1.20,100\n"

// 1.1 times 1.15 is 1.265, but the float nearest 1.1 is a little higher.
test "a reference that's exactly halfway goes to the lower tick" with scenarios {
  with_day(() => {
    write_file("o.csv", orders_header + penn_orders)
    expect run_with(penn, "scaled.json", "o.csv")
      == CommandResult { stdout: results_header + "PENN,opened,1.26,100,0,reference\n" }
  })
}

test "a model with an unknown coefficient is refused" with scenarios {
  with_day(() => {
    write_file("o.csv", orders_header + penn_orders)
    expect run_with(penn, "unknown.json", "o.csv") == CommandResult {
      exit_code: 2,
      stderr: "uncross: testdata/models/unknown.json: ValueError: PENN must have exactly these coefficients: intercept, close, pressure\n",
    }
  })
}

test "a symbol with a comma is priced, and written as it was listed" with scenarios {
  with_day(() => {
    write_file("o.csv", orders_header + "\"BRK,B\",buy,10.05,100\n\"BRK,B\",sell,9.95,100\n")
    expect run_with("\"BRK,B\",0.01,9,11,10\n", "comma.json", "o.csv")
      == CommandResult { stdout: results_header + "\"BRK,B\",opened,10.01,100,0,reference\n" }
  })
}

// These need quotes, or are easily trimmed, folded or taken for a spreadsheet's formula.
const symbol_pieces: [Str; 12] = ["A", "b", ",", "\"", " ", "\t", "\n", "=", "-", "'", "é", "0"]
type PieceIndex = Int where 0 <= it < 12
type Pieces = List<PieceIndex> where 1 <= it.size <= 6

test "any symbol is written as it was listed" (pieces: Pieces) with scenarios {
  symbol = pieces.map(index => symbol_pieces[index]).join("")
  quoted = "\"{symbol.replace("\"", "\"\"")}\""
  with_day(() => {
    write_file("o.csv", orders_header + "{quoted},buy,10,1\n{quoted},sell,10,1\n")
    outcome = run_with("{quoted},1,9,11,10\n", "at_close.json", "o.csv")
    needs_quotes = symbol.has(',') or symbol.has('"') or symbol.has('\n')
    cell = if needs_quotes { quoted } else { symbol }
    expect outcome == CommandResult { stdout: results_header + "{cell},opened,10,1,0,volume\n" }
  })
}

const new_listing = "NEWCO,0.01,9,11,10.03\nAAA,0.01,9,11,10\n"

const new_listing_orders =
  "NEWCO,buy,10.05,200\nNEWCO,sell,9.95,200\nAAA,buy,10.05,200\nAAA,sell,9.95,200\n"

fn given_twice(option: Str) -> CommandResult {
  CommandResult { exit_code: 2, stderr: "uncross: {option} was given twice (see --help)\n" }
}

test "a second --model or --symbols is refused, even with the same file" with scenarios {
  with_day(() => {
    write_file("o.csv", orders_header + new_listing_orders)
    second_model = "--model testdata/models/empty.json --fallback close o.csv"
    expect run_with(new_listing, "above_close.json", second_model) == given_twice("--model")
    expect run_with(new_listing, "above_close.json", "--symbols symbols o.csv")
      == given_twice("--symbols")
    expect run_command("{inputs} orders --model=testdata/day/model.json") == given_twice("--model")
  })
}

const a_listing = "A,0.01,9,11,10\n"

test "order files, --what-if and --fallback add up, and --summary may be repeated" with scenarios {
  with_day(() => {
    write_file("buys.csv", orders_header + "A,buy,10.10,100\n")
    write_file("sells.csv", orders_header + "A,sell,9.90,100\n")
    options = "--what-if collar=10 --fallback close --what-if reference=close --fallback close"
    expect run_with(a_listing, "intercepts.json", "{options} buys.csv sells.csv") == CommandResult {
      stdout: what_if_header
        + "A,opened,10.03,100,0,reference,opened,10.00,100,0,reference,-0.03,-29.91\n",
    }

    expect run_with(
      a_listing,
      "intercepts.json",
      "{options} --summary --summary buys.csv sells.csv",
    ) == CommandResult { stdout: summary_header + "1,0,1,0,0,0,0,0,0,29.91,29.91\n" }
  })
}

const a_orders = "A,buy,10.10,100\nA,sell,9.90,100\n"

test "the symbols file's numbers may have exponents" with scenarios {
  with_day(() => {
    write_file("o.csv", orders_header + a_orders)
    expect run_with("A,0.01,9,1e+05,10\n", "intercepts.json", "o.csv")
      == CommandResult { stdout: results_header + "A,opened,10.03,100,0,reference\n" }

    order_rows = "BIG,buy,100100,7\nBIG,sell,99900,7\nLOW,buy,12,100\nLOW,sell,10.50,100\n"
    write_file("o.csv", orders_header + order_rows)
    symbol_rows = "BIG,1e+01,9e+04,1.1E5,1e+05\nLOW,5.000000e-02,0e+00,1.100000e+01,1e1\n"
    expect run_with(symbol_rows, "intercepts.json", "o.csv") == CommandResult {
      stdout: results_header + "BIG,opened,100030,7,0,reference\nLOW,opened,11.00,100,0,collar\n",
    }
  })
}

test "a close with an exponent settles a tie, and centers a collar" with scenarios {
  with_day(() => {
    expected = """
      NEW,opened,10.02,100,0,close,opened,10.02,100,0,close,0.00,0.00
      UP,opened,20.50,50,0,reference,opened,20.20,50,0,collar,-0.30,-146.34

      """
    order_rows = "NEW,buy,10.10,100\nNEW,sell,9.90,100\nUP,buy,21,50\nUP,sell,19,50\n"
    write_file("o.csv", orders_header + order_rows)
    symbol_rows = "NEW,1e-02,9e0,1.1e1,1.0025e+01\nUP,1e-02,1.8e1,2.2e1,2e1\n"
    expect run_with(symbol_rows, "intercepts.json", "--fallback close --what-if collar=1 o.csv")
      == CommandResult { stdout: what_if_header + expected, stderr: fell_back(["NEW"]) }
  })
}

test "a number that's out of range or too fine is refused for that reason" with scenarios {
  with_day(() => {
    write_file("o.csv", orders_header + a_orders)
    expect run_with("A,0.01,9,1e+11,10\n", "intercepts.json", "o.csv") == CommandResult {
      exit_code: 2,
      stderr: "uncross: symbols: line 2: collar_high: must be more than 0 and at most 10000000000\n",
    }

    expect run_with("A,0.01,9,11,1.00000005e+01\n", "intercepts.json", "o.csv") == CommandResult {
      exit_code: 2,
      stderr: "uncross: symbols: line 2: previous_close: must be a number with at most 6 decimal places\n",
    }
  })
}
