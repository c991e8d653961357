// Tests the whole command, as do command_*.tests, which share the helpers here. These tests run the
// real main and the real Python, with the files on a simulated machine.
import server/scenarios { CommandResult, run_command, start_command, write_file }

const symbols_header = "symbol,tick,collar_low,collar_high,previous_close\n"
const orders_header = "symbol,side,price,quantity\n"

const results_header = "symbol,status,price,volume,imbalance,rule\n"

const what_if_header = "symbol,status,price,volume,imbalance,rule,new_status,new_price,new_volume,new_imbalance,new_rule,move,move_bps\n"

const summary_header =
  "symbols,up,down,same,gained,lost,unopened,undecided,volume_change,mean_bps,max_bps\n"

// The whole contents of the files that are named symbols, model and orders, and of any others.
pub data Files { symbols: Text, model: Text, orders: Text, others: List<(Text, Text)> = [] }

// This is README.md's example.
pub const sample_day = Files {
  symbols: sample_symbols.utf8_lossy(),
  model: sample_model.utf8_lossy(),
  orders: sample_orders.utf8_lossy(),
}

pub const sample_results = """
  symbol,status,price,volume,imbalance,rule
  ACME,opened,10.02,200,100,volume
  BOLT,opened,20.02,500,0,imbalance
  CORK,opened,30.03,400,0,reference
  DYNE,opened,42.00,200,700,collar
  ELMS,unopened,,0,,no_cross
  FERN,unopened,,0,,collar

  """

const sample_symbols: [u8] = embed "../testdata/day/symbols.csv"
const sample_model: [u8] = embed "../testdata/day/model.json"
const sample_orders: [u8] = embed "../testdata/day/orders.csv"

// The rows have no header, and each of `fits` comes from `fit`.
pub fn day_of(symbol_rows: Str, fits: [Text], order_rows: Str) -> Files {
  Files {
    symbols: csv_of(symbols_header, symbol_rows),
    model: "\{{fits.join(", ")}}",
    orders: csv_of(orders_header, order_rows),
  }
}

// The reference is intercept + close * previous_close + pressure * (buys - sells) / (buys + sells).
// So with the defaults, it's the previous close.
pub fn fit(symbol: Str, intercept: F64 = 0.0, close: F64 = 1.0, pressure: F64 = 0.0) -> Text {
  "\"{symbol}\": \{\"intercept\": {intercept}, \"close\": {close}, \"pressure\": {pressure}}"
}

pub fn Files.with_order_file(self, name: Str, order_rows: Str) -> Files {
  var files = copy self
  files.others.push((name, csv_of(orders_header, order_rows)))
  files
}

pub fn Files.run(self, options: Str = "", orders: Str = "orders") -> CommandResult {
  @run_exactly("--symbols symbols --model model {options} {orders}")
}

pub fn Files.run_exactly(self, arguments: Str) -> CommandResult {
  var outcome = CommandResult {}
  @in_scene(() => { outcome = run_command(arguments) })
  outcome
}

fn Files.in_scene(self, scene: fn()) {
  scenarios.run(main, autostart: false, () => {
    write_file("symbols", @symbols)
    write_file("model", @model)
    write_file("orders", @orders)
    for (name, contents) in @others { write_file(name, contents) }
    scene()
  })
}

pub fn plain_results(rows: Str) -> Text { csv_of(results_header, rows) }
pub fn what_if_results(rows: Str) -> Text { csv_of(what_if_header, rows) }
pub fn summary_results(row: Str) -> Text { csv_of(summary_header, row) }

fn csv_of(header: Str, rows: Str) -> Text {
  if rows.is_empty() { header } else { "{header}{rows}\n" }
}

const no_fit = "LookupError: the model file has no coefficients for this symbol"
pub const no_price = "the model's price isn't finite and positive"

pub fn undecided(symbol: Str, reason: Str = no_fit) -> Text {
  "uncross: {symbol} is undecided: {reason}\n"
}

pub fn fell_back(symbols: [Str], reason: Str = no_fit) -> Text {
  symbols.map(symbol => "uncross: {symbol} falls back on its previous close: {reason}\n").join("")
}

pub fn refusal(message: Str) -> CommandResult {
  CommandResult { exit_code: 2, stderr: "uncross: {message}\n" }
}

// A plain replay

test "each rule decides a price" with scenarios {
  expect sample_day.run() == CommandResult { stdout: sample_results }
}

test "each tick has its own places, and a collar's bounds needn't be whole ticks" with scenarios {
  symbol_rows = """
    HALF,0.50,9.20,10.90,10
    FINE,0.0001,0.90005,1.1,1
    TENS,10,0,200,100
    BUYS,0.01,9,11,10
    NONE,0.01,9,11,10
    """
  order_rows = """
    HALF,buy,12,300
    HALF,sell,10,100
    HALF,sell,12,200
    FINE,sell,0.85,300
    FINE,buy,0.95,100
    FINE,buy,0.85,200
    TENS,buy,110,5
    TENS,buy,100,3
    TENS,sell,100,5
    BUYS,buy,market,100
    """
  expected = """
    HALF,opened,10.5,100,200,collar
    FINE,opened,0.9001,100,-200,collar
    TENS,opened,110,5,0,imbalance
    BUYS,unopened,,0,,no_cross
    NONE,unopened,,0,,no_cross
    """
  expect day_of(symbol_rows, [], order_rows).run()
    == CommandResult { stdout: plain_results(expected) }
}

// The references are 10 + 0.2 * 200 / 400 and 10.01 - 0.2 * 300 / 500.
test "orders that can't trade still press on the reference, from any file" with scenarios {
  symbol_rows = "LEAN,0.01,9,11,10\nSAG,0.01,9,11,10"
  fits = [fit("LEAN", pressure: 0.2), fit("SAG", intercept: 0.01, pressure: 0.2)]
  order_rows = "LEAN,buy,market,100\nLEAN,sell,9.50,100\nSAG,buy,10.50,100\nSAG,sell,market,100"
  files =
    day_of(symbol_rows, fits, order_rows).with_order_file("far", "LEAN,buy,5,200\nSAG,sell,20,300")
  expect files.run(orders: "orders far") == CommandResult {
    stdout: plain_results("LEAN,opened,10.10,100,0,reference\nSAG,opened,9.89,100,0,reference"),
  }
}

// 1.1 times 1.15 is 1.265, but the float nearest 1.1 is a little higher.
test "a reference that's exactly halfway goes to the lower tick" with scenarios {
  order_rows = "PENN,buy,1.30,100\nPENN,sell,1.20,100"
  expect day_of("PENN,0.01,1,2,1.15", [fit("PENN", close: 1.1)], order_rows).run()
    == CommandResult { stdout: plain_results("PENN,opened,1.26,100,0,reference") }
}

// One more share to buy than to sell takes the reference from 30.035 to 30.0350000012.
test "a reference that's just past halfway goes to the higher tick" with scenarios {
  fits = [fit("CORK", intercept: 0.035, pressure: 0.12)]
  order_rows = """
    CORK,buy,30.10,400
    CORK,sell,29.90,400
    CORK,buy,market,50000001
    CORK,sell,market,50000000
    """
  expect day_of("CORK,0.01,28.50,31.50,30.00", fits, order_rows).run()
    == CommandResult { stdout: plain_results("CORK,opened,30.04,50000400,1,reference") }
}

test "a tie without coefficients is undecided, and the rest of the day goes on" with scenarios {
  symbols = sample_day.symbols.replace("ACME,", "NEW,1,1,9,5\nSOLE,1,1,9,5\nACME,")
  order_rows = "NEW,buy,6,1\nNEW,sell,4,1\nSOLE,buy,5,1\nSOLE,sell,5,1"
  files = Files { ..sample_day, symbols }.with_order_file("new", order_rows)
  expect files.run(orders: "orders new") == CommandResult {
    exit_code: 1,
    stdout: sample_results.replace(
      "ACME,",
      "NEW,undecided,,,,no_reference\nSOLE,opened,5,1,0,volume\nACME,",
    ),
    stderr: undecided("NEW"),
  }
}

test "a negative reference gets one warning, and the rest of the day goes on" with scenarios {
  symbol_rows = "BBB,0.01,0.10,0.30,0.20\nAAA,0.01,9,11,10"
  fits = [fit("BBB", intercept: -0.25), fit("AAA", intercept: 0.02)]
  order_rows = "BBB,buy,0.22,100\nBBB,sell,0.18,100\nAAA,buy,10.05,200\nAAA,sell,9.95,200"
  expect day_of(symbol_rows, fits, order_rows).run() == CommandResult {
    exit_code: 1,
    stdout: plain_results("BBB,undecided,,,,no_reference\nAAA,opened,10.02,200,0,reference"),
    stderr: undecided("BBB", no_price),
  }
}

test "lost output is reported" with scenarios {
  sample_day.in_scene(() => {
    process = start_command("--symbols symbols --model model orders")
    process.close_output()
    expect process.wait_for_exit(1m) == 3
  })
}
