// Tests how the whole command takes its options and files, and what it refuses.
import server/scenarios { CommandResult }
import ./main {
  Files, day_of, fell_back, fit, plain_results, refusal, sample_day, sample_results,
  summary_results, what_if_results,
}

// A is tied from 9.90 to 10.10, and its reference is 10.03.
const a_symbol = "A,0.01,9,11,10"
const a_fit = fit("A", intercept: 0.03)
const a_orders = "A,buy,10.10,100\nA,sell,9.90,100"

// These need quotes, or are easily trimmed, folded or taken for a spreadsheet's formula.
const symbol_pieces: [Str; 12] = ["A", "b", ",", "\"", " ", "\t", "\n", "=", "-", "'", "é", "0"]
type PieceIndex = Int where 0 <= it < 12
type Pieces = List<PieceIndex> where 1 <= it.size <= 6

// The command line

test "a second --model or --symbols is refused, even with the same file" with scenarios {
  files = Files { ..sample_day, others: [("empty", "\{}")] }
  two_models = refusal("--model was given twice (see --help)")
  expect files.run("--model empty --fallback close") == two_models
  expect files.run_exactly("--symbols symbols --model model orders --model=model") == two_models
  expect files.run("--symbols symbols") == refusal("--symbols was given twice (see --help)")
}

test "order files, --what-if and --fallback add up, and --summary may be repeated" with scenarios {
  files = day_of(a_symbol, [a_fit], "A,buy,10.10,100").with_order_file("sells", "A,sell,9.90,100")
  options = "--what-if collar=10 --fallback close --what-if reference=close --fallback close"
  expect files.run(options, orders: "orders sells") == CommandResult {
    stdout: what_if_results(
      "A,opened,10.03,100,0,reference,opened,10.00,100,0,reference,-0.03,-29.91"
    ),
  }

  expect files.run("{options} --summary --summary", orders: "orders sells")
    == CommandResult { stdout: summary_results("1,0,1,0,0,0,0,0,0,29.91,29.91") }
}

// The files

test "bad input stops the replay before any result" with scenarios {
  expect sample_day.with_order_file("bad", "ACME,buy,10.005,1").run(orders: "orders bad")
    == refusal("bad: line 2: the price isn't a whole tick")
  expect sample_day.run_exactly("--symbols symbols --model nowhere orders")
    == refusal("nowhere: no such file or folder")
  expect sample_day.run(orders: "").exit_code == 2
}

test "a limit that's off the tick is refused, even in a later file" with scenarios {
  files = day_of("A,0.05,9,11,10", [], a_orders).with_order_file("later", "A,sell,10.02,100")
  expect files.run(orders: "orders later") == refusal("later: line 2: the price isn't a whole tick")
}

test "a missing order file is found before a bad order in an earlier one" with scenarios {
  expect day_of("A,0.05,9,11,10", [], "UNLISTED,buy,10,100").run(orders: "orders absent")
    == refusal("absent: no such file or folder")
}

test "a bad model is found before a bad symbol" with scenarios {
  expect day_of("A,0.05,10.01,10.04,10", [fit("A"), fit("A")], a_orders).run()
    == refusal("model: ValueError: A appears twice")
}

test "a model with an unknown coefficient is refused" with scenarios {
  model = `{"A": {"intercept": 0, "close": 1.1, "pressure": 0, "volatility": 0.5}}`
  expect Files { ..day_of(a_symbol, [], a_orders), model }.run() == refusal(
    "model: ValueError: A must have exactly these coefficients: intercept, close, pressure"
  )
}

test "files may come as a spreadsheet writes them" with scenarios {
  files = Files {
    ..day_of("", [a_fit], ""),
    symbols: "\u{feff}previous_close,name,symbol,collar_high,collar_low,tick\r\n 10 ,\"Acme, Inc.\",A,11,9,0.01\r\n",
    orders: "id,quantity,price,side,symbol\r\n1,1e+05,1.01e+01,buy,A\r\n\r\n2,250.0,9.9,sell,A",
  }

  expect files.run()
    == CommandResult { stdout: plain_results("A,opened,10.03,250,99750,reference") }
}

test "the orders of several files meet in one book" with scenarios {
  files = sample_day.with_order_file("late", "ELMS,sell,49.90,150")
  expect files.run(orders: "orders late") == CommandResult {
    stdout: sample_results.replace(
      "ELMS,unopened,,0,,no_cross",
      "ELMS,opened,49.90,100,-50,volume",
    ),
  }
}

test "an order file that's named twice is refused, but a copy of it counts" with scenarios {
  sells = "A,sell,10.00,100\nA,sell,10.05,100"
  files = day_of(a_symbol, [fit("A")], "A,buy,10.05,300\nA,sell,10.00,100")
    .with_order_file("b.csv", sells)
    .with_order_file("c.csv", sells)

  expect files.run(orders: "orders b.csv")
    == CommandResult { stdout: plain_results("A,opened,10.05,300,0,volume") }
  expect files.run(orders: "orders b.csv c.csv")
    == CommandResult { stdout: plain_results("A,opened,10.00,300,0,reference") }
  expect files.run(orders: "orders b.csv b.csv") == refusal("b.csv: the order file is named twice")
  expect files.run(orders: "b.csv orders ./b.csv")
    == refusal("./b.csv: the order file is named twice")
}

// Symbols' names

test "a symbol with a comma is priced, and written as it was listed" with scenarios {
  order_rows = "\"BRK,B\",buy,10.05,100\n\"BRK,B\",sell,9.95,100"
  expect day_of("\"BRK,B\",0.01,9,11,10", [fit("BRK,B", intercept: 0.01)], order_rows).run()
    == CommandResult { stdout: plain_results("\"BRK,B\",opened,10.01,100,0,reference") }
}

test "any symbol is written as it was listed" (pieces: Pieces) with scenarios {
  symbol = pieces.map(index => symbol_pieces[index]).join("")
  quoted = "\"{symbol.replace("\"", "\"\"")}\""
  needs_quotes = symbol.has(',') or symbol.has('"') or symbol.has('\n')
  cell = if needs_quotes { quoted } else { symbol }
  expect day_of("{quoted},1,9,11,10", [], "{quoted},buy,10,1\n{quoted},sell,10,1").run()
    == CommandResult { stdout: plain_results("{cell},opened,10,1,0,volume") }
}

// Numbers

test "the symbols file's numbers may have exponents" with scenarios {
  expect day_of("A,0.01,9,1e+05,10", [a_fit], a_orders).run()
    == CommandResult { stdout: plain_results("A,opened,10.03,100,0,reference") }

  symbol_rows = "BIG,1e+01,9e+04,1.1E5,1e+05\nLOW,5.000000e-02,0e+00,1.100000e+01,1e1"
  fits = [fit("BIG", intercept: 35.0), fit("LOW", intercept: 1.5)]
  order_rows = "BIG,buy,100100,7\nBIG,sell,99900,7\nLOW,buy,12,100\nLOW,sell,10.50,100"
  expect day_of(symbol_rows, fits, order_rows).run() == CommandResult {
    stdout: plain_results("BIG,opened,100030,7,0,reference\nLOW,opened,11.00,100,0,collar"),
  }
}

test "a close with an exponent settles a tie, and centers a collar" with scenarios {
  symbol_rows = "NEW,1e-02,9e0,1.1e1,1.0025e+01\nUP,1e-02,1.8e1,2.2e1,2e1"
  fits = [fit("UP", intercept: 0.5)]
  order_rows = "NEW,buy,10.10,100\nNEW,sell,9.90,100\nUP,buy,21,50\nUP,sell,19,50"
  expected = """
    NEW,opened,10.02,100,0,close,opened,10.02,100,0,close,0.00,0.00
    UP,opened,20.50,50,0,reference,opened,20.20,50,0,collar,-0.30,-146.34
    """
  expect day_of(symbol_rows, fits, order_rows).run("--fallback close --what-if collar=1")
    == CommandResult { stdout: what_if_results(expected), stderr: fell_back(["NEW"]) }
}

test "a number that's out of range or too fine is refused for that reason" with scenarios {
  expect day_of("A,0.01,9,1e+11,10", [a_fit], a_orders).run()
    == refusal("symbols: line 2: collar_high: must be more than 0 and at most 10000000000")
  expect day_of("A,0.01,9,11,1.00000005e+01", [a_fit], a_orders).run()
    == refusal("symbols: line 2: previous_close: must be a number with at most 6 decimal places")
}
