// Tests --fallback close through the whole command.
import server/scenarios { CommandResult }
import ./main {
  Files, day_of, fell_back, fit, no_price, plain_results, refusal, sample_day, sample_results,
  summary_results, what_if_results,
}

// Both symbols are tied from 9.95 to 10.05, and only AAA has coefficients.
const new_listing = day_of(
  "NEWCO,0.01,9,11,10.03\nAAA,0.01,9,11,10",
  [fit("AAA", intercept: 0.02)],
  "NEWCO,buy,10.05,200\nNEWCO,sell,9.95,200\nAAA,buy,10.05,200\nAAA,sell,9.95,200",
)

test "a new listing falls back on its close, and a fitted symbol doesn't" with scenarios {
  expect new_listing.run("--fallback close") == CommandResult {
    stdout: plain_results("NEWCO,opened,10.03,200,0,close\nAAA,opened,10.02,200,0,reference"),
    stderr: fell_back(["NEWCO"]),
  }
}

test "a formula that's negative, zero or infinite falls back on the close" with scenarios {
  symbol_rows = """
    PENN,0.01,0.10,0.30,0.205
    ZERO,0.01,0.10,0.30,0.205001
    HUGE,0.05,9,11,10.12
    """
  fits = [fit("PENN", intercept: -0.25), fit("ZERO", close: 0.0), fit("HUGE", close: 1e308)]
  order_rows = """
    PENN,buy,0.22,100
    PENN,sell,0.18,100
    ZERO,buy,0.22,100
    ZERO,sell,0.18,100
    HUGE,buy,10.50,300
    HUGE,sell,9.50,100
    """
  expected = """
    PENN,opened,0.20,100,0,close
    ZERO,opened,0.21,100,0,close
    HUGE,opened,10.10,100,200,close
    """
  expect day_of(symbol_rows, fits, order_rows).run("--fallback close") == CommandResult {
    stdout: plain_results(expected),
    stderr: fell_back(["PENN", "ZERO", "HUGE"], no_price),
  }
}

test "the close only settles ties, keeps all its digits and is clamped" with scenarios {
  symbol_rows = """
    GAP,0.01,9,11,10
    EDGE,0.01,9,11,11.30
    SOLE,0.01,9,11,10
    QUIET,0.01,9,11,10
    DEAR,0.000001,9999999999.999990,10000000000,9999999999.999997
    """
  order_rows = """
    GAP,buy,10.40,100
    GAP,sell,10.20,100
    EDGE,buy,11.50,100
    EDGE,sell,10.80,100
    SOLE,buy,10.07,100
    SOLE,sell,10.07,100
    QUIET,buy,9.90,100
    QUIET,sell,10.10,100
    DEAR,buy,9999999999.999999,5
    DEAR,sell,9999999999.999991,5
    """
  expected = """
    GAP,opened,10.20,100,0,close
    EDGE,opened,11.00,100,0,collar
    SOLE,opened,10.07,100,0,volume
    QUIET,unopened,,0,,no_cross
    DEAR,opened,9999999999.999997,5,0,close
    """
  expect day_of(symbol_rows, [], order_rows).run("--fallback close")
    == CommandResult { stdout: plain_results(expected), stderr: fell_back(["GAP", "EDGE", "DEAR"]) }
}

test "any other fallback is quoted before any file is read" with scenarios {
  value = each("midpoint", "", "off", "Close", "close,close")
  expected = refusal("--fallback: \"{value}\" isn't close")
  expect sample_day.run_exactly("--symbols symbols --model nowhere --fallback={value} nowhere")
    == expected
  expect sample_day.run("--fallback={value} --fallback close") == expected
}

test "--fallback close may be repeated" with scenarios {
  expect sample_day.run("--fallback close --fallback close")
    == CommandResult { stdout: sample_results }
}

test "a fallback still needs a well-formed model" with scenarios {
  incomplete = Files { ..new_listing, model: `{"ACME": {"intercept": 0, "close": 1}}` }
  expect incomplete.run("--fallback close") == refusal(
    "model: ValueError: ACME must have exactly these coefficients: intercept, close, pressure"
  )

  expect new_listing.run_exactly("--symbols symbols --fallback close orders")
    == refusal("--model is needed (see --help)")
}

test "the changed side of reference=close doesn't fall back" with scenarios {
  expected = """
    NEWCO,opened,10.03,200,0,close,opened,10.03,200,0,reference,0.00,0.00
    AAA,opened,10.02,200,0,reference,opened,10.00,200,0,reference,-0.02,-19.96
    """
  expect new_listing.run("--fallback close --what-if reference=close")
    == CommandResult { stdout: what_if_results(expected), stderr: fell_back(["NEWCO"]) }
}

test "each side that needs the model falls back, with one warning, and counts as opened"
    with scenarios {
  symbol_rows = """
    PUSH,0.01,9,11,10
    EVEN,0.01,9,11,10
    WIDE,0.01,9.50,10.50,10
    """
  order_rows = """
    PUSH,buy,10.10,300
    PUSH,sell,9.90,100
    EVEN,buy,10.10,100
    EVEN,sell,9.90,100
    WIDE,buy,10.80,100
    WIDE,sell,10.60,100
    """
  expected = """
    PUSH,opened,10.00,100,200,close,opened,10.10,100,200,pressure,0.10,100.00
    EVEN,opened,10.00,100,0,close,opened,10.00,100,0,close,0.00,0.00
    WIDE,unopened,,0,,collar,opened,10.60,100,0,close,,
    """
  files = day_of(symbol_rows, [], order_rows)
  options = "--fallback close --what-if collar=10,tie=pressure"
  stderr = fell_back(["PUSH", "EVEN", "WIDE"])
  expect files.run(options) == CommandResult { stdout: what_if_results(expected), stderr }
  expect files.run("{options} --summary")
    == CommandResult { stdout: summary_results("3,1,0,1,1,0,0,0,100,50.00,100.00"), stderr }
}
