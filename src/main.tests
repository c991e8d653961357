// These tests run the real main and the real Python, with the other files on a simulated machine.
import server/scenarios { CommandResult, run_command, start_command, write_file }

const symbols: [u8] = embed "../testdata/day/symbols.csv"
const orders: [u8] = embed "../testdata/day/orders.csv"
const model: [u8] = embed "../testdata/day/model.json"
const models: [(Str, [u8])] = embed "../testdata/models/"

const inputs = "--symbols symbols --model testdata/day/model.json"
const symbols_header = "symbol,tick,collar_low,collar_high,previous_close\n"
const orders_header = "symbol,side,price,quantity\n"
const results_header = "symbol,status,price,volume,imbalance,rule\n"

const results = """
  symbol,status,price,volume,imbalance,rule
  ACME,opened,10.02,200,100,volume
  BOLT,opened,20.02,500,0,imbalance
  CORK,opened,30.03,400,0,reference
  DYNE,opened,42.00,200,700,collar
  ELMS,unopened,,0,,no_cross
  FERN,unopened,,0,,collar

  """

fn with_day(scene: fn()) {
  scenarios.run(
    main,
    autostart: false,
    files: [("symbols", symbols), ("orders", orders), ("testdata/day/model.json", model)],
    scene,
  )
}

test "each rule decides a price" with scenarios {
  with_day(() => {
    expect run_command("{inputs} orders") == CommandResult { stdout: results }
  })
}

test "the orders of several files meet in one book" with scenarios {
  with_day(() => {
    write_file("late", orders_header + "ELMS,sell,49.90,150\n")
    expect run_command("{inputs} orders late") == CommandResult {
      stdout: results.replace("ELMS,unopened,,0,,no_cross", "ELMS,opened,49.90,100,-50,volume"),
    }
  })
}

// One more share to buy takes CORK's reference from 30.035 to 30.0350000012.
test "a reference that's just past halfway goes to the higher tick" with scenarios {
  with_day(() => {
    write_file("large", orders_header + "CORK,buy,market,50000001\nCORK,sell,market,50000000\n")
    expect run_command("{inputs} orders large") == CommandResult {
      stdout: results.replace("CORK,opened,30.03,400,0,", "CORK,opened,30.04,50000400,1,"),
    }
  })
}

test "a tie without coefficients is undecided, and the rest of the day goes on" with scenarios {
  with_day(() => {
    write_file("symbols", symbols.utf8_lossy().replace("ACME,", "NEW,1,1,9,5\nSOLE,1,1,9,5\nACME,"))
    write_file("new", orders_header + "NEW,buy,6,1\nNEW,sell,4,1\nSOLE,buy,5,1\nSOLE,sell,5,1\n")
    expect run_command("{inputs} orders new") == CommandResult {
      exit_code: 1,
      stdout: results.replace(
        "ACME,",
        "NEW,undecided,,,,no_reference\nSOLE,opened,5,1,0,volume\nACME,",
      ),
      stderr: "uncross: NEW is undecided: LookupError: the model file has no coefficients for this symbol\n",
    }
  })
}

test "bad input stops the replay before any result" with scenarios {
  with_day(() => {
    write_file("bad", orders_header + "ACME,buy,10.005,1\n")
    expect run_command("{inputs} orders bad") == CommandResult {
      exit_code: 2,
      stderr: "uncross: bad: line 2: the price isn't a whole tick\n",
    }

    expect run_command("--symbols symbols --model nowhere orders")
      == CommandResult { exit_code: 2, stderr: "uncross: nowhere: no such file or folder\n" }
    expect run_command(inputs).exit_code == 2
  })
}

test "lost output is reported" with scenarios {
  with_day(() => {
    process = start_command("{inputs} orders")
    process.close_output()
    expect process.wait_for_exit(1m) == 3
  })
}

// Runs the command with these rows of the symbols file, and a model from testdata/models/.
fn run_with(symbol_rows: Str, model_name: Str, order_files: Str) -> CommandResult {
  for (name, contents) in models { write_file("testdata/models/{name}", contents) }
  write_file("symbols", symbols_header + symbol_rows)
  run_command("--symbols symbols --model testdata/models/{model_name} {order_files}")
}

test "an order file that's named twice is refused, but a copy of it counts" with scenarios {
  with_day(() => {
    aaa = "AAA,0.01,9,11,10\n"
    write_file("a.csv", orders_header + "AAA,buy,10.05,300\nAAA,sell,10.00,100\n")
    for name in ["b.csv", "c.csv"] {
      write_file(name, orders_header + "AAA,sell,10.00,100\nAAA,sell,10.05,100\n")
    }

    expect run_with(aaa, "at_close.json", "a.csv b.csv")
      == CommandResult { stdout: results_header + "AAA,opened,10.05,300,0,volume\n" }
    expect run_with(aaa, "at_close.json", "a.csv b.csv c.csv")
      == CommandResult { stdout: results_header + "AAA,opened,10.00,300,0,reference\n" }
    expect run_with(aaa, "at_close.json", "a.csv b.csv b.csv")
      == CommandResult { exit_code: 2, stderr: "uncross: b.csv: the order file is named twice\n" }
    expect run_with(aaa, "at_close.json", "b.csv a.csv ./b.csv")
      == CommandResult { exit_code: 2, stderr: "uncross: ./b.csv: the order file is named twice\n" }
  })
}

test "a negative reference gets one warning, and the rest of the day goes on" with scenarios {
  with_day(() => {
    write_file(
      "o.csv",
      orders_header + "BBB,buy,0.22,100\nBBB,sell,0.18,100\nAAA,buy,10.05,200\nAAA,sell,9.95,200\n",
    )

    expect run_with("BBB,0.01,0.10,0.30,0.20\nAAA,0.01,9,11,10\n", "negative.json", "o.csv")
      == CommandResult {
        exit_code: 1,
        stdout: results_header
          + "BBB,undecided,,,,no_reference\nAAA,opened,10.02,200,0,reference\n",
        stderr: "uncross: BBB is undecided: the model's price isn't finite and positive\n",
      }
  })
}

const penn = "PENN,0.01,1,2,1.15\n"
const penn_orders = "PENN,buy,1.30,100\nPENN,sell,1.20,100\n"

// 1.1 times 1.15 is 1.265, but the float nearest 1.1 is a little higher.
test "a reference that's exactly halfway goes to the lower tick" with scenarios {
  with_day(() => {
    write_file("o.csv", orders_header + penn_orders)
    expect run_with(penn, "scaled.json", "o.csv")
      == CommandResult { stdout: results_header + "PENN,opened,1.26,100,0,reference\n" }
  })
}

test "a model with an unknown coefficient is refused" with scenarios {
  with_day(() => {
    write_file("o.csv", orders_header + penn_orders)
    expect run_with(penn, "unknown.json", "o.csv") == CommandResult {
      exit_code: 2,
      stderr: "uncross: testdata/models/unknown.json: ValueError: PENN must have exactly these coefficients: intercept, close, pressure\n",
    }
  })
}

test "a symbol with a comma is priced, and written as it was listed" with scenarios {
  with_day(() => {
    write_file("o.csv", orders_header + "\"BRK,B\",buy,10.05,100\n\"BRK,B\",sell,9.95,100\n")
    expect run_with("\"BRK,B\",0.01,9,11,10\n", "comma.json", "o.csv")
      == CommandResult { stdout: results_header + "\"BRK,B\",opened,10.01,100,0,reference\n" }
  })
}

// These need quotes, or are easily trimmed, folded or taken for a spreadsheet's formula.
const symbol_pieces: [Str; 12] = ["A", "b", ",", "\"", " ", "\t", "\n", "=", "-", "'", "é", "0"]
type PieceIndex = Int where 0 <= it < 12
type Pieces = List<PieceIndex> where 1 <= it.size <= 6

test "any symbol is written as it was listed" (pieces: Pieces) with scenarios {
  symbol = pieces.map(index => symbol_pieces[index]).join("")
  quoted = "\"{symbol.replace("\"", "\"\"")}\""
  with_day(() => {
    write_file("o.csv", orders_header + "{quoted},buy,10,1\n{quoted},sell,10,1\n")
    outcome = run_with("{quoted},1,9,11,10\n", "at_close.json", "o.csv")
    needs_quotes = symbol.has(',') or symbol.has('"') or symbol.has('\n')
    cell = if needs_quotes { quoted } else { symbol }
    expect outcome == CommandResult { stdout: results_header + "{cell},opened,10,1,0,volume\n" }
  })
}

const what_if_header = "symbol,status,price,volume,imbalance,rule,new_status,new_price,new_volume,new_imbalance,new_rule,move,move_bps\n"

fn unfitted(symbol: Str) -> Text {
  "uncross: {symbol} is undecided: LookupError: the model file has no coefficients for this symbol\n"
}

test "a changed collar moves prices, and opens or closes symbols" with scenarios {
  with_day(() => {
    symbol_rows = """
      AAA,0.01,9,11,10
      BBB,0.01,9,11,10
      CCC,0.01,9.95,10.05,10
      DDD,1,5,15,10.50
      EEE,0.05,9,11,10.03
      FFF,1,5,15,10.50

      """
    order_rows = """
      AAA,buy,10.50,300
      AAA,sell,10.50,200
      AAA,sell,10.10,100
      BBB,buy,10.50,100
      BBB,sell,10.50,100
      CCC,buy,10.20,700
      CCC,sell,10.20,700
      DDD,buy,11,100
      DDD,sell,11,100
      EEE,sell,market,300
      EEE,buy,9.50,200
      EEE,buy,10.00,100
      FFF,buy,9,100
      FFF,sell,11,100

      """
    expected = """
      AAA,opened,10.50,300,0,volume,opened,10.20,100,200,collar,-0.30,-285.71
      BBB,opened,10.50,100,0,volume,unopened,,0,,collar,,
      CCC,unopened,,0,,collar,opened,10.20,700,0,volume,,
      DDD,opened,11,100,0,volume,unopened,,0,,collar,,
      EEE,opened,9.50,300,0,reference,opened,9.85,100,-200,collar,0.35,368.42
      FFF,unopened,,0,,no_cross,unopened,,0,,no_cross,,

      """
    write_file("o.csv", orders_header + order_rows)
    expect run_with(symbol_rows, "what_if_collar.json", "--what-if collar=2 o.csv")
      == CommandResult { stdout: what_if_header + expected }
  })
}

test "a search in the collar can leave just the changed side undecided" with scenarios {
  with_day(() => {
    symbol_rows = """
      AAA,0.01,9,11,10
      BBB,0.01,9,11,10
      CCC,0.01,9,11,10
      DDD,0.01,9,11,10
      EEE,0.01,9,11,10

      """
    order_rows = """
      AAA,buy,market,300
      AAA,sell,9.50,100
      AAA,sell,500,1
      BBB,buy,12,300
      BBB,sell,12,100
      BBB,sell,11,100
      CCC,buy,market,300
      CCC,sell,9.50,100
      CCC,sell,500,1
      DDD,buy,12,100
      DDD,sell,12,100
      EEE,buy,12,300
      EEE,buy,10.99,50
      EEE,sell,12,100
      EEE,sell,10,100

      """
    expected = """
      AAA,opened,11.00,100,200,collar,opened,10.00,100,200,reference,-1.00,-909.09
      BBB,opened,11.00,100,200,collar,opened,11.00,100,200,volume,0.00,0.00
      CCC,opened,11.00,100,200,collar,undecided,,,,no_reference,,
      DDD,unopened,,0,,collar,unopened,,0,,collar,,
      EEE,opened,11.00,100,200,collar,opened,11.00,100,200,imbalance,0.00,0.00

      """
    write_file("o.csv", orders_header + order_rows)
    expect run_with(symbol_rows, "at_close.json", "--what-if search=collar o.csv")
      == CommandResult { exit_code: 1, stderr: unfitted("CCC"), stdout: what_if_header + expected }
  })
}

test "pressure can decide a tie that today's rules leave undecided" with scenarios {
  with_day(() => {
    symbol_rows = """
      AAA,0.01,9,11,10
      BBB,0.01,9,11,10
      CCC,0.01,9,11,10
      DDD,0.01,9,11,10
      EEE,0.01,9,11,10
      FFF,0.01,9,11,10
      GGG,0.01,9,11,10

      """
    order_rows = """
      AAA,buy,10.10,300
      AAA,sell,9.90,100
      BBB,buy,10.10,100
      BBB,sell,9.90,300
      CCC,buy,11.50,100
      CCC,buy,11.20,50
      CCC,sell,9.90,100
      CCC,sell,11.21,50
      DDD,buy,market,300
      DDD,sell,9.90,100
      EEE,buy,10.10,100
      EEE,sell,9.90,100
      FFF,buy,10.10,300
      FFF,sell,9.90,100
      GGG,buy,11.50,100
      GGG,sell,11.00,300

      """
    expected = """
      AAA,opened,10.00,100,200,reference,opened,10.10,100,200,pressure,0.10,100.00
      BBB,opened,10.00,100,-200,reference,opened,9.90,100,-200,pressure,-0.10,-100.00
      CCC,opened,10.00,100,50,reference,opened,10.00,100,50,reference,0.00,0.00
      DDD,opened,10.00,100,200,reference,opened,11.00,100,200,collar,1.00,1000.00
      EEE,opened,10.00,100,0,reference,opened,10.00,100,0,reference,0.00,0.00
      FFF,undecided,,,,no_reference,opened,10.10,100,200,pressure,,
      GGG,opened,11.00,100,-200,collar,opened,11.00,100,-200,collar,0.00,0.00

      """
    write_file("o.csv", orders_header + order_rows)
    expect run_with(symbol_rows, "what_if_pressure.json", "--what-if tie=pressure o.csv")
      == CommandResult { exit_code: 1, stderr: unfitted("FFF"), stdout: what_if_header + expected }
  })
}

test "the previous close is only the changed side's reference" with scenarios {
  with_day(() => {
    symbol_rows = """
      AAA,0.01,30,34,31.995
      BBB,0.01,29999,30001,30000
      CCC,5,50,150,100

      """
    order_rows = """
      AAA,buy,33,100
      AAA,sell,31,100
      BBB,buy,30000.50,100
      BBB,sell,29999.50,100
      CCC,buy,120,100
      CCC,sell,80,100

      """
    expected = """
      AAA,opened,32.00,100,0,reference,opened,31.99,100,0,reference,-0.01,-3.13
      BBB,opened,30000.01,100,0,reference,opened,30000.00,100,0,reference,-0.01,0.00
      CCC,opened,90,100,0,reference,opened,100,100,0,reference,10,1111.11

      """
    write_file("o.csv", orders_header + order_rows)
    expect run_with(symbol_rows, "what_if_close.json", "--what-if reference=close o.csv")
      == CommandResult { stdout: what_if_header + expected }
  })
}

test "all four changes combine" with scenarios {
  with_day(() => {
    symbol_rows = """
      AAA,0.01,9,11,10
      BBB,0.01,9,11,10
      CCC,0.01,9,11,10

      """
    order_rows = """
      AAA,buy,market,300
      AAA,sell,9.90,100
      BBB,buy,10.50,100
      BBB,buy,10.20,50
      BBB,sell,9.90,100
      BBB,sell,10.21,50
      CCC,buy,10.50,100
      CCC,sell,9.50,100

      """
    expected = """
      AAA,opened,10.00,100,200,reference,opened,10.15,100,200,pressure,0.15,150.00
      BBB,opened,10.40,100,-50,reference,opened,10.15,100,50,pressure,-0.25,-240.38
      CCC,opened,10.30,100,0,reference,opened,10.00,100,0,reference,-0.30,-291.26

      """
    write_file("o.csv", orders_header + order_rows)
    expect run_with(
      symbol_rows,
      "what_if_combined.json",
      "--what-if reference=close,tie=pressure,search=collar,collar=1.5 o.csv",
    ) == CommandResult { stdout: what_if_header + expected }
  })
}

test "a bad change is quoted before any file is read" with scenarios {
  with_day(() => {
    expect run_command("{inputs} --what-if tie=pressure,collar=100.01 nowhere") == CommandResult {
      exit_code: 2,
      stderr: "uncross: --what-if: the change \"collar=100.01\" must have a percentage from 0 to 100, with up to 2 decimal places\n",
    }

    expect run_command("{inputs} --what-if= orders")
      == CommandResult { exit_code: 2, stderr: "uncross: --what-if: the change \"\" is empty\n" }
  })
}

test "several --what-if options count as one list" with scenarios {
  with_day(() => {
    combined = run_command("{inputs} --what-if collar=0.1,reference=close orders")
    expect combined.exit_code == 0
    expect run_command("{inputs} --what-if collar=0.1 --what-if reference=close orders") == combined
    expect run_command("{inputs} --what-if collar=1 --what-if collar=2 orders") == CommandResult {
      exit_code: 2,
      stderr: "uncross: --what-if: the change \"collar=2\" repeats an earlier one\n",
    }
  })
}

const summary_header =
  "symbols,up,down,same,gained,lost,unopened,undecided,volume_change,mean_bps,max_bps\n"

test "a summary counts each symbol once, and warns and exits as the rows do" with scenarios {
  with_day(() => {
    symbol_rows = """
      AAA,0.01,9,11,10
      BBB,0.01,9,11,10
      CCC,0.01,9.95,10.05,10
      DDD,1,5,15,10.50
      EEE,0.05,9,11,10.03
      FFF,1,5,15,10.50
      GGG,0.01,9,11,10
      HHH,0.01,9,11,10
      III,0.01,9,11,10

      """
    order_rows = """
      AAA,buy,10.50,300
      AAA,sell,10.50,200
      AAA,sell,10.10,100
      BBB,buy,10.50,100
      BBB,sell,10.50,100
      CCC,buy,10.20,700
      CCC,sell,10.20,700
      DDD,buy,11,100
      DDD,sell,11,100
      EEE,sell,market,300
      EEE,buy,9.50,200
      EEE,buy,10.00,100
      FFF,buy,9,100
      FFF,sell,11,100
      GGG,buy,10,100
      GGG,sell,10,100
      HHH,buy,10.60,900
      HHH,sell,10.40,900
      III,buy,10,100
      III,sell,10,100

      """
    expected = """
      9,1,1,2,1,2,1,1,100,163.53,368.42

      """
    write_file("o.csv", orders_header + order_rows)
    expect run_with(symbol_rows, "what_if_collar.json", "--what-if collar=2 --summary o.csv")
      == CommandResult { exit_code: 1, stderr: unfitted("HHH"), stdout: summary_header + expected }
  })
}

test "a summary's volume can be more than an Int holds" with scenarios {
  with_day(() => {
    symbol_rows = """
      AAA,0.01,9,11,10
      BBB,0.01,9,11,10

      """
    order_rows = """
      AAA,buy,12,9223372036854775807
      AAA,sell,12,9223372036854775807
      BBB,buy,12,9223372036854775807
      BBB,sell,12,9223372036854775807

      """
    expected = """
      2,0,0,0,2,0,0,0,18446744073709551614,,

      """
    write_file("o.csv", orders_header + order_rows)
    expect run_with(symbol_rows, "empty.json", "--what-if collar=100 --summary o.csv")
      == CommandResult { stdout: summary_header + expected }
  })
}

test "a summary needs changes" with scenarios {
  with_day(() => {
    expect run_command("{inputs} --summary orders")
      == CommandResult { exit_code: 2, stderr: "uncross: --summary needs --what-if (see --help)\n" }
  })
}

const no_fit = "LookupError: the model file has no coefficients for this symbol"

fn fell_back(names: [Str], reason: Str = no_fit) -> Text {
  names.map(name => "uncross: {name} falls back on its previous close: {reason}\n").join("")
}

const new_listing = "NEWCO,0.01,9,11,10.03\nAAA,0.01,9,11,10\n"

const new_listing_orders =
  "NEWCO,buy,10.05,200\nNEWCO,sell,9.95,200\nAAA,buy,10.05,200\nAAA,sell,9.95,200\n"

test "a new listing falls back on its close, and a fitted symbol doesn't" with scenarios {
  with_day(() => {
    write_file("o.csv", orders_header + new_listing_orders)
    expect run_with(new_listing, "above_close.json", "--fallback close o.csv") == CommandResult {
      stdout: results_header + "NEWCO,opened,10.03,200,0,close\nAAA,opened,10.02,200,0,reference\n",
      stderr: fell_back(["NEWCO"]),
    }
  })
}

test "a formula that's negative, zero or infinite falls back on the close" with scenarios {
  with_day(() => {
    symbol_rows = """
      PENN,0.01,0.10,0.30,0.205
      ZERO,0.01,0.10,0.30,0.205001
      HUGE,0.05,9,11,10.12

      """
    order_rows = """
      PENN,buy,0.22,100
      PENN,sell,0.18,100
      ZERO,buy,0.22,100
      ZERO,sell,0.18,100
      HUGE,buy,10.50,300
      HUGE,sell,9.50,100

      """
    expected = """
      PENN,opened,0.20,100,0,close
      ZERO,opened,0.21,100,0,close
      HUGE,opened,10.10,100,200,close

      """
    write_file("o.csv", orders_header + order_rows)
    expect run_with(symbol_rows, "no_prices.json", "--fallback close o.csv") == CommandResult {
      stdout: results_header + expected,
      stderr: fell_back(["PENN", "ZERO", "HUGE"], "the model's price isn't finite and positive"),
    }
  })
}

test "the close only settles ties, keeps all its digits and is clamped" with scenarios {
  with_day(() => {
    symbol_rows = """
      GAP,0.01,9,11,10
      EDGE,0.01,9,11,11.30
      SOLE,0.01,9,11,10
      QUIET,0.01,9,11,10
      DEAR,0.000001,9999999999.999990,10000000000,9999999999.999997

      """
    order_rows = """
      GAP,buy,10.40,100
      GAP,sell,10.20,100
      EDGE,buy,11.50,100
      EDGE,sell,10.80,100
      SOLE,buy,10.07,100
      SOLE,sell,10.07,100
      QUIET,buy,9.90,100
      QUIET,sell,10.10,100
      DEAR,buy,9999999999.999999,5
      DEAR,sell,9999999999.999991,5

      """
    expected = """
      GAP,opened,10.20,100,0,close
      EDGE,opened,11.00,100,0,collar
      SOLE,opened,10.07,100,0,volume
      QUIET,unopened,,0,,no_cross
      DEAR,opened,9999999999.999997,5,0,close

      """
    write_file("o.csv", orders_header + order_rows)
    expect run_with(symbol_rows, "empty.json", "--fallback close o.csv") == CommandResult {
      stdout: results_header + expected,
      stderr: fell_back(["GAP", "EDGE", "DEAR"]),
    }
  })
}

test "any other fallback is quoted before any file is read" with scenarios {
  with_day(() => {
    for value in ["midpoint", "", "off", "Close", "close,close"] {
      refusal = CommandResult {
        exit_code: 2,
        stderr: "uncross: --fallback: \"{value}\" isn't close\n",
      }

      expect run_command("--symbols symbols --model nowhere --fallback={value} nowhere") == refusal
      expect run_command("{inputs} --fallback={value} --fallback close orders") == refusal
    }

    expect run_command("{inputs} --fallback close --fallback close orders")
      == CommandResult { stdout: results }
  })
}

test "a fallback still needs a well-formed model" with scenarios {
  with_day(() => {
    write_file("o.csv", orders_header + new_listing_orders)
    expect run_with(new_listing, "incomplete.json", "--fallback close o.csv") == CommandResult {
      exit_code: 2,
      stderr: "uncross: testdata/models/incomplete.json: ValueError: ACME must have exactly these coefficients: intercept, close, pressure\n",
    }

    expect run_command("--symbols symbols --fallback close o.csv")
      == CommandResult { exit_code: 2, stderr: "uncross: --model is needed (see --help)\n" }
  })
}

test "the changed side of reference=close doesn't fall back" with scenarios {
  with_day(() => {
    expected = """
      NEWCO,opened,10.03,200,0,close,opened,10.03,200,0,reference,0.00,0.00
      AAA,opened,10.02,200,0,reference,opened,10.00,200,0,reference,-0.02,-19.96

      """
    write_file("o.csv", orders_header + new_listing_orders)
    options = "--fallback close --what-if reference=close"
    expect run_with(new_listing, "above_close.json", "{options} o.csv")
      == CommandResult { stdout: what_if_header + expected, stderr: fell_back(["NEWCO"]) }
  })
}

test "each side that needs the model falls back, with one warning, and counts as opened"
    with scenarios {
  with_day(() => {
    symbol_rows = """
      PUSH,0.01,9,11,10
      EVEN,0.01,9,11,10
      WIDE,0.01,9.50,10.50,10

      """
    order_rows = """
      PUSH,buy,10.10,300
      PUSH,sell,9.90,100
      EVEN,buy,10.10,100
      EVEN,sell,9.90,100
      WIDE,buy,10.80,100
      WIDE,sell,10.60,100

      """
    expected = """
      PUSH,opened,10.00,100,200,close,opened,10.10,100,200,pressure,0.10,100.00
      EVEN,opened,10.00,100,0,close,opened,10.00,100,0,close,0.00,0.00
      WIDE,unopened,,0,,collar,opened,10.60,100,0,close,,

      """
    write_file("o.csv", orders_header + order_rows)
    options = "--fallback close --what-if collar=10,tie=pressure"
    stderr = fell_back(["PUSH", "EVEN", "WIDE"])
    expect run_with(symbol_rows, "empty.json", "{options} o.csv")
      == CommandResult { stdout: what_if_header + expected, stderr }
    expect run_with(symbol_rows, "empty.json", "{options} --summary o.csv")
      == CommandResult { stdout: summary_header + "3,1,0,1,1,0,0,0,100,50.00,100.00\n", stderr }
  })
}

fn given_twice(option: Str) -> CommandResult {
  CommandResult { exit_code: 2, stderr: "uncross: {option} was given twice (see --help)\n" }
}

test "a second --model or --symbols is refused, even with the same file" with scenarios {
  with_day(() => {
    write_file("o.csv", orders_header + new_listing_orders)
    second_model = "--model testdata/models/empty.json --fallback close o.csv"
    expect run_with(new_listing, "above_close.json", second_model) == given_twice("--model")
    expect run_with(new_listing, "above_close.json", "--symbols symbols o.csv")
      == given_twice("--symbols")
    expect run_command("{inputs} orders --model=testdata/day/model.json") == given_twice("--model")
  })
}

const a_listing = "A,0.01,9,11,10\n"

test "order files, --what-if and --fallback add up, and --summary may be repeated" with scenarios {
  with_day(() => {
    write_file("buys.csv", orders_header + "A,buy,10.10,100\n")
    write_file("sells.csv", orders_header + "A,sell,9.90,100\n")
    options = "--what-if collar=10 --fallback close --what-if reference=close --fallback close"
    expect run_with(a_listing, "intercepts.json", "{options} buys.csv sells.csv") == CommandResult {
      stdout: what_if_header
        + "A,opened,10.03,100,0,reference,opened,10.00,100,0,reference,-0.03,-29.91\n",
    }

    expect run_with(
      a_listing,
      "intercepts.json",
      "{options} --summary --summary buys.csv sells.csv",
    ) == CommandResult { stdout: summary_header + "1,0,1,0,0,0,0,0,0,29.91,29.91\n" }
  })
}

const a_orders = "A,buy,10.10,100\nA,sell,9.90,100\n"

test "the symbols file's numbers may have exponents" with scenarios {
  with_day(() => {
    write_file("o.csv", orders_header + a_orders)
    expect run_with("A,0.01,9,1e+05,10\n", "intercepts.json", "o.csv")
      == CommandResult { stdout: results_header + "A,opened,10.03,100,0,reference\n" }

    order_rows = "BIG,buy,100100,7\nBIG,sell,99900,7\nLOW,buy,12,100\nLOW,sell,10.50,100\n"
    write_file("o.csv", orders_header + order_rows)
    symbol_rows = "BIG,1e+01,9e+04,1.1E5,1e+05\nLOW,5.000000e-02,0e+00,1.100000e+01,1e1\n"
    expect run_with(symbol_rows, "intercepts.json", "o.csv") == CommandResult {
      stdout: results_header + "BIG,opened,100030,7,0,reference\nLOW,opened,11.00,100,0,collar\n",
    }
  })
}

test "a close with an exponent settles a tie, and centers a collar" with scenarios {
  with_day(() => {
    expected = """
      NEW,opened,10.02,100,0,close,opened,10.02,100,0,close,0.00,0.00
      UP,opened,20.50,50,0,reference,opened,20.20,50,0,collar,-0.30,-146.34

      """
    order_rows = "NEW,buy,10.10,100\nNEW,sell,9.90,100\nUP,buy,21,50\nUP,sell,19,50\n"
    write_file("o.csv", orders_header + order_rows)
    symbol_rows = "NEW,1e-02,9e0,1.1e1,1.0025e+01\nUP,1e-02,1.8e1,2.2e1,2e1\n"
    expect run_with(symbol_rows, "intercepts.json", "--fallback close --what-if collar=1 o.csv")
      == CommandResult { stdout: what_if_header + expected, stderr: fell_back(["NEW"]) }
  })
}

test "a number that's out of range or too fine is refused for that reason" with scenarios {
  with_day(() => {
    write_file("o.csv", orders_header + a_orders)
    expect run_with("A,0.01,9,1e+11,10\n", "intercepts.json", "o.csv") == CommandResult {
      exit_code: 2,
      stderr: "uncross: symbols: line 2: collar_high: must be more than 0 and at most 10000000000\n",
    }

    expect run_with("A,0.01,9,11,1.00000005e+01\n", "intercepts.json", "o.csv") == CommandResult {
      exit_code: 2,
      stderr: "uncross: symbols: line 2: previous_close: must be a number with at most 6 decimal places\n",
    }
  })
}
