// These tests run the real main and the real Python, with the other files on a simulated machine.
import server/scenarios { CommandResult, run_command, start_command, write_file }

const symbols: [u8] = embed "../testdata/day/symbols.csv"
const orders: [u8] = embed "../testdata/day/orders.csv"
const model: [u8] = embed "../testdata/day/model.json"
const models: [(Str, [u8])] = embed "../testdata/models/"

const inputs = "--symbols symbols --model testdata/day/model.json"
const symbols_header = "symbol,tick,collar_low,collar_high,previous_close\n"
const orders_header = "symbol,side,price,quantity\n"
const results_header = "symbol,status,price,volume,imbalance,rule\n"

const results = """
  symbol,status,price,volume,imbalance,rule
  ACME,opened,10.02,200,100,volume
  BOLT,opened,20.02,500,0,imbalance
  CORK,opened,30.03,400,0,reference
  DYNE,opened,42.00,200,700,collar
  ELMS,unopened,,0,,no_cross
  FERN,unopened,,0,,collar

  """

fn with_day(scene: fn()) {
  scenarios.run(
    main,
    autostart: false,
    files: [("symbols", symbols), ("orders", orders), ("testdata/day/model.json", model)],
    scene,
  )
}

test "each rule decides a price" with scenarios {
  with_day(() => {
    expect run_command("{inputs} orders") == CommandResult { stdout: results }
  })
}

test "the orders of several files meet in one book" with scenarios {
  with_day(() => {
    write_file("late", orders_header + "ELMS,sell,49.90,150\n")
    expect run_command("{inputs} orders late") == CommandResult {
      stdout: results.replace("ELMS,unopened,,0,,no_cross", "ELMS,opened,49.90,100,-50,volume"),
    }
  })
}

// One more share to buy takes CORK's reference from 30.035 to 30.0350000012.
test "a reference that's just past halfway goes to the higher tick" with scenarios {
  with_day(() => {
    write_file("large", orders_header + "CORK,buy,market,50000001\nCORK,sell,market,50000000\n")
    expect run_command("{inputs} orders large") == CommandResult {
      stdout: results.replace("CORK,opened,30.03,400,0,", "CORK,opened,30.04,50000400,1,"),
    }
  })
}

test "a tie without coefficients is undecided, and the rest of the day goes on" with scenarios {
  with_day(() => {
    write_file("symbols", symbols.utf8_lossy().replace("ACME,", "NEW,1,1,9,5\nSOLE,1,1,9,5\nACME,"))
    write_file("new", orders_header + "NEW,buy,6,1\nNEW,sell,4,1\nSOLE,buy,5,1\nSOLE,sell,5,1\n")
    expect run_command("{inputs} orders new") == CommandResult {
      exit_code: 1,
      stdout: results.replace(
        "ACME,",
        "NEW,undecided,,,,no_reference\nSOLE,opened,5,1,0,volume\nACME,",
      ),
      stderr: "uncross: NEW is undecided: LookupError: the model file has no coefficients for this symbol\n",
    }
  })
}

test "bad input stops the replay before any result" with scenarios {
  with_day(() => {
    write_file("bad", orders_header + "ACME,buy,10.005,1\n")
    expect run_command("{inputs} orders bad") == CommandResult {
      exit_code: 2,
      stderr: "uncross: bad: line 2: the price isn't a whole tick\n",
    }

    expect run_command("--symbols symbols --model nowhere orders")
      == CommandResult { exit_code: 2, stderr: "uncross: nowhere: no such file or folder\n" }
    expect run_command(inputs).exit_code == 2
  })
}

test "lost output is reported" with scenarios {
  with_day(() => {
    process = start_command("{inputs} orders")
    process.close_output()
    expect process.wait_for_exit(1m) == 3
  })
}

// Runs the command with these rows of the symbols file, and a model from testdata/models/.
fn run_with(symbol_rows: Str, model_name: Str, order_files: Str) -> CommandResult {
  for (name, contents) in models { write_file("testdata/models/{name}", contents) }
  write_file("symbols", symbols_header + symbol_rows)
  run_command("--symbols symbols --model testdata/models/{model_name} {order_files}")
}

test "an order file that's named twice is refused, but a copy of it counts" with scenarios {
  with_day(() => {
    aaa = "AAA,0.01,9,11,10\n"
    write_file("a.csv", orders_header + "AAA,buy,10.05,300\nAAA,sell,10.00,100\n")
    for name in ["b.csv", "c.csv"] {
      write_file(name, orders_header + "AAA,sell,10.00,100\nAAA,sell,10.05,100\n")
    }

    expect run_with(aaa, "at_close.json", "a.csv b.csv")
      == CommandResult { stdout: results_header + "AAA,opened,10.05,300,0,volume\n" }
    expect run_with(aaa, "at_close.json", "a.csv b.csv c.csv")
      == CommandResult { stdout: results_header + "AAA,opened,10.00,300,0,reference\n" }
    expect run_with(aaa, "at_close.json", "a.csv b.csv b.csv")
      == CommandResult { exit_code: 2, stderr: "uncross: b.csv: the order file is named twice\n" }
    expect run_with(aaa, "at_close.json", "b.csv a.csv ./b.csv")
      == CommandResult { exit_code: 2, stderr: "uncross: ./b.csv: the order file is named twice\n" }
  })
}

test "a negative reference gets one warning, and the rest of the day goes on" with scenarios {
  with_day(() => {
    write_file(
      "o.csv",
      orders_header + "BBB,buy,0.22,100\nBBB,sell,0.18,100\nAAA,buy,10.05,200\nAAA,sell,9.95,200\n",
    )

    expect run_with("BBB,0.01,0.10,0.30,0.20\nAAA,0.01,9,11,10\n", "negative.json", "o.csv")
      == CommandResult {
        exit_code: 1,
        stdout: results_header
          + "BBB,undecided,,,,no_reference\nAAA,opened,10.02,200,0,reference\n",
        stderr: "uncross: BBB is undecided: the model's price isn't finite and positive\n",
      }
  })
}

const penn = "PENN,0.01,1,2,1.15\n"
const penn_orders = "PENN,buy,1.30,100\nPENN,sell,1.20,100\n"

// 1.1 times 1.15 is 1.265, but the float nearest 1.1 is a little higher.
test "a reference that's exactly halfway goes to the lower tick" with scenarios {
  with_day(() => {
    write_file("o.csv", orders_header + penn_orders)
    expect run_with(penn, "scaled.json", "o.csv")
      == CommandResult { stdout: results_header + "PENN,opened,1.26,100,0,reference\n" }
  })
}

test "a model with an unknown coefficient is refused" with scenarios {
  with_day(() => {
    write_file("o.csv", orders_header + penn_orders)
    expect run_with(penn, "unknown.json", "o.csv") == CommandResult {
      exit_code: 2,
      stderr: "uncross: testdata/models/unknown.json: ValueError: PENN must have exactly these coefficients: intercept, close, pressure\n",
    }
  })
}

test "a symbol with a comma is priced, and written as it was listed" with scenarios {
  with_day(() => {
    write_file("o.csv", orders_header + "\"BRK,B\",buy,10.05,100\n\"BRK,B\",sell,9.95,100\n")
    expect run_with("\"BRK,B\",0.01,9,11,10\n", "comma.json", "o.csv")
      == CommandResult { stdout: results_header + "\"BRK,B\",opened,10.01,100,0,reference\n" }
  })
}

// These need quotes, or are easily trimmed, folded or taken for a spreadsheet's formula.
const symbol_pieces: [Str; 12] = ["A", "b", ",", "\"", " ", "\t", "\n", "=", "-", "'", "é", "0"]
type PieceIndex = Int where 0 <= it < 12
type Pieces = List<PieceIndex> where 1 <= it.size <= 6

test "any symbol is written as it was listed" (pieces: Pieces) with scenarios {
  symbol = pieces.map(index => symbol_pieces[index]).join("")
  quoted = "\"{symbol.replace("\"", "\"\"")}\""
  with_day(() => {
    write_file("o.csv", orders_header + "{quoted},buy,10,1\n{quoted},sell,10,1\n")
    outcome = run_with("{quoted},1,9,11,10\n", "at_close.json", "o.csv")
    needs_quotes = symbol.has(',') or symbol.has('"') or symbol.has('\n')
    cell = if needs_quotes { quoted } else { symbol }
    expect outcome == CommandResult { stdout: results_header + "{cell},opened,10,1,0,volume\n" }
  })
}
