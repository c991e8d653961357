// Tests --what-if and --summary through the whole command.
import server/scenarios { CommandResult }
import ./main { day_of, fit, refusal, sample_day, summary_results, undecided, what_if_results }

test "a changed collar moves prices, and opens or closes symbols" with scenarios {
  symbol_rows = """
    AAA,0.01,9,11,10
    BBB,0.01,9,11,10
    CCC,0.01,9.95,10.05,10
    DDD,1,5,15,10.50
    EEE,0.05,9,11,10.03
    FFF,1,5,15,10.50
    """
  order_rows = """
    AAA,buy,10.50,300
    AAA,sell,10.50,200
    AAA,sell,10.10,100
    BBB,buy,10.50,100
    BBB,sell,10.50,100
    CCC,buy,10.20,700
    CCC,sell,10.20,700
    DDD,buy,11,100
    DDD,sell,11,100
    EEE,sell,market,300
    EEE,buy,9.50,200
    EEE,buy,10.00,100
    FFF,buy,9,100
    FFF,sell,11,100
    """
  expected = """
    AAA,opened,10.50,300,0,volume,opened,10.20,100,200,collar,-0.30,-285.71
    BBB,opened,10.50,100,0,volume,unopened,,0,,collar,,
    CCC,unopened,,0,,collar,opened,10.20,700,0,volume,,
    DDD,opened,11,100,0,volume,unopened,,0,,collar,,
    EEE,opened,9.50,300,0,reference,opened,9.85,100,-200,collar,0.35,368.42
    FFF,unopened,,0,,no_cross,unopened,,0,,no_cross,,
    """
  expect day_of(symbol_rows, [fit("EEE")], order_rows).run("--what-if collar=2")
    == CommandResult { stdout: what_if_results(expected) }
}

test "a search in the collar can leave just the changed side undecided" with scenarios {
  symbol_rows = """
    AAA,0.01,9,11,10
    BBB,0.01,9,11,10
    CCC,0.01,9,11,10
    DDD,0.01,9,11,10
    EEE,0.01,9,11,10
    """
  order_rows = """
    AAA,buy,market,300
    AAA,sell,9.50,100
    AAA,sell,500,1
    BBB,buy,12,300
    BBB,sell,12,100
    BBB,sell,11,100
    CCC,buy,market,300
    CCC,sell,9.50,100
    CCC,sell,500,1
    DDD,buy,12,100
    DDD,sell,12,100
    EEE,buy,12,300
    EEE,buy,10.99,50
    EEE,sell,12,100
    EEE,sell,10,100
    """
  expected = """
    AAA,opened,11.00,100,200,collar,opened,10.00,100,200,reference,-1.00,-909.09
    BBB,opened,11.00,100,200,collar,opened,11.00,100,200,volume,0.00,0.00
    CCC,opened,11.00,100,200,collar,undecided,,,,no_reference,,
    DDD,unopened,,0,,collar,unopened,,0,,collar,,
    EEE,opened,11.00,100,200,collar,opened,11.00,100,200,imbalance,0.00,0.00
    """
  expect day_of(symbol_rows, [fit("AAA")], order_rows).run("--what-if search=collar")
    == CommandResult { exit_code: 1, stderr: undecided("CCC"), stdout: what_if_results(expected) }
}

test "pressure can decide a tie that today's rules leave undecided" with scenarios {
  symbol_rows = """
    AAA,0.01,9,11,10
    BBB,0.01,9,11,10
    CCC,0.01,9,11,10
    DDD,0.01,9,11,10
    EEE,0.01,9,11,10
    FFF,0.01,9,11,10
    GGG,0.01,9,11,10
    """
  fits = [fit("AAA"), fit("BBB"), fit("CCC"), fit("DDD"), fit("EEE")]
  order_rows = """
    AAA,buy,10.10,300
    AAA,sell,9.90,100
    BBB,buy,10.10,100
    BBB,sell,9.90,300
    CCC,buy,11.50,100
    CCC,buy,11.20,50
    CCC,sell,9.90,100
    CCC,sell,11.21,50
    DDD,buy,market,300
    DDD,sell,9.90,100
    EEE,buy,10.10,100
    EEE,sell,9.90,100
    FFF,buy,10.10,300
    FFF,sell,9.90,100
    GGG,buy,11.50,100
    GGG,sell,11.00,300
    """
  expected = """
    AAA,opened,10.00,100,200,reference,opened,10.10,100,200,pressure,0.10,100.00
    BBB,opened,10.00,100,-200,reference,opened,9.90,100,-200,pressure,-0.10,-100.00
    CCC,opened,10.00,100,50,reference,opened,10.00,100,50,reference,0.00,0.00
    DDD,opened,10.00,100,200,reference,opened,11.00,100,200,collar,1.00,1000.00
    EEE,opened,10.00,100,0,reference,opened,10.00,100,0,reference,0.00,0.00
    FFF,undecided,,,,no_reference,opened,10.10,100,200,pressure,,
    GGG,opened,11.00,100,-200,collar,opened,11.00,100,-200,collar,0.00,0.00
    """
  expect day_of(symbol_rows, fits, order_rows).run("--what-if tie=pressure")
    == CommandResult { exit_code: 1, stderr: undecided("FFF"), stdout: what_if_results(expected) }
}

test "the previous close is only the changed side's reference" with scenarios {
  symbol_rows = """
    AAA,0.01,30,34,31.995
    BBB,0.01,29999,30001,30000
    CCC,5,50,150,100
    """
  fits = [
    fit("AAA", intercept: 32.0, close: 0.0),
    fit("BBB", intercept: 0.01),
    fit("CCC", intercept: -10.0),
  ]
  order_rows = """
    AAA,buy,33,100
    AAA,sell,31,100
    BBB,buy,30000.50,100
    BBB,sell,29999.50,100
    CCC,buy,120,100
    CCC,sell,80,100
    """
  expected = """
    AAA,opened,32.00,100,0,reference,opened,31.99,100,0,reference,-0.01,-3.13
    BBB,opened,30000.01,100,0,reference,opened,30000.00,100,0,reference,-0.01,0.00
    CCC,opened,90,100,0,reference,opened,100,100,0,reference,10,1111.11
    """
  expect day_of(symbol_rows, fits, order_rows).run("--what-if reference=close")
    == CommandResult { stdout: what_if_results(expected) }
}

test "all four changes combine" with scenarios {
  symbol_rows = """
    AAA,0.01,9,11,10
    BBB,0.01,9,11,10
    CCC,0.01,9,11,10
    """
  fits = [fit("AAA"), fit("BBB", intercept: 0.4), fit("CCC", intercept: 0.3)]
  order_rows = """
    AAA,buy,market,300
    AAA,sell,9.90,100
    BBB,buy,10.50,100
    BBB,buy,10.20,50
    BBB,sell,9.90,100
    BBB,sell,10.21,50
    CCC,buy,10.50,100
    CCC,sell,9.50,100
    """
  expected = """
    AAA,opened,10.00,100,200,reference,opened,10.15,100,200,pressure,0.15,150.00
    BBB,opened,10.40,100,-50,reference,opened,10.15,100,50,pressure,-0.25,-240.38
    CCC,opened,10.30,100,0,reference,opened,10.00,100,0,reference,-0.30,-291.26
    """
  expect day_of(symbol_rows, fits, order_rows)
      .run("--what-if reference=close,tie=pressure,search=collar,collar=1.5")
    == CommandResult { stdout: what_if_results(expected) }
}

test "a tie on both sides with no reference gets one warning" with scenarios {
  symbol_rows = "NEW,0.01,9,11,10\nA,0.01,9,11,10"
  fits = [fit("A", intercept: 0.08)]
  order_rows = "NEW,buy,10.10,100\nNEW,sell,9.90,100\nA,buy,10.10,100\nA,sell,9.90,100"
  expected = """
    NEW,undecided,,,,no_reference,undecided,,,,no_reference,,
    A,opened,10.08,100,0,reference,opened,10.05,100,0,collar,-0.03,-29.76
    """
  expect day_of(symbol_rows, fits, order_rows).run("--what-if collar=0.5")
    == CommandResult { exit_code: 1, stderr: undecided("NEW"), stdout: what_if_results(expected) }
}

test "a bad change is quoted before any file is read" with scenarios {
  expect sample_day.run("--what-if tie=pressure,collar=100.01", orders: "nowhere") == refusal(
    "--what-if: the change \"collar=100.01\" must have a percentage from 0 to 100, with up to 2 decimal places"
  )

  expect sample_day.run("--what-if=") == refusal("--what-if: the change \"\" is empty")
}

test "several --what-if options count as one list" with scenarios {
  combined = sample_day.run("--what-if collar=0.1,reference=close")
  expect combined.exit_code == 0
  expect sample_day.run("--what-if collar=0.1 --what-if reference=close") == combined
  expect sample_day.run("--what-if collar=1 --what-if collar=2")
    == refusal("--what-if: the change \"collar=2\" repeats an earlier one")
}

test "a summary counts each symbol once, and warns and exits as the rows do" with scenarios {
  symbol_rows = """
    AAA,0.01,9,11,10
    BBB,0.01,9,11,10
    CCC,0.01,9.95,10.05,10
    DDD,1,5,15,10.50
    EEE,0.05,9,11,10.03
    FFF,1,5,15,10.50
    GGG,0.01,9,11,10
    HHH,0.01,9,11,10
    III,0.01,9,11,10
    """
  order_rows = """
    AAA,buy,10.50,300
    AAA,sell,10.50,200
    AAA,sell,10.10,100
    BBB,buy,10.50,100
    BBB,sell,10.50,100
    CCC,buy,10.20,700
    CCC,sell,10.20,700
    DDD,buy,11,100
    DDD,sell,11,100
    EEE,sell,market,300
    EEE,buy,9.50,200
    EEE,buy,10.00,100
    FFF,buy,9,100
    FFF,sell,11,100
    GGG,buy,10,100
    GGG,sell,10,100
    HHH,buy,10.60,900
    HHH,sell,10.40,900
    III,buy,10,100
    III,sell,10,100
    """
  expect day_of(symbol_rows, [fit("EEE")], order_rows).run("--what-if collar=2 --summary")
    == CommandResult {
      exit_code: 1,
      stderr: undecided("HHH"),
      stdout: summary_results("9,1,1,2,1,2,1,1,100,163.53,368.42"),
    }
}

test "a summary's volume can be more than an Int holds" with scenarios {
  symbol_rows = """
    AAA,0.01,9,11,10
    BBB,0.01,9,11,10
    """
  order_rows = """
    AAA,buy,12,9223372036854775807
    AAA,sell,12,9223372036854775807
    BBB,buy,12,9223372036854775807
    BBB,sell,12,9223372036854775807
    """
  expect day_of(symbol_rows, [], order_rows).run("--what-if collar=100 --summary")
    == CommandResult { stdout: summary_results("2,0,0,0,2,0,0,0,18446744073709551614,,") }
}

test "a day with no symbols has a summary" with scenarios {
  expect day_of("", [], "").run("--what-if tie=pressure --summary")
    == CommandResult { stdout: summary_results("0,0,0,0,0,0,0,0,0,,") }
}

test "a summary needs changes" with scenarios {
  expect sample_day.run("--summary") == refusal("--summary needs --what-if (see --help)")
}
