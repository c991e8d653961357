# uncross

`uncross` replays a day's opening auctions from recorded order files, so that market researchers can see how a change to the rules would have moved prices.

In an opening auction, the orders to buy and sell a stock are collected before trading starts, and all that can trade do so at one price. Each stock is known by its *symbol*, and has a tick and a collar. The *tick* is the step between its allowed prices, such as 0.01. The *collar* is the range in which it may open, such as 9.50 to 10.50.

For each symbol, the program chooses the opening price in four steps:
1. It finds the prices with the most *volume*, which is the number of shares that would trade.
2. Of those, it keeps the ones with the smallest *imbalance*, which is the number of shares that would be left over at that price. These are the *best prices*.
3. If several are tied, it asks a fair-value model, written in Python, for a *reference* price. The tied price nearest the reference wins, or the lower of two that are equally near.
4. If the winner lies outside the collar, it's *clamped*, which moves it to the nearest tick inside.

## Replaying a day
A replay needs three kinds of file. These samples are in testdata/day/.

**The symbols file,** symbols.csv, gives each symbol's tick, its collar and the price at which it last closed.

    symbol,tick,collar_low,collar_high,previous_close
    ACME,0.01,9.50,10.50,10.00
    BOLT,0.01,19.00,21.00,20.00
    CORK,0.01,28.50,31.50,30.00
    DYNE,0.05,38.00,42.00,40.00
    ELMS,0.01,47.50,52.50,50.00
    FERN,0.01,57.00,63.00,60.00

**An order file,** such as orders.csv, has a row for each order. Its price is a limit, which is the most that a buyer will pay or the least that a seller will take, or else `market`, which accepts any price. A day may have several order files. Prices are read by their value, so `1e+05` is 100000.

    symbol,side,price,quantity
    ACME,buy,10.02,300
    ACME,sell,10.02,200
    BOLT,buy,20.02,500
    BOLT,buy,20.01,100
    BOLT,sell,20.00,500
    CORK,buy,30.10,400
    CORK,sell,29.90,400
    DYNE,buy,market,900
    DYNE,sell,41.00,200
    DYNE,sell,45.00,700
    ELMS,buy,49.90,100
    ELMS,sell,50.10,100
    FERN,buy,70.00,100
    FERN,sell,69.00,100

**The model file,** model.json, gives each symbol's fitted coefficients.

    {
      "ACME": {"intercept": 0.01, "close": 0.999, "pressure": 0.04},
      "BOLT": {"intercept": -0.02, "close": 1.001, "pressure": 0.07},
      "CORK": {"intercept": 0.035, "close": 1.0, "pressure": 0.12},
      "DYNE": {"intercept": 0.1, "close": 0.998, "pressure": 0.2},
      "ELMS": {"intercept": 0.0, "close": 1.0, "pressure": 0.15},
      "FERN": {"intercept": 0.05, "close": 1.002, "pressure": 0.3}
    }

With `buys` and `sells` as the total quantities of a symbol's orders, its reference is

    intercept + close * previous_close + pressure * (buys - sells) / (buys + sells)

To build the program and replay that day, run these commands in the project's folder. Building needs Stet, Python 3.11 or later and a C compiler. To run the program elsewhere, copy the whole of out/.

    stet release -o out/uncross
    out/uncross --symbols testdata/day/symbols.csv --model testdata/day/model.json testdata/day/orders.csv

The second command prints a row for each symbol, in the order of the symbols file:

    symbol,status,price,volume,imbalance,rule
    ACME,opened,10.02,200,100,volume
    BOLT,opened,20.02,500,0,imbalance
    CORK,opened,30.03,400,0,reference
    DYNE,opened,42.00,200,700,collar
    ELMS,unopened,,0,,no_cross
    FERN,unopened,,0,,collar

For example, CORK trades 400 shares at every price from 29.90 to 30.10. Its reference is 30.035, which is as near to 30.03 as to 30.04, so it opens at the lower.

The imbalance is positive if buyers are left over, and negative if sellers are. The last column names the rule that decided the price.

| Status | Rule | Meaning |
|-|-|-|
| opened | volume | Only this price executes the most volume. |
| opened | imbalance | Of those that do, only this one leaves the smallest imbalance. |
| opened | reference | It's the tied price nearest the reference, or the lower of two that are equally near. |
| opened | collar | The collar moved the price, or left only one of the tied prices. |
| opened | pressure | The change `tie=pressure` chose it from the tied prices (see "Changing the rules"). |
| opened | close | The model had no price, and `--fallback close` chose the tied price nearest the previous close, or the lower of two. |
| unopened | no_cross | No orders cross, which means that no buyer and seller would trade at any price. |
| unopened | collar | Orders cross, but nothing trades inside the collar. |
| undecided | no_reference | There's a tie, and the model gave no reference. Standard error says why. |

The program exits with 0, or with 1 if a symbol is undecided, 2 if an input is bad or the model couldn't be loaded, 3 if the output couldn't be written and 101 if the program itself failed. NOTES.md has the finer rules, such as which inputs are bad.

## Changing the rules
`--what-if CHANGES` runs each auction both by today's rules and by changed ones, which are the two *sides* of the comparison. CHANGES is one or more of these, separated by commas, in any order. A change that's empty, unknown, repeated or out of range is bad input.

| Change | Meaning |
|-|-|
| `collar=P` | The listed collar is replaced by one that runs from exactly P percent below the previous close to P percent above it, but never past 10,000,000,000. P is from 0 to 100, with up to two decimal places. If that collar holds no whole tick, crossing orders leave the symbol unopened, by `collar`. |
| `search=collar` | Only the collar's ticks compete to be the best prices, so nothing is clamped. |
| `tie=pressure` | If every tied price leaves buyers over, the highest wins. If every one leaves sellers over, the lowest does. The winner is then clamped. Other ties go on to the reference. |
| `reference=close` | The previous close, exactly as written, replaces the model's reference. The rule is still named `reference`. |

Adding `--what-if collar=10,reference=close` to the command above prints:

    symbol,status,price,volume,imbalance,rule,new_status,new_price,new_volume,new_imbalance,new_rule,move,move_bps
    ACME,opened,10.02,200,100,volume,opened,10.02,200,100,volume,0.00,0.00
    BOLT,opened,20.02,500,0,imbalance,opened,20.02,500,0,imbalance,0.00,0.00
    CORK,opened,30.03,400,0,reference,opened,30.00,400,0,reference,-0.03,-9.99
    DYNE,opened,42.00,200,700,collar,opened,44.00,200,700,collar,2.00,476.19
    ELMS,unopened,,0,,no_cross,unopened,,0,,no_cross,,
    FERN,unopened,,0,,collar,unopened,,0,,collar,,

`move` is the new price minus today's. `move_bps` is that in basis points, or ten-thousandths of today's price, with halves rounded away from zero. Both are empty unless the symbol opens both ways.

Adding `--summary` as well prints one row in place of those, with the same warnings and exit:

    symbols,up,down,same,gained,lost,unopened,undecided,volume_change,mean_bps,max_bps
    6,1,1,2,0,0,2,0,0,121.55,476.19

A symbol is `undecided` if either side is. Otherwise it's `gained` if it opens only under the changes, `lost` if only today, `unopened` if neither way, and else goes by the sign of its move. `volume_change` leaves out undecided symbols. `mean_bps` and `max_bps` are of the `move_bps` values as printed, without signs and with zeros included, and are empty if there are none.

## When the model gives no reference
A new listing has no coefficients yet, and a penny stock's formula can come out negative. Such a symbol's tie is undecided, unless you add `--fallback close`. The previous close, exactly as written, then takes the reference's place, and the winner is clamped as usual. The model file is still required. The symbol is opened, so it doesn't make the exit 1, but it gets a warning:

    uncross: NEWCO falls back on its previous close: LookupError: the model file has no coefficients for this symbol

With `--what-if`, the model is asked once for both sides. Only a side that needs its reference is undecided or falls back, and the symbol gets one warning.

If Python crashes, or doesn't answer in 10 seconds, it's replaced, and the replay carries on from the same symbol. The model's file is read only once, so the same model is reloaded whatever has become of the file. If a symbol's three tries all fail, or the model can't come back, the model is *lost*. That tie is undecided even with `--fallback close`, since the model might have chosen another price.

## Limits
- Replacing a frozen Python needs Linux's /proc. Without that, the remaining ties are undecided.
- The coefficients, the previous close and the model's price pass through floats, so each is exact up to 15 significant digits. Beyond that, a tie can go to another tick than exact arithmetic would choose. With a tick of 0.000001, a reference of 9999999999.999997 opens at 9999999999.999996.

## What's proved
`stet prove` shows that these hold for every input, once it has been read.

**The price,** by today's rules or changed ones:
- The opening price is a whole tick inside the collar. No other tick there executes more volume, or as much with a smaller imbalance.
- Ties are broken as described above. If none of the best prices lies in the collar, the price is the collar's nearer edge, whatever the reference.
- An opened symbol's volume and imbalance are those of the orders at that price, and the rule that's named is the one that decided it.
- A symbol is unopened exactly when nothing can trade inside its collar. It's undecided only if a tie inside the collar needs a reference and has none.
- A reference only chooses among tied prices. It can't change the volume, the size of the imbalance or whether the symbol opens.
- Working out a price always finishes, and never crashes.

**The day,** in any replay that finishes:
- An order that's added counts for its own symbol alone, at just the prices that its limit allows. Each symbol is decided once.
- The model is asked only about a tie, and is told that symbol's own close and quantities. Its reference comes from a price that it gave for that symbol, and a good price that comes in time is used, unless something crashes in that try.
- The model is only blamed for a try that went wrong, and Python is only killed for one that's counted as late.
- The first load, and each symbol that the model is asked about, get at most three tries, and get all three unless the model answers.
- The model is given up on only after three symbols in a row have timed out, or after a symbol has crashed it and three more tries to load it have failed. Every load is given the same bytes.

**The options:**
- With `--what-if`, both sides get the same orders and the same answer from the model, and today's side is worked out as in a plain run. `collar=P` and `reference=close` give exactly the collar and the reference described above.
- Each move and its basis points are worked out as described, and adding a symbol to the summary counts it under the right heading.
- `--fallback close` changes only results that would be undecided. It settles them by exactly the previous close if the model is reported as having no price, and never if it's reported as lost.

That the model's price is finite and positive is **checked on every call,** and the proofs rely on that check.

## What's only tested
- Reading the command line and the files is only tested. That includes the value of a number as it's written, and counting each order and each order file exactly once.
- So is the Python model's formula, and that rounding its price to a reference keeps the same tick nearest.
- So are noticing a crash or a freeze, and recovering from it. It isn't proved that a frozen Python is always killed, that no other process is, or that a crash is never taken for having no price.
- So are the summary's totals, and the figures as printed, the warnings and the exit code.

`stet test --scripts` runs the tests. The scripts in test/ compare a day of 5,000 symbols with a second implementation of the rules, with each combination of changes. They also make the real Python crash, freeze and give bad prices, and they move and edit the files during a run. slow/give_up.py freezes Python at every call, which takes 90 seconds, so run that one by hand.
