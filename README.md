# uncross

Replays a day's opening auctions from recorded order files. For each symbol it finds the prices that execute the most volume, and then those that leave the smallest imbalance. If several are still tied, it asks a Python fair-value model for a reference price and takes the tied price nearest to it. The price is then clamped inside the symbol's collar.

## Running it
Building needs Python 3.11 or later and a C compiler. To run it elsewhere, copy the whole of out/.

    stet release -o out/uncross
    out/uncross --symbols testdata/day/symbols.csv --model testdata/day/model.json testdata/day/orders.csv

That prints a row for each symbol, in the order of the symbols file:

    symbol,status,price,volume,imbalance,rule
    ACME,opened,10.02,200,100,volume
    BOLT,opened,20.02,500,0,imbalance
    CORK,opened,30.03,400,0,reference
    DYNE,opened,42.00,200,700,collar
    ELMS,unopened,,0,,no_cross
    FERN,unopened,,0,,collar

The imbalance is positive if buyers are left over, and negative if sellers are.

| Status | Rule | Meaning |
|-|-|-|
| opened | volume | Only this price executes the most volume. |
| opened | imbalance | Of those that do, only this one leaves the smallest imbalance. |
| opened | pressure | With `tie=pressure` only. Every tied price leaves the same side over, and this is the highest for buyers or the lowest for sellers. |
| opened | reference | It's the tied price nearest the reference, or the lower of two that are equally near. |
| opened | close | With `--fallback close` only. The model had no price, and this is the tied price nearest the previous close, or the lower of two. |
| opened | collar | The collar moved the price, or left only one of the tied prices. |
| unopened | no_cross | No orders cross. |
| unopened | collar | Orders cross, but nothing trades inside the collar. |
| undecided | no_reference | There's a tie, and the model gave no reference. Standard error says why. |

It exits with 0, or with 1 if a symbol is undecided, 2 if an input is bad or the model couldn't be loaded, 3 if the output couldn't be written and 101 if the program itself failed.

## Falling back on the previous close
A new listing has no coefficients yet, and a penny stock's formula can come out negative. With `--fallback close`, if a tie needs the model's reference and the model has no price, the previous close, exactly as written, takes its place. The winner is clamped as usual. The symbol is opened, so it doesn't make the exit 1, but it still gets one warning:

    uncross: NEWCO falls back on its previous close: LookupError: the model file has no coefficients for this symbol

**A model that's lost isn't replaced by the close.** If it crashes or freezes in all of a symbol's tries, can't be reloaded or has been given up on, the tie is still undecided, since the model might have chosen another price (see NOTES.md).

Any other value than `close` is bad input. The model file is still required, and has to be well formed.

## Changing the rules
`--what-if CHANGES` uncrosses each symbol both by today's rules and by changed ones. CHANGES is one or more of these, separated by commas, in any order. One that's empty, unknown, repeated or out of range is bad input.

| Change | Meaning |
|-|-|
| `collar=P` | The collar runs from exactly P percent below the previous close to P percent above it, but never past 10,000,000,000. P is from 0 to 100, with up to two decimal places. If it holds no whole tick, crossing orders leave the symbol unopened, by `collar`. |
| `search=collar` | Only the collar's ticks compete, so nothing is clamped. |
| `tie=pressure` | If every tied price leaves buyers over, the highest wins. If every one leaves sellers over, the lowest does. The winner is then clamped. Other ties go on to the reference. |
| `reference=close` | The previous close, exactly as written, replaces the model's reference. |

Adding `--what-if collar=10,reference=close` to the command above prints:

    symbol,status,price,volume,imbalance,rule,new_status,new_price,new_volume,new_imbalance,new_rule,move,move_bps
    ACME,opened,10.02,200,100,volume,opened,10.02,200,100,volume,0.00,0.00
    BOLT,opened,20.02,500,0,imbalance,opened,20.02,500,0,imbalance,0.00,0.00
    CORK,opened,30.03,400,0,reference,opened,30.00,400,0,reference,-0.03,-9.99
    DYNE,opened,42.00,200,700,collar,opened,44.00,200,700,collar,2.00,476.19
    ELMS,unopened,,0,,no_cross,unopened,,0,,no_cross,,
    FERN,unopened,,0,,collar,unopened,,0,,collar,,

`move` is the new price minus today's. `move_bps` is that in ten-thousandths of today's price, with halves rounded away from zero. Both are empty unless the symbol opens both ways.

The model is asked once about a symbol if either side needs its reference. If it gives none, only a side that needs it is undecided, and the exit is 1. With `--fallback close`, each side that needs it falls back as above, with one warning for both, and counts as opened. The changed side of `reference=close` doesn't need the model, so its rule stays `reference`.

Adding `--summary` as well prints one row in place of those, with the same warnings and exit:

    symbols,up,down,same,gained,lost,unopened,undecided,volume_change,mean_bps,max_bps
    6,1,1,2,0,0,2,0,0,121.55,476.19

A symbol is `undecided` if either side is. Otherwise it's `gained` if it opens only under the changes, `lost` if only today, `unopened` if neither way, and else goes by the sign of its move. `volume_change` leaves out undecided symbols. `mean_bps` and `max_bps` are of the `move_bps` values as printed, without signs and with zeros included, and are empty if there are none.

## The files
- **Symbols** are CSV with the columns `symbol`, `tick`, `collar_low`, `collar_high` and `previous_close`.
- **Orders** are one or more CSV files with the columns `symbol`, `side` (`buy` or `sell`), `price` (a limit, or `market`) and `quantity`. A file that's named twice is refused, and so is one that's moved or replaced before its turn to be read.
- **The model** is a JSON object that gives each symbol an `intercept`, a `close` and a `pressure`. With `buys` and `sells` as the total quantities of the symbol's orders, src/fair_value.py returns

      intercept + close * previous_close + pressure * (buys - sells) / (buys + sells)

Prices are read by their value, so `1e+05` is 100000. `--symbols` and `--model` can each be given only once.

The coefficients, the previous close and the model's price pass through floats, so each is exact up to 15 significant digits. Beyond that, a tie can go to another tick than exact arithmetic would choose. With a tick of 0.000001, a reference of 9999999999.999997 opens at 9999999999.999996.

The model's file is read once, at the start. If Python crashes, the model is reloaded from those bytes and the replay carries on from the same symbol, whatever has become of the file. If it doesn't answer in 10 seconds, it's killed and replaced in the same way. Finding its process needs Linux's /proc. Without that, a frozen model leaves the remaining ties undecided. A crash or a freeze in the moment when Python first starts, before it loads the model, ends the run with 2 (see NOTES.md).

If the model can't be loaded again, as when the program itself has been moved or rebuilt, it's given up on after about a second. The remaining ties are then undecided, with one warning each.

## What's proved
The *best prices* are those with the most volume and then the smallest imbalance, of all ticks inside the collar or outside it. With `search=collar` they're the best of the collar's ticks. For any symbol's orders, tick, collar and reference, by today's rules or changed ones:
- The opening price lies inside the collar and sits on a whole tick, and its volume and imbalance are those of the orders at that price.
- No other tick in the collar executes more volume, or as much with a smaller imbalance.
- Of the best prices in the collar, the one nearest the reference wins, or the lower of two that are equally near. But with `tie=pressure` the highest of them wins if all the best prices leave buyers over, and the lowest if all leave sellers over.
- If none of the best prices lies in the collar, the opening price is the collar's edge that's nearer to them. The reference then plays no part, even if other ticks in the collar have the same volume and imbalance.
- The rule that's named for an opened symbol is the one in the table above. `close` is covered below.
- A symbol is unopened exactly when nothing can trade at any tick in its collar, which includes every symbol with no crossing orders.
- A symbol is only undecided if two of the best prices lie in its collar, pressure doesn't choose, and there's no reference.
- A reference only chooses among tied prices. It can't change the volume, the size of the imbalance or whether the symbol opens.
- Working out the price always finishes, and never panics.

For any replay that finishes:
- Adding an order counts it in its own symbol's book, at just the prices that its limit allows.
- Two order files are taken for the same one exactly when their device and inode match. Looking those up, and then refusing the later name, are only tested.
- Each symbol is decided once, by the rules above.

In such a replay, whatever the model does:
- It's only asked about a tie, and is told that symbol's previous close, as a float, and total quantities.
- Its reference is always made from a finite, positive price that it gave for that symbol. Without one, the tie is left undecided, unless `--fallback close` settles it. That rounding the price to a reference keeps the same tick nearest is only tested.
- A price that it gives in time is always used, unless the call panics.
- It's only reported as failing if a call to it, or a reload, did fail.
- It gets at most three tries at a symbol, and all three before it's reported as crashed or late.
- A try at a symbol kills Python if it's counted as late, and otherwise doesn't.
- It's no longer asked once the count of timeouts in a row reaches three, or once a symbol has lost it and three more tries just to load it have all failed, and for no other reason. That the day starts with neither against it is only tested.
- Its first load gets at most three tries, and only gets fewer if it loads or is refused.
- Its file is checked to be a regular file before it's first loaded, and every load in a day is given the same bytes.

With `--what-if`:
- The changed side's collar is the listed one, or with `collar=P` holds exactly the allowed prices that are whole ticks within P percent of the previous close. A new price lies in that collar, and no other tick there executes more volume.
- With `reference=close`, the changed side's reference is exactly the previous close, and that side is never undecided.
- Each symbol is compared once. Both sides get the same orders and the same answer from the model, and today's side is worked out as in a plain run.
- The model is asked once about a symbol if either side needs it, and otherwise never. A side that doesn't need it has the same outcome whatever the model does.
- A move is exactly the new price minus today's, and its basis points are rounded to the nearest hundredth, with halves away from zero.
- Adding a symbol to the summary counts it once, under the right one of the seven headings.

Reading CHANGES, adding up the summary, and its volume, mean and largest move are only tested.

With `--fallback close`, in a plain run and on each side of `--what-if`:
- Only a result that would be undecided without it changes.
- If the model is reported as giving an error or a bad price, the tie is settled with exactly the previous close as its reference. The rule is then `close` in place of `reference`.
- That price is a whole tick inside that side's collar, and no other tick there executes more volume.
- If the model is reported as crashed, late or given up on, the tie stays undecided.

**Checked on every call:** the model's price is finite and positive. The proofs rely on that check.

**Only tested,** though the rules above depend on it:
- **Reading the input.** That covers the command line, the symbols file, the value of a price as it's written, noticing that an order file has been moved or replaced, and adding each valid order exactly once. It also covers choosing today's rules when no change is asked for.
- **Noticing what went wrong with the model.** That covers telling a crash from a bad price, and counting a try as late after 10 seconds, even in a reload. So it isn't proved that a frozen Python is always killed, or that a crash never leads to the previous close.
- **Recovering.** That covers surviving a crash or a freeze, killing Python and no other process, and how soon the day ends if the model can't come back.
- **The Python model** and its formula.
- **Writing the output.** The proofs end at each symbol's results and move. They don't cover the figures as printed, the warnings or the exit code.

The scripts in test/ compare a day of 5,000 symbols with a second implementation of the rules, today's and with each combination of changes, with and without `--fallback close`. They also make the real Python crash many times in a day, give bad prices, answer late and freeze, in its first load too, and they suspend a replay. Others move, replace and edit the order files, the model's file and the program itself during a run. slow/give_up.py freezes it at every call, which takes 90 seconds, so run that one by hand.
