# uncross

Replays a day's opening auctions from recorded order files. For each symbol it finds the prices that execute the most volume, and then those that leave the smallest imbalance. If several are still tied, it asks a Python fair-value model for a reference price and takes the tied price nearest to it. The price is then clamped inside the symbol's collar.

## Running it
Building needs Python 3.11 or later and a C compiler. To run it elsewhere, copy the whole of out/.

    stet release -o out/uncross
    out/uncross --symbols testdata/day/symbols.csv --model testdata/day/model.json testdata/day/orders.csv

That prints a row for each symbol, in the order of the symbols file:

    symbol,status,price,volume,imbalance,rule
    ACME,opened,10.02,200,100,volume
    BOLT,opened,20.02,500,0,imbalance
    CORK,opened,30.03,400,0,reference
    DYNE,opened,42.00,200,700,collar
    ELMS,unopened,,0,,no_cross
    FERN,unopened,,0,,collar

The imbalance is positive if buyers are left over, and negative if sellers are.

| Status | Rule | Meaning |
|-|-|-|
| opened | volume | Only this price executes the most volume. |
| opened | imbalance | Of those that do, only this one leaves the smallest imbalance. |
| opened | reference | It's the tied price nearest the reference, or the lower of two that are equally near. |
| opened | collar | The collar moved the price, or left only one of the tied prices. |
| unopened | no_cross | No orders cross. |
| unopened | collar | Orders cross, but nothing trades inside the collar. |
| undecided | no_reference | There's a tie, and the model gave no reference. Standard error says why. |

It exits with 0, or with 1 if a symbol is undecided, 2 if an input is bad or the model couldn't be loaded, 3 if the output couldn't be written and 101 if the program itself failed.

## The files
- **Symbols** are CSV with the columns `symbol`, `tick`, `collar_low`, `collar_high` and `previous_close`.
- **Orders** are one or more CSV files with the columns `symbol`, `side` (`buy` or `sell`), `price` (a limit, or `market`) and `quantity`. A file that's named twice is refused.
- **The model** is a JSON object that gives each symbol an `intercept`, a `close` and a `pressure`. With `buys` and `sells` as the total quantities of the symbol's orders, src/fair_value.py returns

      intercept + close * previous_close + pressure * (buys - sells) / (buys + sells)

The coefficients, the previous close and the model's price pass through floats, so each is exact up to 15 significant digits. Beyond that, a tie can go to another tick than exact arithmetic would choose. With a tick of 0.000001, a reference of 9999999999.999997 opens at 9999999999.999996.

If Python crashes, the model is reloaded from its file and the replay carries on from the same symbol. If it doesn't answer in 10 seconds, it's killed and replaced in the same way. Finding its process needs Linux's /proc. Without that, a frozen model leaves the remaining ties undecided. A crash or a freeze in the moment when Python first starts, before it loads the model, ends the run with 2 (see NOTES.md).

## What's proved
The *best prices* are those with the most volume and then the smallest imbalance, of all ticks inside the collar or outside it. For any symbol's orders, tick, collar and reference:
- The opening price lies inside the collar and sits on a whole tick, and its volume and imbalance are those of the orders at that price.
- No other tick in the collar executes more volume, or as much with a smaller imbalance.
- If any of the best prices lie in the collar, it's the one of those that's nearest the reference, and the lower of two that are equally near.
- If none does, it's the collar's edge that's nearer to them. The reference then plays no part, even if other ticks in the collar have the same volume and imbalance.
- The rule that's named for an opened symbol is the one in the table above.
- A symbol is unopened exactly when nothing can trade at any tick in its collar, which includes every symbol with no crossing orders.
- A symbol is only undecided if two of the best prices lie in its collar and there's no reference.
- A reference only chooses among tied prices. It can't change the volume, the size of the imbalance or whether the symbol opens.
- Working out the price always finishes, and never panics.

For any replay that finishes, whatever the model does:
- An order that's accepted counts in its own symbol's book, at just the prices that its limit allows. Splitting the files into rows, and accepting every valid row, are only tested.
- Two order files are taken for the same one exactly when their device and inode match. Looking those up, and then refusing the later name, are only tested.
- Each symbol is decided once, by the rules above. The model is only asked about a tie, and is told that symbol's previous close, as a float, and total quantities.
- A reference is always made from a finite, positive price that the model gave for that symbol. Without one, the tie is left undecided. That rounding the price to a reference keeps the same tick nearest is only tested.
- A price that the model gives in time is always used, unless the call panics. The model is only reported as refusing, giving a bad price, crashing or being late after a call or a reload that failed.
- The model gets at most three tries at a symbol, and all three before it's reported as crashed or late. Telling a crash from a bad price, surviving the crash and reloading the model are only tested.
- During the ties, Python is only killed after a try that got no answer in time, and always after one. Finding its process, and sparing all others, are only tested.
- The first load gets at most three tries, and all three unless the model is refused, which ends them. Surviving a crash or a freeze there is only tested.
- The model's file is checked to be a regular file before it's first loaded.
- The model stops being asked once three symbols in a row have timed out, and for no other reason. That a timeout comes after 10 seconds, and is always counted, is only tested.

The proofs end at each symbol's outcome, and at its name being the first cell of its row. Writing the cells as CSV is only tested.

**Checked on every call:** the model's price is finite and positive. The proofs rely on that check.

**Also only tested:** the command line, the rows and exit codes, and the Python model. The scripts in test/ compare a day of 5,000 symbols with a second implementation of the rules. They also make the real Python crash many times in a day, give bad prices, answer late and freeze, in its first load too, and they suspend a replay. slow/give_up.py freezes it at every call, which takes 90 seconds, so run that one by hand.
