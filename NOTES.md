# Notes

## Open questions
- **Should the model be allowed to come through a pipe, or have any name?** Both are refused, as the other rules below say. Nothing in the program needs that, since the file is read once and Python never sees its name, but no ticket has asked to lift it.
- **Should a model that freezes at every reload be given up on sooner?** A day whose model can't come back should end within a few seconds of a good one, and does if the reloads fail. But a frozen reload looks like a slow one until its 10 seconds are up, so such a day takes up to two minutes longer, however many ties it has.

## Rules that must always hold
With `--what-if`, these hold on both sides, each with its own collar and reference.
1. No other price in the collar executes more volume than the opening price, and none that executes as much leaves a smaller imbalance.
2. The opening price lies inside the collar, and sits on a whole tick.
3. A tie goes to the tied price nearest the reference, and to the lower of two that are equally near. If all the best prices lie outside the collar, the symbol opens at its nearer edge, or not at all. On the changed side alone, `search=collar` and `tie=pressure` outrank this rule.
4. A symbol with no crossing orders is reported as unopened, and no symbol opens at a price where nothing trades.
5. A reference price that isn't finite and positive never decides a price.
6. Losing the model halfway through doesn't restart the day, or change any symbol's result to a different price.
7. Each order file that's named counts exactly once, or the day is refused.
8. One crash or freeze of the model changes no row, whatever has become of its file or folder. There are two exceptions. One is a settled limit: if the program itself is moved or rebuilt during a run, a crash may leave the remaining ties undecided. The other is the very first start of the model's process, which takes about 30 ms and comes before any of the program's code runs. A crash just then exits with 2, and so does a freeze, after five minutes. Neither prints results.
9. A move comes only from the changes asked for. Both sides get the same orders and the same answer from the model, and while it keeps answering, today's columns are those of the same run without `--what-if`.
10. A new price is a whole tick inside its own collar, and no other price there executes more volume.
11. `--fallback close` changes only results that would be undecided without it.
12. A price that the previous close settles is a whole tick inside the collar, and no other price there executes more volume.
13. How a price is written never changes the answer.

## Other rules
- The order files hold the orders that are live at the auction. There are no cancels or amendments, and the order of the rows doesn't matter.
- CSV columns are found by name, and other columns are ignored. It's a settled limit that unused columns have to be valid CSV in UTF-8 too, and can't share a name. Quotes there can join rows, and a last row that's cut short can't always be noticed.
- Prices and ticks are above 0 and at most 10,000,000,000, with up to 6 decimal places. A collar's low bound may be 0. Each is read by its value, so 100000, 100000.0000000 and 1e+05 are the same. In the symbols file, spaces and tabs around a number are ignored, and one that's refused is reported with its column, and as either out of range or not a number with up to 6 places. Quantities are whole numbers, and one side of a symbol can total up to 2^63 - 1.
- Unless `search=collar` says otherwise, every price is searched, inside the collar or outside it, and the winner is then clamped. Take a collar of 9 to 11, a reference of 10, a market buy of 300, and sells of 100 at 9.50 and 1 at 500. Every tick from 9.50 to 11.00 trades the same, and the symbol opens at 11.00, by the rule `collar`.
- Ticks above the highest price allowed still count as tied, up to the 10^16th tick, on both sides. So where a market buy ties them all, `tie=pressure` opens at the collar's top by the rule `collar`, even if that top is 10,000,000,000. Only with a tick of 0.000001, which has no higher one, is the rule there `pressure`.
- Orders that cross only outside the collar leave the symbol unopened, by the rule `collar`.
- A tie with no reference is undecided, unless `--fallback close` settles it. The program doesn't guess, but finishes the day and exits with 1.
- With `--fallback close`, the previous close is the reference if the model answers with an error, such as having no coefficients, or with a price that isn't finite and positive. Any exception that Python raises and survives, even a MemoryError, counts as such an answer. The symbol opens by the rule `close`, or `collar` if that moves the price, and gets one warning.
- It's a settled limit that a lost model doesn't fall back on the close, so that rule 6 stands. If the model crashes or is late in all of a symbol's tries, can't be reloaded or is no longer asked, the tie is undecided even with `--fallback close`, and its warning is the usual one. That includes a symbol with no coefficients, since only the model knows which those are.
- Giving `--symbols` or `--model` twice is bad input, even with the same file, and the message names the option.
- `--fallback` may be repeated. Every value has to be `close`, and they're checked before any file is read.
- A collar includes its bounds. They needn't be whole ticks, but at least one whole tick has to lie between them in the symbols file. A collar from `collar=P` may hold none.
- Bad input stops the replay before any result is printed. That includes a limit that's empty or off the tick, an order for an unlisted symbol, a symbol that's listed or fitted twice, and a malformed model file.
- Two names of one order file, even links, are bad input, and the later name is reported. Separate files with equal contents all count, as do equal rows. Every order file has to exist before the first is read.
- An order file's name means the file that it meant before any orders were read. If that file has been moved, replaced, cut short or rewritten by its turn, that's bad input, and the name is reported. Rows that have been added to its end count, and so does a rewrite in place that only adds rows, since it looks the same. Once a file has been read, anything may happen to it.
- A price is printed with as many decimal places as its tick has.
- The model is only asked when two or more tied prices lie inside the collar, so other symbols need no coefficients. With `--what-if` it's asked once if either side needs it, and a tie that pressure or `reference=close` settles doesn't. If it gives no reference, only a side that needs one is undecided or falls back, and the symbol gets one warning.
- The model's inputs and its price are floats, which is precise enough. README.md gives their limit.
- The model works in decimals, so that a float's error doesn't decide between two ticks that are equally near.
- A price that the model returns past the halfway point between two ticks goes to the higher, however little it's past. One above 10,000,000,000 counts as that much.
- A formula that isn't finite and positive gives its symbol no reference, with one warning and nothing else on standard error.
- The model has to be a regular file. It's read once, before the symbols, and every reload uses those bytes. The symbols and orders may come through pipes.
- The model's path has to be UTF-8, without a line break or the private characters near U+10FEFF that Stet uses to escape other bytes. Any other is bad input, though a link to it works.
- A symbol gets three tries at a model that crashes or doesn't answer in time.
- If all three end in a crash or a failed reload, the model gets three more tries just to load, half a second apart. If it loads, the day goes on, however many symbols in a row have crashed it. Otherwise it's no longer asked, and each remaining tie is undecided, with one warning that the model has stopped answering. A reload that freezes still takes its 10 seconds.
- Each try has 10 seconds, including any reload. A pause of the whole replay counts as one second at most. When a try runs out of time, Python is killed, and the next try starts it again. A symbol has timed out if none of its three tries got an answer, and any of them ran out of time. After three symbols in a row have timed out the model is no longer asked, so the remaining ties are undecided.
- The program doesn't wait for Python to end, so a crash or a freeze after its last answer has no effect.
- The model's first load has three tries too, of 10 seconds each. If all fail, the program exits with 2, prints no results and names the model file. A malformed model is refused at the first try.
- If the helper process that starts Python is killed, the program may exit with 101.
- `collar=P` replaces the listed collar, so it can be wider. P is read as prices are, by its value, so 1.500 and 15e-1 are both 1.5.
- `tie=pressure` looks at all the tied prices, including any outside the collar, unless `search=collar` leaves those out.
- Several `--what-if` options count as one list. A change is repeated if its name is, even with another value. The changes are checked before any file is read.
- Symbols that only the changed side asks about count toward the three timeouts in a row.
