# Notes

There are no open questions about the spec.

## Rules that must always hold
With `--what-if`, these hold on both sides, each with its own collar and reference. They also hold where the previous close stands in for the reference.
1. No other price in the collar executes more volume than the opening price, and none that executes as much leaves a smaller imbalance.
2. The opening price lies inside the collar, and sits on a whole tick.
3. A tie goes to the tied price nearest the reference, and to the lower of two that are equally near. If all the best prices lie outside the collar, the symbol opens at its nearer edge, or not at all. On the changed side alone, `search=collar` and `tie=pressure` outrank this rule.
4. A symbol with no crossing orders is reported as unopened, and no symbol opens at a price where nothing trades.
5. A reference price that isn't finite and positive never decides a price.
6. Losing the model halfway through doesn't restart the day, or change any symbol's result to a different price.
7. Each order file that's named counts exactly once, or the day is refused.
8. One crash or freeze of the model changes no row, whatever has become of its file or folder. The only exceptions are the two that "Settled limits" marks.
9. A move comes only from the changes asked for. Both sides get the same orders and the same answer from the model, and while it keeps answering, today's columns are those of the same run without `--what-if`.
10. `--fallback close` changes only results that would be undecided without it.
11. How a price is written never changes the answer.

## Other rules

### The command line
- A second `--symbols` or `--model` is bad input even with the same file, and the message names the option.
- Several `--what-if` options count as one list, in which a change is repeated if its name is, even with another value. `--fallback` may be repeated, and every value has to be `close`. Both options are checked before any file is read.
- The P of `collar=P` is read by its value, so 1.500 and 15e-1 are both 1.5.

### The files
- Bad input stops the replay before any result is printed. That includes a limit that's empty or off the tick, an order for an unlisted symbol, a symbol that's listed or fitted twice, and a malformed model file.
- The model is read before the symbols. The symbols and orders may come through pipes.
- The order files hold the orders that are live at the auction. There are no cancels or amendments, and the order of the rows doesn't matter.
- CSV columns are found by name, and other columns are ignored.
- Prices and ticks are above 0 and at most 10,000,000,000, with up to 6 decimal places. A collar's low bound may be 0. Quantities are whole numbers, and one side of a symbol can total up to 2^63 - 1.
- In the symbols file, spaces and tabs around a number are ignored. One that's refused is reported with its column, and as either out of range or not a number with up to 6 places.
- A collar includes its bounds. They needn't be whole ticks, but in the symbols file at least one whole tick has to lie between them.
- Every order file has to exist before the first is read. Two names of one file, even links, are bad input, and the later name is reported. Separate files with equal contents all count, as do equal rows.
- An order file's name means the file that it meant before any orders were read. If that file has been moved, replaced, cut short or rewritten by its turn, that's bad input, and the name is reported. Rows that have been added to its end count, and so does a rewrite in place that only adds rows, since it looks the same. Once a file has been read, anything may happen to it.

### The price
- Unless `search=collar` says otherwise, every price is searched, inside the collar or outside it, and the winner is then clamped. Take a collar of 9 to 11, a reference of 10, a market buy of 300, and sells of 100 at 9.50 and 1 at 500. Every tick from 9.50 to 11.00 trades the same, and the symbol opens at 11.00, by the rule `collar`. `tie=pressure` likewise looks at the tied prices outside the collar too.
- Ticks above the highest price allowed still count as tied, up to the 10^16th tick, on both sides. So where a market buy ties them all, `tie=pressure` opens at the collar's top by the rule `collar`, even if that top is 10,000,000,000. Only with a tick of 0.000001, which has no higher one, is the rule there `pressure`.
- A price is printed with as many decimal places as its tick has.

### The model
- **When it's asked.** It's asked only if two or more tied prices lie inside the collar, so other symbols need no coefficients. A tie that pressure or `reference=close` settles doesn't need it.
- **Its price.** It works in decimals, so that a float's error doesn't decide between two ticks that are equally near. A price past the halfway point between two ticks goes to the higher, however little it's past. One above 10,000,000,000 counts as that much.
- **Tries.** The first load gets three tries, and so does each symbol. A try has 10 seconds, including any reload, and a pause of the whole replay counts as one second at most. When a try runs out of time, Python is killed. Only a try that gets no answer is followed by another, which starts Python again, so a malformed model is refused at the first. If the first load uses up its tries, the program exits with 2, prints no results and names the model file.
- **Giving up.** A symbol that uses up its tries has timed out if any of them ran out of time, and has otherwise crashed the model. The model is given up on for two reasons, and each remaining tie then gets a warning that it has stopped answering.
  - Three symbols in a row have timed out, counting those that only the changed side asks about.
  - A symbol has crashed it, and it then fails three more tries just to load, half a second apart. If it loads, the day goes on, however many symbols in a row have crashed it.
- **No reference.** A tie that needs a reference and gets none has one warning, and the day goes on. What `--fallback close` does depends on the reason.
  - The model *has no price* if it answers with an error, or with a price that isn't finite and positive. Any exception that Python raises and survives counts, even a MemoryError. The close then stands in. A formula that isn't finite and positive prints nothing on standard error but that warning.
  - The model is *lost* if the symbol has timed out or crashed it, or it has been given up on. The tie is then undecided, with the usual warning, so that rule 6 stands. That includes a symbol with no coefficients, since only the model knows which those are.
- **The end.** The program doesn't wait for Python to end, so a crash or a freeze after its last answer has no effect.

### Settled limits
- The model has to be a regular file with a plain name, by choice. Its path has to be UTF-8, without a line break or the private characters near U+10FEFF that Stet uses to escape other bytes. Any other is bad input, though a link to it works.
- A model that freezes at every reload may make the day up to two minutes longer, however many ties it has, since each frozen try takes its 10 seconds.
- If the program itself is moved or rebuilt during a run, a crash may leave the remaining ties undecided. This is an exception to rule 8.
- The very first start of the model's process takes about 30 ms, and comes before any of the program's code runs. A crash just then exits with 2, and so does a freeze, after five minutes. Neither prints results. This is the other exception to rule 8.
- If the helper process that starts Python is killed, the program may exit with 101.
- Unused CSV columns have to be valid CSV in UTF-8 too, and can't share a name. Quotes there can join rows, and a last row that's cut short can't always be noticed.
