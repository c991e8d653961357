# Reviews

## 2027-01-07, of commit 34e7c73
I found four bugs. None opens a symbol at a wrong price.

What I tried, all through the built program:
- 144,000 rows against a separate implementation in exact fractions, with every combination of changes, with and without `--fallback close`, and their summaries, warnings and exits. They had odd ticks, market orders, halfway references and quantities near the limit. All agreed, as did the 23 given cases.
- Odd CSV, numbers, symbols, file names, models and options, along with pipes, links, a full or closed output and a slow reader of the warnings.
- Killing and freezing Python, and changing, replacing or moving the model's file during a run.
- 100,000 ties, 3,000,000 orders in one symbol and 5,000 order files. Each took under 4 seconds.

### Bugs, worst first
Unless it says otherwise, each runs `uncross --symbols s.csv --model m.json o.csv` on these files, which on a good day print `A,opened,10.03,100,0,reference`:

    s.csv   symbol,tick,collar_low,collar_high,previous_close
            A,0.01,9,11,10
    o.csv   symbol,side,price,quantity
            A,buy,10.10,100
            A,sell,9.90,100
    m.json  {"A":{"intercept":0.03,"close":1,"pressure":0}}

To act in the middle of a run, give a named pipe in place of o.csv, open it for writing, act, and then write the orders to it. Python is the program's grandchild.

1. **If the folder is renamed during a run, one crash loses the rest of the day.**
   - Input: run it in day/, and meanwhile `mv ../day ../done` and `kill -9` Python once.
   - Right answer: the good day's row, and exit 0. m.json is unchanged and still readable by the name that was given, so rule 8 in NOTES.md says that one crash changes no row. The rename alone and the crash alone each give that answer.
   - It printed `A,undecided,,,,no_reference` and exited with 1, after `m.json: PermissionError: [Errno 13] Permission denied` three times. With 5,000 tied symbols, all 5,000 were undecided. The same happens if `--model` names a link that's pointed at an identical copy before the crash.
2. **After a crash, a model file that has changed makes the replay take minutes.**
   - Input: many symbols like A, each with coefficients in full precision (1.3 MB for 12,000). During the run, append a newline to m.json and `kill -9` Python once.
   - Right answer: the remaining ties undecided, as NOTES.md says, in about the time of a good day. The 12,000 take 0.6 s with the crash alone.
   - It gave those rows, but took 11 s for 5,000 symbols and 59 s for 12,000. I stopped 30,000 after 400 s, on a machine that was also running other cases, with no result printed. It also repeats "the model file has changed" three times for each symbol, which made 48,001 lines of standard error for the 12,000.
3. **A file is refused if two columns that the program doesn't use share a name.**
   - Input: o.csv with the header `symbol,side,price,quantity,note,note`, and two more cells in each row, as a join of two tables might give.
   - Right answer: the good day's row, since NOTES.md says that other columns are ignored.
   - It exited with 2 and `line 1: two columns have the same name`.
4. **A model that's redirected from a file is said to have changed.**
   - Input: `--model /dev/stdin < m.json`.
   - Right answer: the good day's row, since it's a regular file and nothing has changed it, or else a refusal that gives the true reason.
   - It exited with 2 and `the model file has changed since the replay began`. `--model /dev/fd/3 3< m.json` is refused with `No such device or address`.

### For the owner to decide
- **A second `--model` or `--symbols` silently replaces the first.** With `--model m.json --model empty.json --fallback close`, A opens at 10.00 by `close`, with its warning and exit 0. Several order files and `--what-if` options add up, so a user may expect these to.
- **An order file that's cut short inside its last quantity is accepted.** Without its last three bytes, o.csv gives a volume of 1 in place of 100, with exit 0 and no warning. Only the missing final newline shows it.
- **A lost model doesn't fall back on the close,** though the ticket says to whenever the model gives no reference. This is the open question in NOTES.md. In bug 2, every remaining tie is undecided even with `--fallback close`.
- **With `--fallback close`, a mistake in the model looks like a new listing.** If m.json spells the symbol `"A "`, or is `{}`, A opens at 10.00 in place of 10.03, with its warning and exit 0. `--summary` doesn't count such symbols. NOTES.md says that a MemoryError falls back too, which would break rule 6. I couldn't cause one by limiting Python's memory.
- **One share far outside the collar can move the price across it.** The example in NOTES.md does open at 11.00, with a reference of 10 and the same volume and imbalance from 9.50 up.
- **Two faults still cost the whole day,** as NOTES.md says. Killing Python as it first starts exited with 2, and killing its helper exited with 101. Neither printed results.
- **A reference of 16 digits can miss by a tick,** as README.md says. A close of 9999999999.999997 opens at 9999999999.999996 through the model, and at 9999999999.999997 through `--fallback close`.
