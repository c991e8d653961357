# Reviews

## 2027-01-07, of commit 34e7c73
I found four bugs. None opens a symbol at a wrong price.

What I tried, all through the built program:
- 144,000 rows against a separate implementation in exact fractions, with every combination of changes, with and without `--fallback close`, and their summaries, warnings and exits. They had odd ticks, market orders, halfway references and quantities near the limit. All agreed, as did the 23 given cases.
- Odd CSV, numbers, symbols, file names, models and options, along with pipes, links, a full or closed output and a slow reader of the warnings.
- Killing and freezing Python, and changing, replacing or moving the model's file during a run.
- 100,000 ties, 3,000,000 orders in one symbol and 5,000 order files. Each took under 4 seconds.

### Bugs, worst first
Unless it says otherwise, each runs `uncross --symbols s.csv --model m.json o.csv` on these files, which on a good day print `A,opened,10.03,100,0,reference`:

    s.csv   symbol,tick,collar_low,collar_high,previous_close
            A,0.01,9,11,10
    o.csv   symbol,side,price,quantity
            A,buy,10.10,100
            A,sell,9.90,100
    m.json  {"A":{"intercept":0.03,"close":1,"pressure":0}}

To act in the middle of a run, give a named pipe in place of o.csv, open it for writing, act, and then write the orders to it. Python is the program's grandchild.

1. **If the folder is renamed during a run, one crash loses the rest of the day.**
   - Input: run it in day/, and meanwhile `mv ../day ../done` and `kill -9` Python once.
   - Right answer: the good day's row, and exit 0. m.json is unchanged and still readable by the name that was given, so rule 8 in NOTES.md says that one crash changes no row. The rename alone and the crash alone each give that answer.
   - It printed `A,undecided,,,,no_reference` and exited with 1, after `m.json: PermissionError: [Errno 13] Permission denied` three times. With 5,000 tied symbols, all 5,000 were undecided. The same happens if `--model` names a link that's pointed at an identical copy before the crash.
2. **After a crash, a model file that has changed makes the replay take minutes.**
   - Input: many symbols like A, each with coefficients in full precision (1.3 MB for 12,000). During the run, append a newline to m.json and `kill -9` Python once.
   - Right answer: the remaining ties undecided, as NOTES.md says, in about the time of a good day. The 12,000 take 0.6 s with the crash alone.
   - It gave those rows, but took 11 s for 5,000 symbols and 59 s for 12,000. I stopped 30,000 after 400 s, on a machine that was also running other cases, with no result printed. It also repeats "the model file has changed" three times for each symbol, which made 48,001 lines of standard error for the 12,000.
3. **A file is refused if two columns that the program doesn't use share a name.**
   - Input: o.csv with the header `symbol,side,price,quantity,note,note`, and two more cells in each row, as a join of two tables might give.
   - Right answer: the good day's row, since NOTES.md says that other columns are ignored.
   - It exited with 2 and `line 1: two columns have the same name`.
4. **A model that's redirected from a file is said to have changed.**
   - Input: `--model /dev/stdin < m.json`.
   - Right answer: the good day's row, since it's a regular file and nothing has changed it, or else a refusal that gives the true reason.
   - It exited with 2 and `the model file has changed since the replay began`. `--model /dev/fd/3 3< m.json` is refused with `No such device or address`.

### For the owner to decide
- **A second `--model` or `--symbols` silently replaces the first.** With `--model m.json --model empty.json --fallback close`, A opens at 10.00 by `close`, with its warning and exit 0. Several order files and `--what-if` options add up, so a user may expect these to.
- **An order file that's cut short inside its last quantity is accepted.** Without its last three bytes, o.csv gives a volume of 1 in place of 100, with exit 0 and no warning. Only the missing final newline shows it.
- **A lost model doesn't fall back on the close,** though the ticket says to whenever the model gives no reference. This is the open question in NOTES.md. In bug 2, every remaining tie is undecided even with `--fallback close`.
- **With `--fallback close`, a mistake in the model looks like a new listing.** If m.json spells the symbol `"A "`, or is `{}`, A opens at 10.00 in place of 10.03, with its warning and exit 0. `--summary` doesn't count such symbols. NOTES.md says that a MemoryError falls back too, which would break rule 6. I couldn't cause one by limiting Python's memory.
- **One share far outside the collar can move the price across it.** The example in NOTES.md does open at 11.00, with a reference of 10 and the same volume and imbalance from 9.50 up.
- **Two faults still cost the whole day,** as NOTES.md says. Killing Python as it first starts exited with 2, and killing its helper exited with 101. Neither printed results.
- **A reference of 16 digits can miss by a tick,** as README.md says. A close of 9999999999.999997 opens at 9999999999.999996 through the model, and at 9999999999.999997 through `--fallback close`.

## 2027-01-07, second review, of commit b533347
I found three more bugs. The first opens a symbol at a wrong price, with no warning. The code hasn't changed since the review above, so I didn't repeat its bugs or its check of the arithmetic.

What I tried, all through the built program:
- Rotating the order files, replacing the model with an identical copy, and moving, replacing or rebuilding the program during a run.
- About 1,300 signals and 65 freezes of Python at random moments, with `--fallback close`. None changed a row, except for the known exit with 2 as Python first starts. A freeze just then does end after five minutes.
- A crash or a freeze while standard error was blocked, closed and non-blocking streams, and a limit on Python's memory or on open files. A killed replay leaves no process behind, and a frozen Python's kill spared the children of a wrapper script with the program's name.
- Odd working and install folders, an empty or hostile environment, unused columns that resemble used ones, control characters in symbols, and coefficients from 5e-324 to 1.7e308.
- 30,000,000 orders (8 s, 620 MB), 1,000,000 ties (13 s), one core, and 40 replays at once.

### Bugs, worst first
These use the files, the command and the named pipe of the review above, unless they say otherwise.

1. **If the order files are rotated during a run, one is counted twice and the price is wrong.**
   - Input: the order files `o.csv pipe o.1.csv`. Under the usual header, o.csv has `A,buy,10.10,100` and `A,sell,9.90,50`, and o.1.csv has `A,sell,10.08,50`. Once the pipe is open, rotate them as a recorder would: `mv o.1.csv o.2.csv`, `mv o.csv o.1.csv`, and start a new o.csv. Then write just the header to the pipe.
   - Right answer: `A,opened,10.08,100,0,reference`, as without the rotation, or else a refusal. Rule 7 in NOTES.md says that no order file is counted twice.
   - It printed `A,opened,10.03,100,100,reference` and exited with 0, with no warning. That's the first file's orders twice, and none of the second's. It needs no pipe: with 5,000,000 more rows of `A,buy,1,1` in o.csv, a rotation 0.4 s into the run gave the same row.
2. **If the program is rebuilt during a run, one crash loses the rest of the day, and takes minutes to.**
   - Input: during a run, change a comment in src/fair_value.py and build to the same place, by `stet build` or by README.md's `stet release -o out/uncross`. Then `kill -9` Python once. Renaming out/ in place of the build does it too, though the data's folder stays where it is.
   - Right answer: the good day's row, and exit 0. m.json is unchanged, so rule 8 says that one crash changes no row, and its one exception is the first start. The build alone and the crash alone each leave the row as it was.
   - It printed `A,undecided,,,,no_reference` and exited with 1, after `ModuleNotFoundError: No module named 'stet'`. With 5,000 tied symbols, all were undecided, after 176 s and 165,983 lines of standard error. With the crash alone they take 0.07 s.
3. **The symbols file refuses a price such as 1e+05, with a false reason.**
   - Input: s.csv with the row `A,0.01,9,1e+05,10`, which is how R writes 100000.
   - Right answer: the good day's row, as with `100000`. NOTES.md says that prices are read by their value, exponents included. An order's limit of `1e+05` is accepted, and so are a tick of `1e-05` and a `collar_high` of `1000000e-1`.
   - It exited with 2 and `collar_high: must be a number with at most 6 decimal places`. So did `1.1e1` and `1.100000e+01` there, and a `previous_close` of `1e1`.

### For the owner to decide
- **Two stray quotes in an unused column silently drop the orders between them.** Give o.csv a `note` column with just `"` in both rows, as a ditto mark. The sell becomes part of the buy's note, and A is `unopened` by `no_cross`, with exit 0 and no warning. That's valid CSV, so only a rule against line breaks in an order's row would catch it.
- **Other text in an unused column stops the day,** though NOTES.md says that such columns are ignored. A company's name in Latin-1, or an unquoted `5" pipe`, exits with 2. The message gives the line and the true reason.
