# Reviews

## 2027-01-06, at 3fb3657
Two bugs were found, both with `--mine`. None was found in `--brief` itself.

### What was tried
- The 31 given cases, which all pass.
- 10,000 drawn jobs, recorded by cProfile on a fake clock and compared with their true stacks. Unmarked charges,
  parts and shares of callers outside recursions were exact, and rules 8, 11, 13 and 14 in NOTES.md held.
- Real runs on Python 3.11 with imports, generators, asyncio, a thread and callbacks, by cProfile and `profile`.
- Empty, cut and linked files, a lost record, a profile against itself, the options' edges and a full disk.
- 1,200 pairs of nonsensical profiles, with no panic.
- 100,000 functions with 400,000 callers' records, in two checkouts. That took 18 to 20 s, even with
  `--top 1000 --depth 1000`.

### Bugs
Record each job in its own folder with:

    for run in before after; do python3 -m cProfile -o $run job.py $run; done

#### 1. YOUR CODE blames a function that only waited, when a callback is new to a library call
lib.py:

    import time
    def encode(seconds, callback=None):
        time.sleep(seconds)
        if callback: callback()

job.py:

    import sys, time, lib
    def convert(): time.sleep(2.3 if sys.argv[1] == "after" else 2)
    def audit(): lib.encode(0, convert) if sys.argv[1] == "after" else convert()
    def export(): lib.encode(1)
    audit(); export()

Run `where-time-went . before after --mine job.py`.

**The right answer** is `convert` alone, at +0.300 s. Both runs spent the same second under `encode`, and `export`
made the same call and waited as long. README.md says that such time "is divided alike in both runs, as far as the
callers' waits allow", and that a new caller gets only what one run spent beyond that. SPEC.md says that a slower
helper ranks ahead of the callers that only waited for it.

**The program** ranks `audit` first, and reports a speedup that never happened. Neither profile gets a warning.

    +0.500 s  1. audit (job.py:3) [estimated]
    +0.300 s  2. convert (job.py:2)
    -0.500 s  3. export (job.py:4) [estimated]

`--brief` has the same first two entries. Adding an idle `lib.encode(0, lambda: 0)` to the end of job.py, in both
runs, gives the right answer.

It also happens if `audit` calls `encode` in both runs. With these two lines in place of the ones above, the right
answer is again `convert` alone, and the program gives `audit` +0.300 s, `convert` +0.300 s and `export` -0.300 s.

    def convert(): time.sleep(0.3)
    def audit(): lib.encode(0, convert if sys.argv[1] == "after" else None)

#### 2. YOUR CODE lists the standard library, when a library replaces one of the user's packages
helpers/\_\_init\_\_.py has `def note(text): pass`, and job.py is:

    import sys
    if sys.argv[1] == "before": from helpers import note
    else: from logging import warning as note
    def summarize():
        for _ in range(20000): note("row")
    summarize()

Run `where-time-went . before after --mine job.py --mine "$PWD/helpers" --brief`.

**The right answer** is `summarize` first, with nearly all of the difference: 825 of 833 ms here. That's what
`--mine job.py` alone gives. Python's `logging` isn't the user's code, and `--mine` was asked for so that the
report would name the user's function in place of logging's insides.

**The program** fills all five places with logging's functions. `summarize` is 27th, with an unmarked +4.533 ms.
The paths are shortened here.

    +251.315 ms  1. __init__ (logging/__init__.py:292) [uncertain match]: only found in the later run
     +75.716 ms  2. _is_internal_frame (logging/__init__.py:194) [uncertain match]: only found in the later run

Two written rules meet to allow this: files are matched by how their paths end, and a file that's matched with one
of yours is yours. It's counted as a bug since no owner would want the result. The two files share only the name
`__init__.py`, which every package has.

### For the owner to decide
Each of these was seen, and follows README.md or NOTES.md, but could mislead a user.
- **`--brief` can drop the only hint of a large change.** `A.run` went from 1 s to 20 s and `B.run` from 20 s to
  1 s, on the same lines. The brief form has only "+0.000 s everything else". The full report says under NOT RANKED
  that a namesake could be hiding a change. Should the brief form say so too?
- **`--brief` can understate the culprit in a recursion.** `parse` gained 19 s and `save` lost 18.5 s. The entry
  reads "+0.500 s 2. parse (job.py:6) and 2 others in a recursion", below a slowdown of 1 s. The 19 s only appears
  with `--top 1`, which pushes the entry off the list.
- **`--mine "$PWD"` leaves out the script itself,** when it's recorded as README.md shows. The profile has `job.py`
  for the script, and full paths for its modules. The script's 0.237 s went to "none of your functions", with no
  note. Should there be one?
- **`--brief --mine` doesn't show time that's charged to none.** With the profiler started inside a function that
  then slept 1 s longer, it has no entry, and only "+1.000 s everything else".
- **A slow import is split with a script that only waited.** job.py imports mod.py, which imports a library that
  got 1 s slower. Each gets +0.500 s, marked as an estimate.
- **Namesakes can be blamed with no mark.** These two were settled earlier, and still happen. When two `run`
  methods swapped places and one went from 1 s to 5 s, the unchanged one got +1.000 s. A switch from one class's
  `run` to another's read as one function that moved and "costs more per call".
