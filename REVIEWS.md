# Reviews

## 2027-01-06, at 3fb3657
Two bugs were found, both with `--mine`. None was found in `--brief` itself.

### What was tried
- The 31 given cases, which all pass.
- 10,000 drawn jobs, recorded by cProfile on a fake clock and compared with their true stacks. Unmarked charges,
  parts and shares of callers outside recursions were exact, and rules 8, 11, 13 and 14 in NOTES.md held.
- Real runs on Python 3.11 with imports, generators, asyncio, a thread and callbacks, by cProfile and `profile`.
- Empty, cut and linked files, a lost record, a profile against itself, the options' edges and a full disk.
- 1,200 pairs of nonsensical profiles, with no panic.
- 100,000 functions with 400,000 callers' records, in two checkouts. That took 18 to 20 s, even with
  `--top 1000 --depth 1000`.

### Bugs
Record each job in its own folder with:

    for run in before after; do python3 -m cProfile -o $run job.py $run; done

#### 1. YOUR CODE blames a function that only waited, when a callback is new to a library call
lib.py:

    import time
    def encode(seconds, callback=None):
        time.sleep(seconds)
        if callback: callback()

job.py:

    import sys, time, lib
    def convert(): time.sleep(2.3 if sys.argv[1] == "after" else 2)
    def audit(): lib.encode(0, convert) if sys.argv[1] == "after" else convert()
    def export(): lib.encode(1)
    audit(); export()

Run `where-time-went . before after --mine job.py`.

**The right answer** is `convert` alone, at +0.300 s. Both runs spent the same second under `encode`, and `export`
made the same call and waited as long. README.md says that such time "is divided alike in both runs, as far as the
callers' waits allow", and that a new caller gets only what one run spent beyond that. SPEC.md says that a slower
helper ranks ahead of the callers that only waited for it.

**The program** ranks `audit` first, and reports a speedup that never happened. Neither profile gets a warning.

    +0.500 s  1. audit (job.py:3) [estimated]
    +0.300 s  2. convert (job.py:2)
    -0.500 s  3. export (job.py:4) [estimated]

`--brief` has the same first two entries. Adding an idle `lib.encode(0, lambda: 0)` to the end of job.py, in both
runs, gives the right answer.

It also happens if `audit` calls `encode` in both runs. With these two lines in place of the ones above, the right
answer is again `convert` alone, and the program gives `audit` +0.300 s, `convert` +0.300 s and `export` -0.300 s.

    def convert(): time.sleep(0.3)
    def audit(): lib.encode(0, convert if sys.argv[1] == "after" else None)

#### 2. YOUR CODE lists the standard library, when a library replaces one of the user's packages
helpers/\_\_init\_\_.py has `def note(text): pass`, and job.py is:

    import sys
    if sys.argv[1] == "before": from helpers import note
    else: from logging import warning as note
    def summarize():
        for _ in range(20000): note("row")
    summarize()

Run `where-time-went . before after --mine job.py --mine "$PWD/helpers" --brief`.

**The right answer** is `summarize` first, with nearly all of the difference: 825 of 833 ms here. That's what
`--mine job.py` alone gives. Python's `logging` isn't the user's code, and `--mine` was asked for so that the
report would name the user's function in place of logging's insides.

**The program** fills all five places with logging's functions. `summarize` is 27th, with an unmarked +4.533 ms.
The paths are shortened here.

    +251.315 ms  1. __init__ (logging/__init__.py:292) [uncertain match]: only found in the later run
     +75.716 ms  2. _is_internal_frame (logging/__init__.py:194) [uncertain match]: only found in the later run

Two written rules meet to allow this: files are matched by how their paths end, and a file that's matched with one
of yours is yours. It's counted as a bug since no owner would want the result. The two files share only the name
`__init__.py`, which every package has.

### For the owner to decide
Each of these was seen, and follows README.md or NOTES.md, but could mislead a user.
- **`--brief` can drop the only hint of a large change.** `A.run` went from 1 s to 20 s and `B.run` from 20 s to
  1 s, on the same lines. The brief form has only "+0.000 s everything else". The full report says under NOT RANKED
  that a namesake could be hiding a change. Should the brief form say so too?
- **`--brief` can understate the culprit in a recursion.** `parse` gained 19 s and `save` lost 18.5 s. The entry
  reads "+0.500 s 2. parse (job.py:6) and 2 others in a recursion", below a slowdown of 1 s. The 19 s only appears
  with `--top 1`, which pushes the entry off the list.
- **`--mine "$PWD"` leaves out the script itself,** when it's recorded as README.md shows. The profile has `job.py`
  for the script, and full paths for its modules. The script's 0.237 s went to "none of your functions", with no
  note. Should there be one?
- **`--brief --mine` doesn't show time that's charged to none.** With the profiler started inside a function that
  then slept 1 s longer, it has no entry, and only "+1.000 s everything else".
- **A slow import is split with a script that only waited.** job.py imports mod.py, which imports a library that
  got 1 s slower. Each gets +0.500 s, marked as an estimate.
- **Namesakes can be blamed with no mark.** These two were settled earlier, and still happen. When two `run`
  methods swapped places and one went from 1 s to 5 s, the unchanged one got +1.000 s. A switch from one class's
  `run` to another's read as one function that moved and "costs more per call".

## 2027-01-06, at b36017c
A second review of the same code, which looked where the first didn't. It found two more bugs.

### What was tried
- Real profiles from Python 3.6 to 3.13, by cProfile and `profile`, one version against another, and a thread on
  3.12 and 3.13, which got its warning. Also profiles that pstats had merged, or stripped of their folders.
- Two jobs built on Flask, Jinja, PyYAML, SymPy and other libraries, on a fake clock. Each of 14 functions was
  slowed in turn, with jitter, and each of 8 was given more outside work. YOUR CODE always named that one alone.
- A namesake that only one run has, and dataclasses that share one record.
- Folders that are linked, nested or missing, names that aren't ASCII, an empty environment, and a `pstats.py`
  beside the profiles.
- 500,000 functions in 50,000 files named `__init__.py`, in two checkouts. That took 46 s.

### Bugs
#### 1. A function that only moved is blamed as new work, when a namesake is added
Record `before` from this job.py, with `python3 -m cProfile -o before job.py`:

    class Model:
        def __init__(self):
            for _ in range(50_000_000): pass
    def checksum():
        for _ in range(5_000_000): pass
    def main(): Model(); checksum()
    main()

Then record `after` from this one, and run `where-time-went . before after`:

    class Options:
        def __init__(self):
            self.verbose = False
    class Model:
        def __init__(self):
            for _ in range(50_000_000): pass
    def checksum():
        for _ in range(20_000_000): pass
    def build(): Model()
    def main(): Options(); build(); checksum()
    main()

**The right answer** is `checksum` first. `Model.__init__` moved down three lines, and did the same work once in
each run. SPEC.md says that such a function "must never be blamed as new work", and that uncertain matches must be
marked. NOTES.md says that namesakes that can't be paired one for one are compared as one.

**The program** ranks all of `Model.__init__`'s time as the top slowdown, in `--brief` too. It also reports a
speedup that never happened, and that guess has no mark. These are the entries, each with its reason:

    +1.430 s  1. __init__ (job.py:5) [uncertain match]: only found in the later run
    +0.383 s  2. checksum (job.py:7, was line 4): costs more per call
    -1.446 s  1. __init__ (job.py:2): costs less per call

It also happens with no edit and the same caller. In the later run of another job, `Import.run` printed a line, and
an empty `Cleanup.run` ran too. `Import.run` got +1.432 s as "only found in the later run", though both profiles
have it on line 4, with one call and about the same time.

#### 2. A damaged profile passes as sound, and YOUR CODE blames a function that ran for microseconds
Record this job.py as in the first review, on Python 3.9 or 3.11. On 3.13 the right function came first.

    import ssl, sys
    from dataclasses import dataclass, field
    def traced(f):
        def wrapper(*args): return f(*args)
        return wrapper
    @traced
    def log(): pass
    @dataclass
    class Client: context: object = field(default_factory=ssl.create_default_context)
    @dataclass
    class Row:
        def __post_init__(self): log()
    @traced
    def connect():
        for _ in range(60 if sys.argv[1] == "after" else 20): Client(); log()
    @traced
    def tabulate(): Row()
    connect(); tabulate()

Run `where-time-went . before after --mine job.py --brief`.

**The right answer** is `connect`, or else a warning (rule 7 in NOTES.md). cProfile kept only one of the two
dataclasses' `__init__` records, so the times don't add up: in the later profile `__init__` took 4 us in all, but
its calls to `create_default_context` took 2.2 s. That profile gives `tabulate` 11 us, callees included.

**The program** gave nearly all of the difference to `tabulate` in 13 of 13 recordings, with no mark on its entry
and no warning:

    +1.803 s  1. tabulate (job.py:16): costs more per call

The full report charges `tabulate` over 2 s for its one call, and CHECKS says "its times add up" for both profiles.
It marks `__init__` as an uncertain match, as it does for any dataclass. A similar job, in which `connect` called
nothing with the decorator, did get both warnings.

### For the owner to decide
- **More calls can read as costlier calls.** `scan` got 1,000 quick calls from `lookup` in both runs, and its slow
  calls from `export` went from 1 to 10. No call got slower, but the reason is "costs more per call", with 1.248 s
  of 1.261 s put down to cost. That's true of the average, and the callers' records show what really happened.
  Is rule 6 only about the average? `--brief` drops the one hint, which is `export`'s count.
- **More sound profiles are refused than README.md says.** It names those that `python -m profile` wrote on 3.6 and
  3.8. Those from 3.7, 3.9 and 3.10 also get "it isn't a Python profile, or it's empty or damaged", though their
  own versions' pstats reads them.
- **A Python upgrade shows old work as new.** From 3.10 to 3.11, the insides of `re` moved to other files, and read
  as "new: it didn't run before", with no mark. That follows NOTES.md.
- **A folder above your home folder, such as `/`, is refused** by the loader's sandbox, in the runtime's words and
  with exit code 2. README.md doesn't mention it.
