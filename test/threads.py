#!/usr/bin/env python3
"""From Python 3.12, cProfile puts all threads' calls on one stack, which tangles their cumulative times."""
from harness import expect_in, report, save

# Python 3.13 recorded this. The run took 10 s, in which one thread fetched twice and another crunched.
MAIN, WORKER = ("job.py", 10, "main"), ("job.py", 15, "worker")
FETCH, CRUNCH = ("job.py", 5, "fetch"), ("job.py", 7, "crunch")
RECORDED = {
    MAIN: (1, 1, 0.0, 10.0, {}),
    WORKER: (1, 1, 0.0, 10.0, {MAIN: (1, 1, 0.0, 10.0)}),
    FETCH: (2, 2, 10.0, 20.0, {FETCH: (0, 0, 0.0, 0.0), WORKER: (1, 1, 0.0, 10.0)}),
    CRUNCH: (1, 1, 0.0, 0.0, {FETCH: (1, 1, 0.0, 0.0)}),
}
save("threads.prof", RECORDED)
expect_in(report("threads.prof", "threads.prof"), "10.000 s before 10.000 s after", "after: WARNING")
