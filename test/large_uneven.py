#!/usr/bin/env python3
"""Profiles of 100,000 functions, where namesakes or a callback are in only one run."""
from harness import COUNT, expect_in, report, save

MAIN = ("job.py", 0, "main")


def namesakes(times):
    stats = {("job.py", line, "f"): (1, 1, own, own, {MAIN: (1, 1, own, own)}) for line, own in times}
    return {MAIN: (1, 1, 0.0, sum(own for _, own in times), {}), **stats}


# Half of the namesakes stayed put, and each has to be told from all those that are new.
old = [(2 * n + 1, 0.001) for n in range(COUNT // 2)]
save("before.prof", namesakes(old))
save("after.prof", namesakes(old + [(line + 1, 20.0 if line == 1 else 0.0) for line, _ in old]))
expect_in(
    report("before.prof", "after.prof", "--brief"),
    "+20.000 s 1. f (job.py:2) [uncertain match]: only found in the later run +0.000 s everything else",
)


def library(callback):
    """export spends 1 ms in each step of a long outside chain. audit goes down it just to be called back."""
    export, audit = ("job.py", 1, "export"), ("job.py", 2, "audit")
    stats = {export: (1, 1, 0.0, COUNT / 1000, {})}
    calls = 2 if callback else 1
    for n in range(COUNT):
        cumulative = (COUNT - n) / 1000
        if n:
            callers = {("lib.py", n - 1, f"step{n - 1}"): (calls, calls, 0.001, cumulative + callback)}
        else:
            callers = {export: (1, 1, 0.001, cumulative), **({audit: (1, 1, 0.0, callback)} if callback else {})}
        last = ("lib.py", n, f"step{n}")
        stats[last] = (calls, calls, 0.001, cumulative + callback, callers)
    if callback:
        stats[audit] = (1, 1, 0.0, callback, {})
        stats[("job.py", 3, "convert")] = (1, 1, callback, callback, {last: (1, 1, callback, callback)})
    return stats


save("before.prof", library(0.0))
save("after.prof", library(20.0))
expect_in(
    report("before.prof", "after.prof", "--mine", "job.py", "--noise", "1ms", "--brief"),
    "(+20.0%) +20.000 s 1. convert (job.py:3): new: it didn't run before +0.000 s everything else",
)
