#!/usr/bin/env python3
"""--mine on profiles of 100,000 functions, in the shapes that would make careless charging slow or deep."""
from harness import COUNT, chain, expect_in, report, save


def check_mine(key, *parts, is_ring=False):
    save("before.prof", chain(key, 1, is_ring))
    save("after.prof", chain(key, 20_001, is_ring))
    output = report("before.prof", "after.prof", "--mine", "job.py")
    expect_in(output, "YOUR CODE", *parts, "+0.000 s unexplained +20.000 s in all SLOWDOWNS")


# A long way through outside code to a callback, and my code and outside code in turn.
check_mine(
    lambda n: ("job.py" if n in (0, COUNT - 2) else "lib.py", n + 1, f"f{n}"),
    "+20.000 s 1. f99998 (job.py:99999) costs more",
)
check_mine(
    lambda n: ("lib.py" if n % 2 else "job.py", n + 1, f"f{n}"),
    "+20.000 s 1. f99998 (job.py:99999) costs more",
    is_ring=True,
)


def comb(last):
    """Each of my functions joins one long outside chain at its own place, so every step has to be shared."""
    half = COUNT // 2
    stats = {("job.py", 1, "callback"): (half, half, 0.0, 0.0, {("lib.py", half - 1, "step"): (half, half, 0.0, 0.0)})}
    for n in range(half):
        own, mine = (last if n == half - 1 else 0.0), ("job.py", n + 2, f"f{n}")
        callers = {mine: (1, 1, own, last)}
        if n:
            callers[("lib.py", n - 1, "step")] = (n, n, n * own, n * last)
        stats[mine] = (1, 1, 0.0, last, {})
        stats[("lib.py", n, "step")] = (n + 1, n + 1, (n + 1) * own, (n + 1) * last, callers)
    return stats


save("before.prof", comb(0.001))
save("after.prof", comb(0.003))
expect_in(
    report("before.prof", "after.prof", "--mine", "job.py", "--noise", "0s"),
    "YOUR CODE +0.002 s 1. f0 (job.py:2) [estimated]",
    "+99.990 s 49,995 more (see --top) [estimated] +0.000 s charged to none of your functions",
    "+0.000 s unexplained +100.000 s in all",
    "before: its times add up after: its times add up",
)

# One function with 99,999 parts that tie, in files that all moved.
for name, build, own in [("before.prof", 41, 0.001), ("after.prof", 42, 0.002)]:
    main = (f"/{build}/app/job.py", 1, "main")
    stats = {(f"/{build}/lib/{n}.py", 1, "f"): (1, 1, own, own, {main: (1, 1, own, own)}) for n in range(1, COUNT)}
    save(name, {main: (1, 1, 0.0, own * (COUNT - 1), {}), **stats})
expect_in(
    report("before.prof", "after.prof", "--mine", "/42/app", "--noise", "0s"),
    "YOUR CODE +99.999 s 1. main",
    "made up of: +0.001 s f (/42/lib/1.py:1, was /41/lib/1.py:1) [uncertain match], calls 1 -> 1",
    "+99.994 s 99,994 more +0.000 s charged to none of your functions +0.000 s unexplained",
)
