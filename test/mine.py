#!/usr/bin/env python3
"""Tries --mine on what the real profilers record: callbacks, generators, imports and drawn jobs."""
import cProfile
import os
import profile
import random
import re
import sys
from collections import Counter

from harness import expect_in, record, report, run


def your_code(*options):
    output = report("before.prof", "after.prof", *options)
    return output[output.index("YOUR CODE"):output.index("in all\n")]


# A built-in calls my key function back, and a library drains my generator.
LIBRARY = """
def fetch():
    clock[0] += 100
def write(rows):
    for row in rows:
        flush()
def flush():
    clock[0] += 10
"""
JOB = """
def price(order):
    fetch()
    return order
def rows():
    for order in sorted(range(10), key=price):
        yield order
def main():
    write(rows())
"""
for profiler in [cProfile.Profile, profile.Profile]:
    record("before.prof", JOB, profiler=profiler, library=LIBRARY)
    record("after.prof", JOB, profiler=profiler, library=LIBRARY.replace("+= 10", "+= 30"))
    section = your_code("--mine", "job.py")
    expect_in(
        section,
        "+2.000 s 1. price (job.py:2) costs more per call",
        "made up of: +2.000 s fetch (lib.py:2), calls 10 -> 10 +0.200 s 2. main (job.py:8)",
        "made up of: +0.200 s write (lib.py:4), calls 1 -> 1 +0.000 s charged to none of your functions",
        "+0.000 s unexplained +2.200 s",
    )
    assert "[estimated]" not in section, section

refused = run(".", "before.prof", "after.prof", "--mine", "job.py", "--mine", "/no/such/folder")
assert (refused.returncode, refused.stdout) == (2, "") and "/no/such/folder" in refused.stderr, refused

# A script's slow import is charged to it, though the profiler ran the script by the same exec.
with open("chart.py", "w") as file:
    file.write("import sys\nsys.clock[0] += 2000\n")
sys.path.insert(0, os.getcwd())
for profiler in [cProfile.Profile, profile.Profile]:
    for name, imports in [("before.prof", "sys"), ("after.prof", "sys, chart")]:
        sys.clock = [0]
        sys.modules.pop("chart", None)
        script = compile(f"import {imports}\nsys.clock[0] += 3000\n", "job.py", "exec")
        profiler(lambda: sys.clock[0] / 1000).runctx(script, {}, {}).dump_stats(name)
    expect_in(
        your_code("--mine", "job.py"),
        "+2.000 s 1. <module> (job.py:1) [estimated]",
        "made up of: +2.000 s _find_and_load (<frozen importlib._bootstrap>:",
        "calls 0 -> 1 [estimated] +0.000 s charged to none of your functions [estimated] +0.000 s unexplained",
    )

# The script has a bare name and its module a full path, so the folder alone leaves the script out.
with open("store.py", "w") as file:
    file.write("import sys\nsys.clock[0] += 900\n")
for name, own in [("before.prof", 100), ("after.prof", 500)]:
    sys.clock = [0]
    sys.modules.pop("store", None)
    script = compile(f"import sys, store\nsys.clock[0] += {own}\n", "job.py", "exec")
    cProfile.Profile(lambda: sys.clock[0] / 1000).runctx(script, {}, {}).dump_stats(name)
hinted = run(".", "before.prof", "after.prof", "--mine", os.getcwd())
assert hinted.returncode == 0 and "+0.400 s  charged to none" in hinted.stdout, hinted
assert hinted.stderr.count("\n") == 1 and hinted.stderr.endswith(" --mine job.py\n"), hinted
expect_in(your_code("--mine", os.getcwd(), "--mine", "job.py"), "+0.400 s 1. <module> (job.py:1)")

# Drawn jobs, in which any function can call any other. Each one's argument says what it's to do.
MINE, OUTSIDE = ["load", "price", "save"], ["order", "wrap", "fetch", "compare"]
BODY = "def %s(plan):\n    clock[0] += plan[0]\n    for name, inner in plan[1]:\n        table[name](inner)\n"


def draw(rng, depth):
    width = rng.randrange(3) if depth < 5 else 0
    return rng.randrange(1000, 9000), [(rng.choice(MINE + OUTSIDE), draw(rng, depth + 1)) for _ in range(width)]


def charge(name, plan, payer, truth):
    """Adds a call's milliseconds to the true parts. A payer is (my function, its part), or None."""
    if name in MINE:
        payer = (name, "its")
    elif payer and payer[1] == "its":
        payer = (payer[0], name)
    truth[payer] += plan[0]
    for callee, inner in plan[1]:
        charge(callee, inner, payer, truth)


def draw_calls(rng):
    return [(callee, draw(rng, 0)) for callee in ["load", "order", rng.choice(OUTSIDE)]]


def record_drawn(name, calls, profiler):
    start = f"def main():\n    for name, inner in {calls}:\n        table[name](inner)\n"
    table = "table = {%s}\n" % ", ".join(f"{callee!r}: {callee}" for callee in MINE + OUTSIDE)
    library = "".join(BODY % f for f in OUTSIDE) + start
    record(name, "".join(BODY % f for f in MINE) + table, profiler=profiler, library=library)
    truth = Counter()
    for callee, plan in calls:
        charge(callee, plan, None, truth)
    return truth


exact_parts = 0
for seed in range(40):
    rng, profiler = random.Random(seed), profile.Profile if seed % 4 == 0 else cProfile.Profile
    before = record_drawn("before.prof", draw_calls(rng), profiler)
    after = record_drawn("after.prof", draw_calls(rng), profiler)
    after.subtract(before)
    section = your_code("--mine", "job.py", "--noise", "1us", "--top", "9")
    for figure, text in re.findall(r"^ *([-+][\d.,]+) s  (.+)$", section, re.M):
        words = text.split()
        if words[0].endswith("."):
            owner = words[1]
            expected = sum(time for payer, time in after.items() if payer and payer[0] == owner)
        elif words[0] in ["its"] + OUTSIDE:
            expected = after[(owner, words[0])]
            exact_parts += words[0] != "its" and "[estimated]" not in text
        elif words[0] == "charged":
            expected = after[None]
        elif words[0] == "unexplained":
            expected, text = 0, ""
        else:
            continue
        assert "[estimated]" in text or int(re.sub("[.,]", "", figure)) == expected, (seed, text, section)
assert exact_parts > 10, exact_parts


def with_price_retimed(calls, rng):
    return [(name, (rng.randrange(90_000) if name == "price" else own, with_price_retimed(inner, rng)))
            for name, (own, inner) in calls]


def exact_profiler(timer):
    """Counts whole milliseconds. cProfile truncates a float clock, which moves nanoseconds between functions."""
    return cProfile.Profile(lambda: round(timer() * 1000), 0.001)


# If only price changed, nothing else is shown, with or without a mark.
for seed in range(20):
    rng = random.Random(seed)
    calls = draw_calls(rng) + draw_calls(rng)
    record_drawn("before.prof", calls, exact_profiler)
    record_drawn("after.prof", with_price_retimed(calls, rng), exact_profiler)
    section = your_code("--mine", "job.py", "--noise", "0s")
    assert set(re.findall(r" s  \d+\. (\w+)", section)) <= {"price"}, (seed, section)
    expect_in(section, "+0.000 s charged to none of your functions", "+0.000 s unexplained")
