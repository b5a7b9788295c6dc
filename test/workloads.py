#!/usr/bin/env python3
"""Runs small workloads under the real cProfile, and checks what the report says about them."""
import os
import subprocess
import sys

from harness import expect_in, record, report, save


def compare(before, after, *options):
    record("before.prof", before)
    record("after.prof", after)
    return report("before.prof", "after.prof", *options)


# One helper got slower, and its callers only waited.
JOB = """
def helper():
    clock[0] += 10
def load():
    clock[0] += 500
    for _ in range(100):
        helper()
def main():
    load()
"""
expect_in(
    compare(JOB, JOB.replace("+= 10", "+= 30")),
    "+2.000 s 1. helper (job.py:2) costs more per call",
    "called from: +2.000 s load (job.py:4) +2.000 s main (job.py:8) ACCOUNT +2.000 s 1 slowdown",
    "before: its times add up after: its times add up",
)
expect_in(compare(JOB, JOB.replace("(100)", "(150)")), "+0.500 s 1. helper (job.py:2) called more often")
expect_in(
    compare(JOB, JOB.replace("(100)", "(150)"), "--noise", "500ms"),
    "0 slowdowns",
    "+0.500 s unexplained: changes within the noise threshold of 500.000 ms each",
)

# The options reach the report, and without one the noise is half a percent of the longer run.
BOTH = JOB.replace("+= 10", "+= 30").replace("+= 500", "+= 1000")
expect_in(compare(JOB, BOTH, "--top", "1"), "load (job.py:4) +2.000 s main (job.py:8) +0.500 s 1 more (see --top)")
expect_in(compare(JOB, BOTH, "--depth", "1"), "load (job.py:4) ... +0.500 s 2. load", "threshold of 20.000 ms each")

# Code that only moved isn't blamed, even when one method lands on its namesake's line.
QUICK = "class Quick:\n    def run(self):\n        clock[0] += 100\n"
SLOW = "class Slow:\n    def run(self):\n        clock[0] += 2000\n"
MAIN = "def main():\n    Quick().run()\n    Slow().run()\n"
for moved in ["\n\n\n" + QUICK + SLOW + MAIN, SLOW + QUICK + MAIN]:
    expect_in(compare(QUICK + SLOW + MAIN, moved), "0 slowdowns +0.000 s 0 speedups +0.000 s unexplained")
expect_in(
    compare(QUICK + SLOW + MAIN, "\n\n\n" + QUICK + SLOW.replace("2000", "3000") + MAIN),
    "+1.000 s 1. run (job.py:8, was line 5) [uncertain match] costs more per call",
)

# Nor is a built-in whose name has a different address in each run.
for name, address in [("before.prof", "0x7f3a5c"), ("after.prof", "0x55d2e0")]:
    save(name, {("~", 0, f"<built-in method __new__ of type object at {address}>"): (1, 1, 2.0, 2.0, {})})
expect_in(report("before.prof", "after.prof"), "0 slowdowns +0.000 s 0 speedups")
save("after.prof", {("~", 0, "<built-in method __new__ of type object at 0x55d2e0>"): (1, 1, 3.0, 3.0, {})})
expect_in(report("before.prof", "after.prof"), "+1.000 s 1. <built-in method __new__ of type object> costs more")

# Namesakes in a file that wasn't edited keep their places, though their counts turn their times around.
COUNTED = QUICK + SLOW + "def main():\n    for _ in range(%d): Quick().run()\n    for _ in range(%d): Slow().run()\n"
expect_in(
    compare(COUNTED % (100, 1), COUNTED % (1, 10)),
    "+18.000 s 1. run (job.py:5) called more often calls 1 -> 10",
    "-9.900 s 1. run (job.py:2) called less often calls 100 -> 1",
)

# A job that switched classes ran another method, and not one that moved and got slower.
USING = QUICK + SLOW + "def main():\n    %s().run()\n"
expect_in(compare(USING % "Quick", USING % "Slow"), "+1.900 s 1. run (job.py:5, was line 2) [uncertain match]")

# A mutual recursion's time counts once.
RECURSION = """
def even(n):
    clock[0] += 10
    return n == 0 or odd(n - 1)
def odd(n):
    clock[0] += 20
    return n != 0 and even(n - 1)
def main():
    even(99)
"""
expect_in(
    compare(RECURSION, RECURSION.replace("+= 20", "+= 60")),
    "1.500 s before 3.500 s after",
    "+2.000 s 1. odd (job.py:5) and 1 other in a recursion",
    "called from: +2.000 s main (job.py:8) ACCOUNT +2.000 s 1 slowdown",
    "before: its times add up after: its times add up",
)

# cProfile keeps only one of two lambdas on a line. Half of their time is lost, but still counts.
LAMBDAS = """
def main():
    a, b = lambda: clock.__setitem__(0, clock[0] + 1000), lambda: clock.__setitem__(0, 1000 + clock[0])
    a()
    b()
"""
expect_in(
    compare(LAMBDAS, LAMBDAS.replace("1000", "4000")),
    "+6.000 s difference",
    "+3.000 s 1 slowdown",
    "+3.000 s unexplained: time that the profiles give to no function +6.000 s in all",
    "after: WARNING: its times don't add up",
    "main (job.py:2): 4.000 s of its time is in no function's record",
)

# The warning goes with the profile that lost the time, and not with the other.
record("sound.prof", JOB)
expect_in(
    report("after.prof", "sound.prof"),
    "-4.000 s unexplained: time that the profiles give to no function -6.500 s in all",
    "before: WARNING: its times don't add up",
    "after: its times add up",
)
expect_in(report("sound.prof", "after.prof"), "before: its times add up after: WARNING: its times don't add up")
output = report("sound.prof", "after.prof", "--brief")
expect_in(output, "+6.500 s difference", "+2.500 s everything else after: WARNING: its times don't add up")
assert "before:" not in output, output

# A run's time is what the clock said, however its outermost function was entered again inside itself.
REENTERED = """
def lose():
    a, b = lambda: clock.__setitem__(0, clock[0] + LOST), lambda: clock.__setitem__(0, LOST + clock[0])
    a()
    b()
def through(depth):
    main(depth)
def main(depth=%d):
    lose()
    if depth > 0:
        %s
"""
for again in ["main(depth - 1)", "through(depth - 1)", "exec(f'main({depth - 1})')"]:
    for depth in [1, 2, 5]:
        job = REENTERED % (depth, again)
        expect_in(
            compare(job.replace("LOST", "1000"), job.replace("LOST", "4000")),
            f"{2 * (depth + 1)}.000 s before {8 * (depth + 1)}.000 s after",
            f"+{3 * (depth + 1)}.000 s unexplained: time that the profiles give to no function",
        )

# Every dataclass's __init__ is at <string>:2, and which one cProfile keeps can change from run to run.
MAIN_KEY, INIT_KEY = ("job.py", 6, "main"), ("<string>", 2, "__init__")
for name, calls in [("before.prof", 30_000), ("after.prof", 300_000)]:
    record_of_init = (calls, calls, calls / 100_000, calls / 100_000)
    save(name, {MAIN_KEY: (1, 1, 1.0, 4.3, {}), INIT_KEY: (*record_of_init, {MAIN_KEY: record_of_init})})
expect_in(report("before.prof", "after.prof"), "+0.000 s difference", "1. __init__ (<string>:2) [uncertain match]")

# The samples run by the real clock, so only their counts are sure.
samples = os.path.join(os.path.dirname(os.path.abspath(__file__)), "..", "samples", "record.py")
subprocess.run([sys.executable, samples, "."], check=True)
expect_in(report("yesterday.prof", "today.prof", "--noise", "0s"), "look_up_rate (job.py:20, was line 18)", "calls 200 -> 800")
expect_in(report("yesterday.prof", "today.prof", "--brief"), "checksum (job.py:3, was line 1)", "everything else")
expect_in(
    report("quiet.prof", "logged.prof", "--mine", "job.py"),
    "YOUR CODE", "1. summarize (job.py:9)", "made up of:", "info (", "calls 0 -> 10,000",
)
