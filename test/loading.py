#!/usr/bin/env python3
"""What pstats can load is accepted, and anything else is refused with a message."""
import os
import profile
import subprocess
import sys

from harness import expect_in, record, report, run, save

JOB = "def main():\n    clock[0] += 1500\n"
record("good.prof", JOB)
record("older.prof", JOB, profiler=profile.Profile)
record("odd name.prof", JOB, file="caf\udce9\x1b[2J.py")
for name in ["good.prof", "older.prof", "odd name.prof"]:
    expect_in(report("good.prof", name), "1.500 s before 1.500 s after +0.000 s difference")

with open("job.py", "w") as file:
    file.write("import json\njson.dumps([1])\n")
for module in ["cProfile", "profile"]:
    subprocess.run([sys.executable, "-m", module, "-o", "script.prof", "job.py"], check=True)
    expect_in(report("script.prof", "script.prof"), "difference (+0.0%)", "0 slowdowns", "after: its times add up")

# The older module doesn't time callers, but time that's missing from its profile still shows.
MAIN, HELPER = ("job.py", 1, "main"), ("job.py", 5, "helper")
save("short.prof", {MAIN: (1, 1, 1.0, 10.0, {}), HELPER: (1, 1, 1.0, 1.0, {MAIN: 1})})
expect_in(
    report("older.prof", "short.prof"),
    "before: its times add up after: WARNING: its times don't add up",
    "the whole run: 8.000 s of its time is in no function's record",
)

# Its counts of each caller's calls are all that there is to estimate their shares by.
OTHER = ("job.py", 9, "other")
for name, own in [("quick.prof", 4.0), ("slow.prof", 8.0)]:
    save(name, {
        MAIN: (1, 1, 0.0, own, {}),
        OTHER: (1, 1, 0.0, own / 4, {MAIN: 1}),
        HELPER: (4, 4, own, own, {MAIN: 3, OTHER: 1}),
    })
expect_in(
    report("quick.prof", "slow.prof"),
    "called from: +3.000 s main (job.py:1) [estimated] +1.000 s other (job.py:9) [estimated]",
)

# Lost time counts though the outermost call was entered again inside itself, as exec is by an import.
EXEC = ("~", 0, "<built-in method builtins.exec>")
SCRIPT, LIBRARY, JOB_MAIN = ("job.py", 1, "<module>"), ("lib.py", 1, "<module>"), ("job.py", 5, "main")
for name, total in [("whole.prof", 40.0), ("lossy.prof", 60.0)]:
    save(name, {
        EXEC: (1, 2, 0.0, total, {SCRIPT: (1, 1, 0.0, 1.0)}),
        SCRIPT: (1, 1, 0.0, total, {EXEC: (1, 1, 0.0, total)}),
        LIBRARY: (1, 1, 1.0, 1.0, {EXEC: (1, 1, 1.0, 1.0)}),
        JOB_MAIN: (1, 1, 39.0, total - 1, {SCRIPT: (1, 1, 39.0, total - 1)}),
    })
expect_in(
    report("whole.prof", "lossy.prof"),
    "40.000 s before 60.000 s after +20.000 s difference (+50.0%) ACCOUNT +0.000 s 0 slowdowns",
    "+20.000 s unexplained: time that the profiles give to no function +20.000 s in all",
    "before: its times add up after: WARNING: its times don't add up",
    "main (job.py:5): 20.000 s of its time is in no function's record",
)


def expect_refused(name, reason):
    for options in [[], ["--brief"]]:
        result = run(".", name, name, *options)
        assert (result.returncode, result.stdout) == (1, ""), result
        assert result.stderr == f"where-time-went: can't use {name} in .: {reason}\n", result


NOT_A_PROFILE = "it isn't a Python profile, or it's empty or damaged"
expect_refused("missing.prof", "no such file or directory")
for contents in [b"", b"some text\n", open("good.prof", "rb").read()[:-5]]:
    with open("bad.prof", "wb") as file:
        file.write(contents)
    expect_refused("bad.prof", NOT_A_PROFILE)

# If only the later profile was cut short, that's the one that's named.
result = run(".", "good.prof", "bad.prof")
assert (result.returncode, result.stdout) == (1, ""), result
assert result.stderr == f"where-time-went: can't use bad.prof in .: {NOT_A_PROFILE}\n", result

F = ("job.py", 1, "f")
for stats, reason in [
    ({}, NOT_A_PROFILE),
    ([1, 2], NOT_A_PROFILE),
    ({F: (1, 1, 1.0, "1", {})}, NOT_A_PROFILE),
    ({F: (1, 1 << 70, 1.0, 1.0, {})}, NOT_A_PROFILE),
    ({F: (1, 1, 1.0, 1.0, {F: (1, 1)})}, NOT_A_PROFILE),
    ({F: (1, 1, float("nan"), 1.0, {})}, "a time in it is negative, too large or not a number"),
    ({F: (1, 1, 1.0, 1.0, {("job.py", 9, "g"): 1})}, "it names a caller that it has no record of"),
]:
    save("bad.prof", stats)
    expect_refused("bad.prof", reason)

os.mkdir("folder")
expect_refused("folder", "is a directory")
