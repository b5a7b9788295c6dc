#!/usr/bin/env python3
"""Profiles of 100,000 functions, in the shapes that would make a careless algorithm slow or deep."""
from harness import chain, expect_in, named, report, save


def check(before_key, after_key, culprit, is_ring=False):
    save("before.prof", chain(before_key, 1, is_ring))
    save("after.prof", chain(after_key, 20_001, is_ring))
    output = report("before.prof", "after.prof")
    expect_in(output, "100.000 s before 120.000 s after", f"+20.000 s 1. {culprit}", "after: its times add up")
    assert len(output.splitlines()) < 30, output


check(named, named, "f99999 (job.py:100000) costs more")
check(named, named, "f99999 (job.py:100000) and 99,999 others in a recursion", is_ring=True)
check(lambda n: ("job.py", n + 1, "f"), lambda n: ("job.py", n + 2, "f"), "f (job.py:100001, was line 100000)")
check(lambda n: (f"/41/{n}/a.py", 1, "f"), lambda n: (f"/42/{n}/a.py", 1, "f"), "f (/42/99999/a.py:1, was /41/")
