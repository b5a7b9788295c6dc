#!/usr/bin/env python3
"""What a recursion of 100,000 functions hides, in the full report and in the brief form."""
from harness import chain, expect_in, named, report, save

# Every member but one slowed, in a recursion that got faster as a whole.
save("before.prof", chain(named, 200_001, is_ring=True))
save("after.prof", chain(named, 1, is_ring=True, other_ms=2))
expect_in(
    report("before.prof", "after.prof", "--noise", "0s"),
    "NOT RANKED +0.001 s f",
    "its recursion as a whole changed by -100.001 s 99,994 more (see --top) CHECKS",
    "before: its times add up after: its times add up",
)
output = report("before.prof", "after.prof", "--noise", "0s", "--brief")
expect_in(output, "-100.001 s everything else not ranked: +0.001 s f", "as a whole changed by -100.001 s")
assert len(output.splitlines()) == 7, output
